// The bar along the top, for the screens that need an account.
import avatar { Avatar }
import icons { Icon }
import router
import widgets/menus
import ../../src/account { Me }
import ./layout { Brand, Layout }

pub view BoardLayout(children: view()) in Layout {
  live me = await Server.account.me()
  live section = router.segments().first() else ""

  <Frame me={@me}>
    view navigation() {
      <nav aria-label="Main">
        <a href="/" aria-current={if @section == "" { "page" }}>
          <Icon name={icons.flag}/> "Campaigns"
        </a>
        if @me.is_chair {
          <a href="/people" aria-current={if @section == "people" { "page" }}>
            <Icon name={icons.users_round}/> "People"
          </a>
        }
      </nav>
    }
    children()
  </Frame>
}

pub view CampaignLayout(
  campaign_id: Text,
  children: view(),
) at "/campaigns/{campaign_id}" in Layout {
  live me = await Server.account.me()

  <Frame me={@me}>
    view navigation() {
      <nav aria-label="Campaign">
        <SectionLink campaign_id={campaign_id} section="">
          <Icon name={icons.pyramid}/> "Pyramid"
        </SectionLink>
        <SectionLink campaign_id={campaign_id} section="prospects">
          <Icon name={icons.book_user}/> "Prospects"
        </SectionLink>
        <SectionLink campaign_id={campaign_id} section="my-asks">
          <Icon name={icons.handshake}/> "My asks"
        </SectionLink>
        <SectionLink campaign_id={campaign_id} section="board">
          <Icon name={icons.users_round}/> "Board"
        </SectionLink>
        if @me.is_chair {
          <SectionLink campaign_id={campaign_id} section="plan">
            <Icon name={icons.sliders_horizontal}/> "Plan"
          </SectionLink>
        }
      </nav>
    }
    children()
  </Frame>
}

view SectionLink(campaign_id: Str, section: Str, children: view()) {
  live address: Href = if section == "" {
    "/campaigns/{campaign_id}"
  } else {
    "/campaigns/{campaign_id}/{section}"
  }

  live is_current = (router.segments().get(2) else "") == section

  <a href={@address} aria-current={if @is_current { "page" }}>
    children()
  </a>
}

view Frame(me: Me, navigation: view(), children: view()) {
  // Shows what the rest of the board has done meanwhile.
  task live { await Server.follow_changes() }

  <div class="shell">
    <header>
      <Brand/>
      navigation()
      <div class="row end"><AccountMenu me={me}/></div>
    </header>
    <main class="flow">children()</main>
  </div>
}

view AccountMenu(me: Me) {
  <menus.Menu class="ghost" aria-label="Menu">
    view label() {
      <Avatar name={me.name}/> <span class="wide-only">{me.name}</span>
    }
    <menus.MenuLink href="/">"All campaigns"</menus.MenuLink>
    if me.is_chair { <menus.MenuLink href="/people">"People"</menus.MenuLink> }
    <menus.MenuLink href="/account">"Your account"</menus.MenuLink>
    <menus.MenuItem on.click={Server.sign_out("/")}>"Sign out"</menus.MenuItem>
  </menus.Menu>
}
