// The bar along the top, for the screens that need an account.
import avatar { Avatar }
import icons { Icon }
import router
import widgets/menus
import ../../src/account { Me }
import ./layout { Brand, Layout }

pub view BoardLayout(children: view()) in Layout {
  live me = await Server.account.me()

  <Frame me={@me}>children()</Frame>
}

pub view CampaignLayout(
  campaign_id: Text,
  children: view(),
) at "/campaigns/{campaign_id}" in Layout {
  live me = await Server.account.me()
  live section = router.segments().get(2) else ""

  <Frame me={@me}>
    view navigation() {
      <nav aria-label="Campaign">
        <a href="/campaigns/{campaign_id}" aria-current={if @section == "" { "page" }}>
          <Icon name={icons.pyramid}/> "Pyramid"
        </a>
        if @me.is_chair {
          <a href="/campaigns/{campaign_id}/plan" aria-current={if @section == "plan" { "page" }}>
            <Icon name={icons.sliders_horizontal}/> "Plan"
          </a>
        }
      </nav>
    }
    children()
  </Frame>
}

view Frame(me: Me, navigation: view(), children: view()) {
  // Shows what the rest of the board has done meanwhile.
  task live { await Server.follow_changes() }

  <div class="shell">
    <header>
      <Brand/>
      navigation()
      <div class="row end"><AccountMenu me={me}/></div>
    </header>
    <main class="flow">children()</main>
  </div>
}

view AccountMenu(me: Me) {
  <menus.Menu class="ghost" aria-label="Menu">
    view label() {
      <Avatar name={me.name}/> <span class="wide-only">{me.name}</span>
    }
    <menus.MenuLink href="/">"All campaigns"</menus.MenuLink>
    if me.is_chair { <menus.MenuLink href="/people">"People"</menus.MenuLink> }
    <menus.MenuLink href="/account">"Your account"</menus.MenuLink>
    <menus.MenuItem on.click={Server.sign_out("/")}>"Sign out"</menus.MenuItem>
  </menus.Menu>
}
