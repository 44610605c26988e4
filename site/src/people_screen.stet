// The chair's list of accounts. For anyone else the query is refused, and they get the error page.
import icons { Icon }
import extra/data_table
import widgets/dialog
import widgets/menus
import widgets/toasts
import ../../src/people { Person, Standing }
import ../../src/roles { Role }
import ./frame { BoardLayout }
import ./layout { Field }

view PeopleScreen() at "/people" in BoardLayout {
  live everyone = await Server.people.list()
  live columns = [
    data_table.column("name", "Name"),
    data_table.column("email", "Email"),
    data_table.column("role", "Role"),
    data_table.column("standing", "Account"),
    data_table.actions_column("Change"),
  ]
  live table = data_table.table(
    @everyone,
    person => person.id,
    @columns,
    default_sort: "name",
    is_paged: false,
  )

  <title>"People"</title>
  <header>
    <hgroup>
      <h1>"People"</h1>
      <p>"Everyone here sees every campaign, with its prospects and pledges."</p>
    </hgroup>
  </header>
  <data_table.Table table={@table} label="People">
    view cell(person, field) {
      match field {
        "role" => "{person.role.label}"
        "standing" => <StandingStatus standing={person.standing}/>
        "actions" => if person.may_change { <PersonMenu person={person}/> }
        else => "{@table.cell_text(person, field)}"
      }
    }
  </data_table.Table>
  <InvitationForm/>
}

view StandingStatus(standing: Standing) {
  match standing {
    :active => <span class="status success">"Active"</span>
    :invited => <span class="status warning">"Invited"</span>
    :disabled => <span class="status">"Disabled"</span>
  }
}

view PersonMenu(person: Person) {
  live is_disabled = person.standing is :disabled

  fn set_disabled(will_disable: Bool) {
    detail = "They'll be signed out, and anyone they're still asking will need a new asker."
    if not will_disable
        or await dialog.confirm(
          "Disable {person.name}?",
          detail,
          accept: "Disable them",
          is_destructive: true,
        ) {
      report_withdrawn(await Server.people.set_disabled(person.id, will_disable))
    }
  }

  <menus.Menu class="ghost icon small" aria-label="Change {person.email}">
    view label() { <Icon name={icons.ellipsis}/> }
    for role in Role.all.filter(it => it != person.role) key role {
      <menus.MenuItem on.click={report_withdrawn(await Server.people.set_role(person.id, role))}>
        "Make {role.label.lower_ascii()}"
      </menus.MenuItem>
    }
    <menus.MenuItem on.click={await set_disabled(not @is_disabled)}>
      if @is_disabled { "Enable" } else { "Disable" }
    </menus.MenuItem>
    if person.standing is :invited {
      <menus.MenuItem on.click={await Server.people.withdraw(person.id)}>
        "Withdraw invitation"
      </menus.MenuItem>
    }
  </menus.Menu>
}

// This stays until it's dismissed, since the chair may want to invite them again.
fn report_withdrawn(names: [Text]) {
  if names.is_empty() { return }
  count = names.size.with_noun("unused invitation was", "unused invitations were")
  toasts.show("{count} withdrawn: {names.join(", ")}.", kind: :warning, duration: 0s)
}

view InvitationForm() {
  <form
    class="card"
    on.submit={
      await Server.people.invite(form)
      form.reset()
      toasts.show("The invitation is on its way.", kind: :success)
    }
  >
    <h2>"Invite someone"</h2>
    <div class="fields">
      <Field label="Their name" name="name" required autocomplete="off"/>
      <Field label="Their email" name="email" type="email" required autocomplete="off"/>
      <label>
        "Their role"
        <select name="role">
          for role in Role.all key role { <option value={role}>{role.label}</option> }
        </select>
      </label>
    </div>
    <p class="muted">"A chair can demote or disable any other chair, including you."</p>
    <footer><button class="primary">"Invite"</button></footer>
  </form>
}
