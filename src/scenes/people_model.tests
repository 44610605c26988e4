// Plays generated changes to the board on the server and on a plain model, which is written from
// NOTES.md, and compares who has an account after each one.
import server/scenarios { TestClient, kill, start }
import /src/helpers/accounts { as_chair, dead_link, id_named, invite, join, signed_in }
import /src/main { play }
import /src/people
import /src/roles { Role }

type Person = di | eve | fay

// The first chair makes each change, unless an invitation has a `sender`.
type Step =
  | invite(Person, Role, sender: Person?)
  | join(Person)
  | withdraw(Person)
  | set_role(Person, Role)
  | set_disabled(Person, Bool)
  | crash

type Steps = List<Step> where it.size <= 24

data Account {
  role: Role,
  sender: Person?,
  has_link: Bool = true,
  has_joined: Bool = false,
  is_disabled: Bool = false,
}

fn Account.standing(self) -> Text {
  if @is_disabled { "disabled" } else if @has_joined { "active" } else { "invited" }
}

// `codes` has the last link that each person was mailed, whether or not it should work.
data Model { accounts: Map<Person, Account> = Map(), codes: Map<Person, Text> = Map() }

// Returns whose they were.
fn Model.end_invitations_from(edit self, sender: Person) -> List<Text> {
  everyone = @accounts.keys()
  @accounts.retain((_, it) => it.has_joined or it.sender != sender)
  everyone.filter(it => not @accounts.has(it)).map(it => Text(it.name)).sorted()
}

// Takes the step on the server too. One that People wouldn't offer is skipped.
fn Model.play_step(edit self, chair: TestClient, step: Step) {
  match step {
    :invite(person, role, sender) => {
      if @accounts.get(person) is some(known) and known.standing() != "invited" { return }
      if sender is some(other) {
        senders = @accounts.get(other) else return
        if senders.standing() != "active" or senders.role is :member { return }
      }

      @codes[person] = invite(signed_in(sender?.name else "Chair"), person.name, role)
      @accounts[person] = Account { role, sender }
    }
    :join(person) => {
      code = @codes.get(person) else return
      if edit @accounts.get(person) is some(invitee) and invitee.has_link {
        join(code)
        (invitee.has_link, invitee.has_joined) = (false, true)
      } else {
        expect join(code) fails e and e.message == dead_link
      }
    }
    :withdraw(person) => if @accounts.get(person)?.standing() == "invited" {
      chair.send(Server.people.withdraw(id_named(chair, person.name)))
      _ = @accounts.swap_remove(person)
    }
    :set_role(person, role) => if edit @accounts.get(person) is some(changed) {
      changed.role = role
      told = chair.send(Server.people.set_role(id_named(chair, person.name), role))
      ended = if role is :member { @end_invitations_from(person) } else { [] }
      expect told.sorted() == ended
    }
    :set_disabled(person, is_disabled) => if edit @accounts.get(person) is some(changed) {
      changed.is_disabled = is_disabled
      if is_disabled { changed.has_link = false }
      told = chair.send(Server.people.set_disabled(id_named(chair, person.name), is_disabled))
      ended = if is_disabled { @end_invitations_from(person) } else { [] }
      expect told.sorted() == ended
    }
    :crash => {
      kill()
      start([])
    }
  }
}

const opening: List<Step> = [
  :invite(:di, :chair, none),
  :join(:di),
  :invite(:eve, :chair, :di),
  :invite(:fay, :member, :di),
]

test "the people who have an account, or can still join, are those in the model" (steps: Steps)
    with scenarios {
  set_time_limit(5m)
  play(() => {
    chair = as_chair()
    var model = Model {}
    for step in opening + steps + Person.all.map(person => Step.join(person)) {
      model.play_step(chair, step)
      listed = chair.send(Server.people.list()).filter(it => it.name != "Chair")
      expect listed.map(it => "{it.name} {it.role.name} {it.standing.name}").sorted()
        == model.accounts
          .map((person, it) => "{person.name} {it.role.name} {it.standing()}")
          .sorted()
    }
  })
}
