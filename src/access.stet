// Who may see and do what. Queries and mutations get their rows from these functions, and don't
// test the user themselves. Everyone who has an account is on the board, so a `User` is all that it
// takes to read most rows, and a `Staff` is a chair.
import calls
import server/backend { Staff, User }
import ./roles
import ./state { Campaign, State }

pub fn is_chair(user: User) -> Bool { roles.with_rank(user.role) is :chair }

// ## Campaigns

// The newest comes first.
pub fn campaigns(db: State, _: User) -> List<(Text, Campaign)> {
  db.campaigns.all().reversed().to_list()
}

pub fn campaign(db: State, _: User, id: Str) -> Campaign {
  db.campaigns.get(id) else fail calls.not_found("There's no such campaign.")
}

pub fn campaign_to_plan(db: State, chair: Staff, id: Str) -> Campaign {
  campaign(db, User.of_staff(chair), id)
}
