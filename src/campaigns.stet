// Starting campaigns, and listing them.
import server/backend { Staff, Tx, User }
import ../share/money { Amount }
import ./state { Campaign, State }

pub type Name = state.Name

pub data Overview { key id: Text, name: Text, goal: Amount }

// The newest comes first.
export query list(_: User, db: State) -> List<Overview> {
  db.campaigns.all()
    .reversed()
    .map(row => Overview { id: row.key(), name: row.value().name, goal: row.value().goal })
}

export mutation start(_: Staff, edit db: State, edit tx: Tx, name: Name, goal: Amount) -> Text {
  id = tx.new_id()
  db.campaigns.insert(id, Campaign { name, goal })
  id
}
