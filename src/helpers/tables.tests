// For tests that fill the tables by hand, with rows that no call would save.
import server/saved_state { Tx }
import /share/gift_table { roof_levels }
import /src/state { Campaign, Details, Prospect, State }

// The campaign "roof", with a prospect for each name, which is their id too. "ann" has added them.
pub fn state_listing(names: [Text], asker_id: Text? = none) -> State {
  var db = State {}
  db.names.put("ann", "Ann")
  db.campaigns.put("roof", Campaign { name: "Roof", goal: 5, ends_on: none, levels: roof_levels() })
  for name in names {
    details = Details { name, hoped: 500 }
    db.prospects.insert(name, Prospect { campaign_id: "roof", added_by: "ann", details, asker_id })
  }

  db
}

// Returns the name of the first rule that a change breaks, or "" if it's allowed.
pub fn broken_rule(before: State, after: State, edit tx: Tx) -> Text {
  saved_state.run_rules(before, after, edit tx)
  tx.broken_rule.map(rule => "{rule.text()}") else ""
}
