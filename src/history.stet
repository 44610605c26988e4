// Who did what to each prospect, and when.
import server/backend { Tx, User }
import ../share/money { dollars }
import ./access
import ./account { name_of }
import ./state { Event, Happening, Prospect, State }

pub data News { key id: Text, at: Moment, text: Text }

// `State.rules` refuses a change to a prospect that doesn't come with this.
pub fn log(edit db: State, edit tx: Tx, id: Text, prospect: Prospect, happening: Happening) {
  event = Event {
    campaign_id: prospect.campaign_id,
    name: prospect.details.name,
    actor_id: tx.user_id,
    at: tx.now,
    happening,
  }

  db.events.insert((id, tx.new_id()), event)
}

// A loop that changes many prospects keeps this true as it goes.
pub spec fn has_kept_up(before: State, after: State) -> Bool {
  every id: Text {
    after.events.count_in(:under(id)) >= before.events.count_in(:under(id))
      and (identical(after.prospects.row(id), before.prospects.row(id))
        or after.events.count_in(:under(id)) > before.events.count_in(:under(id)))
  }
}

export query of_prospect(user: User, db: State, id: Text) -> List<News> {
  as_news(db, access.events_of_prospect(db, user, id))
}

const latest_count = 8

export query latest(user: User, db: State, campaign_id: Text) -> List<News> {
  as_news(db, access.latest_events(db, user, campaign_id, latest_count))
}

fn as_news(db: State, events: [((Text, Text), Event)]) -> List<News> {
  events.map(((key, event)) => News { id: key.1, at: event.at, text: describe(db, event) })
}

fn describe(db: State, event: Event) -> Text {
  (actor, name) = (name_of(db, event.actor_id), event.name)
  match event.happening {
    :added(hoped) => "{actor} added {name}, hoping for {dollars(hoped)}."
    :edited => "{actor} edited the details of {name}."
    :removed => "{actor} removed {name}."
    :given_to(asker_id) if asker_id == event.actor_id => "{actor} took on {name}."
    :given_to(asker_id) => "{actor} chose {name_of(db, asker_id)} to ask {name}."
    :freed => "{actor} freed {name} for someone else to ask."
    :recorded(:to_ask) => "{actor} recorded that {name} hasn't been asked yet."
    :recorded(:asked) => "{actor} recorded that {name} is thinking it over."
    :recorded(:pledged(amount)) => "{actor} recorded a pledge of {dollars(amount)} from {name}."
    :recorded(:declined) => "{actor} recorded that {name} declined."
  }
}
