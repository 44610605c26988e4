// How a campaign's work is shared among the board.
import fields
import server/backend { User }
import server/http { Request }
import server/members { Member }
import ../share/no_asker
import ../share/stage { Stage }
import ./access
import ./account { name_of }
import ./state { database, Prospect, State }

// `added` counts the names that they brought in. The rest is about those whose asker they are.
pub data Share {
  key id: Text,
  name: Text,
  added: Int = 0,
  to_ask: Int = 0,
  asked: Int = 0,
  declined: Int = 0,
  pledges: Int = 0,
  raised: Int = 0,
}

pub Share is fields.Fields

export query shares(user: User, request: Request, campaign_id: Text) -> List<Share> {
  board = database.members().list().items
  database.read(request, db => shares_of(db, user, campaign_id, board))
}

// Someone who has left is listed only if they had a part in this campaign. The prospects who have
// no asker get a row too, so that the columns add up.
pub fn shares_of(db: State, user: User, campaign_id: Text, board: [Member]) -> List<Share> {
  claim adds_up(result, access.prospects(db, user, campaign_id).map(((_, prospect)) => prospect))

  prospects = access.prospects(db, user, campaign_id).map(((_, prospect)) => prospect)
  var rows = Map<Text?, Share>()
  for member in board {
    invariant adds_up(rows.values(), [])

    if not member.disabled { _ = rows.get_or_insert(member.id, Share(db, member.id)) }
  }

  for done, prospect in prospects {
    // The prover has to take `adds_up` a column at a time.
    invariant rows.values().sum(it => it.added) == done
    invariant rows.values().sum(it => it.to_ask)
      == prospects[..done].count(it => it.stage is :to_ask)
    invariant rows.values().sum(it => it.asked) == prospects[..done].count(it => it.stage is :asked)
    invariant rows.values().sum(it => it.declined)
      == prospects[..done].count(it => it.stage is :declined)
    invariant rows.values().sum(it => it.pledges)
      == prospects[..done].count(it => it.stage is :pledged(_))
    invariant rows.values().sum(it => it.raised)
      == prospects[..done].sum(it => if it.stage is :pledged(amount) { amount } else { 0 })

    Prospect { added_by, asker_id, stage, .. } = prospect
    rows.get_or_insert(added_by, Share(db, added_by)).added += 1
    rows.get_or_insert(asker_id, Share(db, asker_id)).count(stage)
  }

  rows.values()
}

// Whoever has come or gone, each column comes to the campaign's own figure.
spec fn adds_up(shares: [Share], prospects: [Prospect]) -> Bool {
  shares.sum(it => it.added) == prospects.size
    and shares.sum(it => it.to_ask) == prospects.count(it => it.stage is :to_ask)
    and shares.sum(it => it.asked) == prospects.count(it => it.stage is :asked)
    and shares.sum(it => it.declined) == prospects.count(it => it.stage is :declined)
    and shares.sum(it => it.pledges) == prospects.count(it => it.stage is :pledged(_))
    and shares.sum(it => it.raised)
      == prospects.sum(it => if it.stage is :pledged(amount) { amount } else { 0 })
}

fn Share.new(db: State, id: Text?) -> Share {
  Share { id: id else "", name: id.map(it => Text(name_of(db, it))) else no_asker.row_name }
}

fn Share.count(edit self, stage: Stage) {
  @to_ask += Int(stage is :to_ask)
  @asked += Int(stage is :asked)
  @declined += Int(stage is :declined)
  @pledges += Int(stage is :pledged(_))
  @raised += stage.raised()
}
