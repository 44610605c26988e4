// How a campaign's work is shared among the board.
import fields
import server/backend { User }
import server/http { Request }
import server/members { Member }
import ./access
import ./account { name_of }
import ./state { database, Prospect, State }

// `added` counts the names that they brought in. The rest is about those whose asker they are.
pub data Share {
  key id: Text,
  name: Text,
  added: Int,
  to_ask: Int,
  asked: Int,
  declined: Int,
  pledges: Int,
  raised: Int,
}

pub Share is fields.Fields

export query shares(user: User, request: Request, campaign_id: Text) -> List<Share> {
  board = database.members().list().items
  database.read(request, db => shares_of(db, user, campaign_id, board))
}

// Someone who has left is listed only if they had a part in this campaign. The prospects who have
// no asker get a row too, so that the columns add up.
pub fn shares_of(db: State, user: User, campaign_id: Text, board: [Member]) -> List<Share> {
  claim adds_up(result, access.prospects(db, user, campaign_id).map(((_, prospect)) => prospect))

  prospects = access.prospects(db, user, campaign_id).map(((_, prospect)) => prospect)
  var listed = List<Share>()
  for member in board {
    share = share_of(member.id, name_of(db, member.id), prospects)
    if not member.disabled or share.has_any() { listed.push(share) }
  }

  unclaimed = share_of(none, "No asker", prospects)
  if unclaimed.has_any() { listed.push(unclaimed) }
  listed
}

// Whoever has come or gone, each column comes to the campaign's own figure.
spec fn adds_up(shares: [Share], prospects: [Prospect]) -> Bool {
  shares.sum(it => it.added) == prospects.size
    and shares.sum(it => it.to_ask) == prospects.count(it => it.stage is :to_ask)
    and shares.sum(it => it.asked) == prospects.count(it => it.stage is :asked)
    and shares.sum(it => it.declined) == prospects.count(it => it.stage is :declined)
    and shares.sum(it => it.pledges) == prospects.count(it => it.stage is :pledged(_))
    and shares.sum(it => it.raised)
      == prospects.sum(it => if it.stage is :pledged(amount) { amount } else { 0 })
}

fn share_of(id: Text?, name: Str, prospects: [Prospect]) -> Share {
  stages = prospects.filter(it => it.asker_id == id).map(it => it.stage)
  Share {
    id: id else "",
    name,
    added: prospects.count(it => id == it.added_by),
    to_ask: stages.count(it => it is :to_ask),
    asked: stages.count(it => it is :asked),
    declined: stages.count(it => it is :declined),
    pledges: stages.count(it => it is :pledged(_)),
    raised: stages.sum(it => it.raised()),
  }
}

fn Share.has_any(self) -> Bool { @added + @to_ask + @asked + @declined + @pledges > 0 }
