// Adding many prospects at once, from a list that's typed or pasted from a spreadsheet.
import calls
import unicode
import server/backend { Tx, User }
import ../share/money
import ./access
import ./history
import ./naming { is_visible }
import ./prospects
import ./sheet
import ./state { Connection, Details, Name, Prospect, State }

pub type Lines = Text where it.lines().size <= 500, "Paste up to 500 lines at a time."

// `skipped` has the names that were already on the list. `has_left_out` says that there was text
// after the third column.
pub data Outcome { added: Int = 0, skipped: List<Text> = [], has_left_out: Bool = false }

// If any line can't be read, or the new names don't all fit, nothing is added.
export mutation add_all(
  user: User,
  edit db: State,
  edit tx: Tx,
  campaign_id: Text,
  lines: Lines,
) -> Outcome {
  _ = access.open_campaign(db, user, campaign_id)
  paste = read_paste(lines)
  var outcome = Outcome { has_left_out: paste.has_further_text }
  for details in paste.prospects {
    invariant history.has_kept_up(old db, db)
    invariant has_only_added(old db, db, campaign_id, user.id)

    if access.prospect_named(db, user, campaign_id, details.name) is none {
      if prospects.is_full(db, campaign_id) { fail prospects.too_many(room: outcome.added) }
      prospects.insert(edit db, edit tx, tx.new_id(), Prospect {
        campaign_id,
        added_by: user.id,
        details,
      })

      outcome.added += 1
    } else {
      outcome.skipped.push(details.name)
    }
  }

  outcome
}

// Every prospect is as they were, or else is new to this campaign, with no asker and no answer.
spec fn has_only_added(before: State, after: State, campaign_id: Str, adder_id: Str) -> Bool {
  every id: Text {
    if before.prospects.row(id) is none and after.prospects.row(id) is some(added) {
      added.campaign_id == campaign_id
        and added.added_by == adder_id
        and added.asker_id is none
        and added.stage is :to_ask
    } else {
      identical(after.prospects.row(id), before.prospects.row(id))
    }
  }
}

// ## Reading the text

data Paste { prospects: List<Details> = [], has_further_text: Bool = false }

// One line's text, by what each part of it is for. `further` is the cells that are left out.
data Columns { name: Str, amount: Str, connection: Str = "", further: [Text] = [] }

fn read_paste(lines: Str) -> Paste {
  var paste = Paste {}
  for i, cells in sheet.read(lines) {
    number = i + 1
    if cells.all(cell => cell.is_blank()) { continue }
    if cells.any(cell => cell.has('\t')) {
      fail unreadable(number, "opens a quotation mark that runs on into other cells")
    }

    columns = columns_of(cells, number)
    paste.prospects.push(read_details(columns, number))
    if columns.further.any(cell => is_visible(cell)) { paste.has_further_text = true }
  }

  paste
}

fn columns_of(cells: [Text], number: Int) -> Columns {
  match cells {
    [] => panic("a row has at least one cell")
    [typed] => split_typed(typed, number)
    [name, amount] => Columns { name, amount }
    [name, amount, connection, ..] => Columns { name, amount, connection, further: cells[3..] }
  }
}

// A line that was typed has no tabs, so its dollar sign shows where the name ends.
fn split_typed(line: Str, number: Int) -> Columns {
  (before, amount) = line.cut_last('$')
  if has_amount(before) { fail unreadable(number, "has more than one amount") }

  (name, _) = unicode.split_suffix_where(
    before,
    it => it.is_space() or it is ',' | ':' | ';' | '-' | '–' | '—',
  )
  Columns { name, amount: amount else "" }
}

// A dollar sign alone may be part of a name.
fn has_amount(text: Str) -> Bool {
  text.split('$').list()[1..].any(rest => unicode.trim(rest).bytes.first() is some('0'..='9'))
}

fn read_details(columns: Columns, number: Int) -> Details {
  Details {
    name: read_name(columns.name)
      else fail unreadable(number, "needs a name of up to 100 characters"),
    hoped: money.read_amount(unicode.trim(columns.amount))
      else fail unreadable(number, "needs whole dollars after the name, as in $2,500"),
    connection: Connection.of(columns.connection.trim())
      else fail unreadable(number, "has over 300 characters after its amount"),
  }
}

fn read_name(cell: Str) -> Name? {
  if is_visible(cell) { Name.of(unicode.trim(cell)) } else { none }
}

fn unreadable(number: Int, problem: Str) -> calls.CallError {
  calls.invalid("Line {number} {problem}.", field: "lines")
}
