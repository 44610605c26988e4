import test_tabs
import server/backend
import server/saved_state
import server/scenarios { TestClient }
import ./helpers/campaign { Cast, add_name }
import ./helpers/screens { add_many, column, names_listed, open_list }
import ./helpers/tables { state_listing }
import ./main { play }
import ./campaigns

test "typed lines and a spreadsheet's rows are both read" {
  lines = "Lind, Vera, $25,000\r\n\r\nKe$ha $5\nClass of 1990\t1,000.00\tReunion\n"
  expect read_paste(lines).prospects == [
    Details { name: "Lind, Vera", hoped: 25_000 },
    Details { name: "Ke$ha", hoped: 5 },
    Details { name: "Class of 1990", hoped: 1_000, connection: "Reunion" },
  ]
}

test "a line that lacks its name or its amount is pointed out" {
  bad_line =
    each("Class of 1990", "$500", "\t500", "Vera\t", "Vera $5k", "Vera\t5\t{"x".repeat(301)}")
  expect read_paste("Walt $5\n\n{bad_line}") fails e and e.message.starts_with("Line 3 ")
}

test "a line that would swallow another prospect is pointed out" {
  bad_line = each(
    "Vera $5,000, Abe $10,000",
    "Vera $5,000\u{2028}Abe $10,000",
    "Vera\t500\t\"old friend\nAbe\t700\tof Ruth's\"",
    "Vera\t500\tRotary\t\"old friend\nAbe\t700\tof Ruth's\"",
  )
  expect read_paste("Walt $5\n\n{bad_line}") fails e and e.message.starts_with("Line 3 ")
}

test "what's typed between a name and its amount isn't part of the name" {
  expect read_paste("Vera{each(" - ", ": ", ",\u{a0}")}$500").prospects
    == [Details { name: "Vera", hoped: 500 }]
}

test "no line of a fourth cell becomes a prospect, whatever quotation marks the other rows have" {
  lines = "Walt\t5000\tNeighbor\t\"Is ill\nask gently\"\t2024\nRobert \"Bob\" Lee\t600"
  expect read_paste(lines).prospects.map(it => it.name) == ["Walt", "Robert \"Bob\" Lee"]
}

test "a further cell that has only blanks isn't text that was left out" {
  expect not read_paste("Vera\t5\tRotary\t \t\u{a0}").has_further_text
}

test "a paste has up to 500 lines" {
  expect Lines.of("Vera $5\n".repeat(500)) is not none
  expect Lines.of("Vera $5\n".repeat(501)) is none
}

test "any text is read or refused" (lines: Text) {
  _ = read_paste(lines) catch _ {}
}

// ## Lists that may have a slip
// The names are plain, and what's around them varies, so the list may be refused.

// One person's part of such a list. Its numbers pick from the ways to write it.
data SloppyLine { hoped: money.Amount, gap: u8, ending: u8, remark: u8 }

type SloppyList = List<SloppyLine> where it.size <= 4

const gaps: List<Text> = [" ", ", ", " - ", " — ", ": ", "; ", "\u{a0}"]
const endings: List<Text> = ["\n", "\r\n", "\u{a0}\n\n", ", ", " ", "\u{b}", "\u{2028}"]
const remarks: List<Text> = ["", "Rotary", "\"an old", "friend\""]

test "a list gives just the people on it, or else is refused for a slip" (
  people: SloppyList,
  is_typed: Bool,
) {
  var text = "", has_slip = false
  for i, person in people {
    (name, amount) = ("Class of {i}", money.dollars(person.hoped))
    if is_typed {
      ending = endings[person.ending % endings.size]
      text.add("{name}{gaps[person.gap % gaps.size]}{amount}{ending}")
      has_slip = has_slip or not ending.has('\n')
    } else {
      remark = remarks[person.remark % remarks.size]
      text.add("{name}\t{amount}\t{remark}\n")
      has_slip = has_slip or remark.starts_with("\"")
    }
  }

  found = read_paste(text) catch _ {
    expect has_slip
    return
  }

  expect found.prospects.map(it => "{it.name} {it.hoped}")
    == List.filled_by(people.size, i => "Class of {i} {people[i].hoped}")
}

// ## Lists that have no slip
// These are laid out as they should be, and what's in the cells varies, so each has to be accepted.

// What a spreadsheet, or code that reads one, might take for more than text.
const pieces: List<Text> = [
  "'", "''", "’", "=", "+", "-", "@", ",", ";", "%", "\\", "89", "1E5", "t", "é", " '", " \"Bud\"",
  "\n",
]

type Cell = List<u8> where it.size <= 4

fn text_of(cell: Cell) -> Text { cell.map(i => pieces[i % pieces.size]).join("").trim() }

type FurtherCells = List<Cell> where it.size <= 3

data WellFormedLine {
  name: Cell,
  hoped: money.Amount,
  is_typed: Bool,
  third: Cell,
  further: FurtherCells,
}

type WellFormedList = List<WellFormedLine> where it.size <= 4

// A spreadsheet has to quote a cell that has a line break or starts with a quotation mark.
fn as_copied(cell: Str, quotes_all: Bool) -> Text {
  if not (quotes_all or cell.has('\n') or cell.starts_with("\"")) { return cell }
  "\"{cell.replace("\"", "\"\"")}\""
}

test "what's saved is each name, amount and third cell as it was given, and nothing else" (
  people: WellFormedList,
  quotes_all: Bool,
) {
  var lines = "", expected = List<Details>()
  for i, person in people {
    WellFormedLine { hoped, is_typed, .. } = person
    name: Text = "{text_of(person.name).replace("\n", " ")}Fund {i}"
    if is_typed {
      lines.add("{name} {money.dollars(hoped)}\n")
      expected.push(Details { name, hoped })
    } else {
      cells = [name, "{hoped}", text_of(person.third)] + person.further.map(it => text_of(it))
      lines.add("{cells.map(cell => as_copied(cell, quotes_all)).join("\t")}\n")
      expected.push(Details { name, hoped, connection: text_of(person.third) })
    }
  }

  var db = state_listing([]), tx = saved_state.fake_tx("ann", Moment.epoch())
  outcome = add_all(backend.fake_user("ann"), edit db, edit tx, "roof", lines)
  expect db.prospects.all().values().map(it => it.details) == expected
  expect outcome.added == people.size
  expect outcome.has_left_out
    == people.any(it => not it.is_typed and it.further.any(cell => text_of(cell) != ""))
}

// ## On the page

test "a pasted list is added whole or not at all, and leaves listed names as they were"
    with scenarios, test_tabs {
  play(() => {
    Cast { chair, ann, bo, roof } = Cast()
    _ = add_name(bo, roof, "Vera", 50_000)
    tab = open_list(ann, roof)
    tab.click("Add many")
    tab.type("Names and amounts", "Abe $100\nWalt")
    tab.click("Add them")
    expect tab.is_visible("Line 2 needs whole dollars after the name, as in $2,500.")

    tab.type("Names and amounts", "vera $5\nWalt $10,000\nWALT $7")
    tab.click("Add them")
    expect tab.is_visible("Added 1 prospect.")
      and tab.is_visible("Already on the list: vera, WALT.")
    expect column(tab, 1) == "Vera | Walt" and column(tab, 3) == "$50,000 | $10,000"

    chair.send(Server.campaigns.set_closed(roof, true))
    expect ann.send(Server.pasting.add_all(roof, "Abe $100")) fails e and e.kind is :forbidden
  })
}

fn saved_rows(person: TestClient, campaign_id: Str) -> List<Text> {
  person.send(Server.prospects.list(campaign_id))
    .map(it => "{it.details.name}|{it.details.connection}")
}

const left_out = "Columns after the third were left out."

test "columns after the third are left out, and it says so if they had text"
    with scenarios, test_tabs {
  play(() => {
    Cast { bo, roof, .. } = Cast()
    tab = add_many(
      bo,
      roof,
      "Walt\t5000\tNeighbor\tIs ill, ask gently\nXena\t600\t\tOwes us a call",
    )
    expect saved_rows(bo, roof) == ["Walt|Neighbor", "Xena|"]
    expect tab.is_visible("Added 2 prospects.") and tab.is_visible(left_out)
    tab.click("Download")
    for shown in [tab.screen(), tab.downloads()[0].text()] {
      expect shown.contains("Neighbor")
        and not shown.contains("ill,")
        and not shown.contains("Owes")
    }

    quiet = add_many(bo, roof, "Yuri\t700\tRotary\t\t")
    expect quiet.is_visible("Added 1 prospect.") and not quiet.is_visible(left_out)
    expect add_many(bo, roof, "Zoe\t800\tChoir\t{"x".repeat(400)}").is_visible(left_out)
    expect saved_rows(bo, roof)[2..] == ["Yuri|Rotary", "Zoe|Choir"]
  })
}

test "apostrophes are kept, so a listed name that starts with one is skipped"
    with scenarios, test_tabs {
  play(() => {
    Cast { ann, bo, roof, .. } = Cast()
    _ = add_name(ann, roof, "'Iolani School", 50_000)
    tab = add_many(bo, roof, "'Iolani School $50,000\n't Hooft $500\n'Bud' Jones $600")
    expect names_listed(tab).sorted() == ["'Bud' Jones", "'Iolani School", "'t Hooft"]
    expect tab.is_visible("Already on the list: 'Iolani School.")

    _ = add_many(bo, roof, "'89 Fund\t5000\t'78 classmate")
    expect saved_rows(bo, roof)[3..] == ["'89 Fund|'78 classmate"]
  })
}

test "the result names ten of those who were skipped, and a skipped row changes nothing"
    with scenarios, test_tabs {
  play(() => {
    Cast { ann, bo, roof, .. } = Cast()
    _ = add_name(ann, roof, "Vera", 50_000, will_ask: true)
    lines = List.filled_by(12, i => "G{i + 1} $500")
    _ = ann.send(Server.pasting.add_all(roof, lines.join("\n")))
    before = saved_rows(bo, roof)

    tab = add_many(bo, roof, "G1\t500\tRotary\tIs ill\n{lines[1..].join("\n")}")
    expect tab.is_visible("Added 0 prospects.") and tab.is_visible(left_out)
    expect tab.is_visible(
      "Already on the list: G1, G2, G3, G4, G5, G6, G7, G8, G9, G10, and 2 more."
    )
    expect saved_rows(bo, roof) == before and before[1] == "G1|"
  })
}

test "a line that can't be read is explained, and the lines before it aren't added"
    with scenarios, test_tabs {
  play(() => {
    Cast { ann, bo, roof, .. } = Cast()
    _ = add_name(ann, roof, "Vera", 50_000, will_ask: true)
    slips: List<(Text, Text)> = [
      ("Vera $5,000 Abe $600", "Line 3 has more than one amount."),
      (
        "Vera\t500\t\"old\nAbe\t700\tfriend\"",
        "Line 3 opens a quotation mark that runs on into other cells.",
      ),
      ("Abe\t700\t{"x".repeat(301)}", "Line 3 has over 300 characters after its amount."),
    ]

    (bad_line, refusal) = slips[each(0..slips.size)]
    expect add_many(bo, roof, "Walt $5\n\n{bad_line}").is_visible(refusal)
    expect saved_rows(bo, roof) == ["Vera|"]
  })
}
