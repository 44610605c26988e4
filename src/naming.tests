// A name has to have something that can be seen, and not be one that's in use.
import calls { Edit, Seen }
import random
import test_tabs
import server/backend
import server/saved_state
import server/scenarios
import ./account
import ./asking
import ./campaigns { Plan }
import ./helpers/accounts { as_chair, joined }
import ./helpers/campaign { Cast, add_name, rename, start_roof }
import ./helpers/tables { broken_rule, state_listing }
import ./main { play }
import ./pasting
import ./people
import ./prospects
import ./state { Details, State }

// ## Comparing names

expect name_key("  The  OKAFOR\u{a0}Trust ") == name_key("the okafor trust")
expect name_key("Jo Anne") != name_key("Joan Ne")

// These come from Unicode's own tables, so they don't share a gap in the code's lists.
fn chars_with(property: Str) -> List<Text> {
  (unicode.property_ranges(property) else never).chunks(2)
    .list()
    .flat_map(range => List.filled_by(range[1] - range[0] + 1, i => "{Char(range[0] + i)}"))
}

// Unicode names these as apostrophes, quotation marks, hyphens or minus signs, but gives them
// neither property.
const other_quotes = "\u{2bc}\u{2ee}\u{55a}\u{7f4}\u{7f5}\u{275b}\u{275c}\u{275d}\u{275e}"
  + "\u{275f}\u{2760}\u{276e}\u{276f}\u{1f676}\u{1f677}\u{1f678}"

const other_dashes = "\u{2d7}\u{2043}\u{2052}\u{2796}"

fn each_char(text: Str) -> List<Text> { text.char_list().map(char => "{char}") }

const quotes: List<Text> =
  chars_with("Quotation_Mark") + each_char("{other_quotes}\u{60}\u{b4}\u{2bb}\u{2032}")

const dashes: List<Text> = chars_with("Dash") + each_char(other_dashes)
const letters_i: List<Text> = ["i", "I", "ı", "İ", "I\u{307}"]

test "all quotation marks are one mark, as are all dashes, and each i is one letter" {
  for ways in [quotes, dashes, letters_i] {
    for way in ways {
      expect name_key("O{way}Lee") == name_key("O{ways[0]}Lee")
      for without in ["OLee", "O Lee"] { expect name_key("O{way}Lee") != name_key(without) }
    }
  }
}

test "an i keeps any other accent, and other letters keep a dot" {
  for way in letters_i {
    for accent in ["\u{301}", "\u{308}", "\u{323}", "\u{328}"] {
      expect name_key(way + accent) == name_key("i{accent}")
      expect name_key(way + accent) != name_key("i")
    }
  }

  expect name_key("Iża") != name_key("Iza")
}

test "no character makes another name by its case or its form" {
  for char in chars_with("Cased") + chars_with("Changes_When_NFKC_Casefolded") + quotes + dashes {
    var forms: List<Text> = [unicode.lower(char), unicode.upper(char), unicode.nfd(char)]

    // The plain form of an acute accent is a space that has one, which is no quotation mark.
    if unicode.nfd(char) != "´" { forms.push(unicode.nfkc(char)) }
    for form in forms { expect name_key("x{form}y") == name_key("x{char}y") }
  }
}

// Each list has the ways to type what a reader takes for one thing, and no two lists read alike.
const look_alikes: List<List<Text>> = [
  ["o", "O", "\u{ff4f}"],
  ["e", "E"],
  ["é", "É", "e\u{301}", "e\u{200d}\u{301}"],
  ["fi", "FI", "\u{fb01}", "Fİ"],
  letters_i,
  ["í", "Í", "ı\u{301}"],
  quotes,
  dashes,
  ["x y", "x  y", "x\u{a0}y", "x\u{3000}y", "x \u{200b} y", "x\u{2800}y", "x\u{1}y"],
  ["xy", "x\u{ad}y"],
]

const unseen: List<Text> = ["", "\u{200b}", "\u{200e}", "\u{202c}", "\u{2060}", "\u{feff}"]

fn typed_as(parts: [u8], seed: u32) -> Text {
  var name = "", keyboard = random.new(seed)
  for part in parts {
    ways = look_alikes[part % look_alikes.size]
    name.add(unseen[keyboard.below(unseen.size)] + ways[keyboard.below(ways.size)])
  }

  name
}

// A name has at most 100 characters.
type Parts = List<u8> where it.size <= 100

test "two names have one key just when they read alike" (parts: Parts, first: u32, second: u32) {
  key = name_key(typed_as(parts, first))
  expect name_key(typed_as(parts, second)) == key
  for i, part in parts {
    var other = copy parts
    other[i] = part ^ 1
    expect name_key(typed_as(other, second)) != key
  }
}

const blanks: List<Text> = unseen + [
  " ", "\t", "\u{a0}", "\u{3000}", "\u{2028}", "\u{1}", "\u{7f}", "\u{9f}", "\u{ad}", "\u{34f}",
  "\u{115f}", "\u{1160}", "\u{180e}", "\u{2800}", "\u{3164}", "\u{fe0f}", "\u{ffa0}", "\u{fff9}",
  "\u{fffc}", "\u{13441}", "\u{16fe4}", "\u{1d159}", "\u{e0041}",
]

test "no blank makes another name by standing around its words" {
  for blank in blanks {
    expect name_key("{blank}Vera{blank} Lee{blank}") == name_key("Vera Lee")
  }
}

test "a control character or a blank symbol parts two words, as a space does" {
  for blank in ["\u{1}", "\u{7f}", "\u{9f}", "\u{2800}", "\u{fffc}", "\u{13441}", "\u{1d159}"] {
    expect name_key("Vera{blank}Lee") == name_key("Vera Lee")
  }
}

test "a filler is ignored, and doesn't part two words" {
  for filler in ["\u{115f}", "\u{1160}", "\u{3164}", "\u{ffa0}"] {
    expect name_key("Vera{filler}Lee") == name_key("VeraLee")
    expect name_key("Vera{filler}Lee") != name_key("Vera Lee")
  }
}

test "a name is visible just when it has something besides blanks" (
  before: List<u8>,
  after: List<u8>,
) {
  (start, end) = (
    before.map(i => blanks[i % blanks.size]).join(""),
    after.map(i => blanks[i % blanks.size]).join(""),
  )
  expect not is_visible(start + end)
  for seen in ["V", "7", "-", "李", "ㄱ", "ع", "⠁", "🌻"] {
    expect is_visible("{start}{seen}{end}")
  }
}

// ## Giving names

// Every way to give something a name.
type Way = add | paste | update | start | replan | invite | own_account

fn give_name(cast: Cast, way: Way, name: Str) {
  Cast { chair, ann, roof, .. } = cast
  match way {
    :add => _ = add_name(ann, roof, name, 500)
    :paste => _ = ann.send(Server.pasting.add_all(roof, "{name} $500"))
    :update => rename(ann, add_name(ann, roof, "Not yet {name}", 500), name)
    :start => _ = chair.send(Server.campaigns.start(name, 5_000, none))
    :replan => {
      seen = chair.send(Server.campaigns.plan(roof))
      _ = chair.send(Server.campaigns.replan(roof, Edit.of(seen, Plan { ..seen, name })))
    }
    :invite => chair.send(Server.people.invite(name, "cy@example.com", :member))
    :own_account => _ = ann.send(Server.account.rename(Edit.of("Ann", name)))
  }
}

const enter_a_name = "Enter a name of up to 100 characters."

test "a name that can't be seen is refused as an empty one is, however it's given" with scenarios {
  play(() => {
    (cast, way) = (Cast(), Way.all[each(0..Way.all.size)])
    refusal = if way is :paste {
      "Line 1 needs a name of up to 100 characters."
    } else {
      enter_a_name
    }

    expect give_name(cast, way, "\u{3164}") fails e and e.message == refusal
    give_name(cast, way, "Vera\u{3164}")
  })
}

test "each form says why it refuses a name that can't be seen" with scenarios, test_tabs {
  set_time_limit(5m)
  play(() => {
    Cast { chair, roof, .. } = Cast()
    vera = add_name(chair, roof, "Vera", 500)
    forms: List<(Text, Text?, Text, Text)> = [
      ("/", "Start a campaign", "Campaign name", "Start"),
      ("/campaigns/{roof}/plan", none, "Campaign name", "Save the plan"),
      ("/campaigns/{roof}", "Add a prospect at $5,000", "Name", "Add"),
      ("/campaigns/{roof}/prospects/{vera}", "Edit", "Name", "Save"),
      ("/people", none, "Their name", "Invite"),
      ("/account", none, "What the board calls you", "Change name"),
    ]

    for (address, opener, field, submit) in forms {
      tab = chair.open_tab(address)
      if opener is some(button) { tab.click(button) }
      if submit == "Start" { tab.type("Goal", "5000") }
      if submit == "Invite" { tab.type("Their email", "cy@example.com") }
      tab.type(field, "\u{3164}")
      tab.click(submit)

      // The account's form edits a bare name, so its refusal goes at the form's end, with a label.
      label = if address == "/account" { "Name: " } else { "" }
      expect tab.is_visible("{label}{enter_a_name}")
      tab.close()
    }
  })
}

// ## Prospects' names

test "nobody is on one campaign's list twice, though they may be on another's" with scenarios {
  play(() => {
    Cast { chair, ann, bo, roof } = Cast()
    vera = add_name(ann, roof, "Vera Lind", 10_000)
    refusal = "Ann has already added Vera Lind."
    expect add_name(bo, roof, " vera  LIND", 5_000) fails e and e.message == refusal
    expect rename(bo, add_name(bo, roof, "Walt", 5_000), "vera lind") fails e
      and e.message == refusal
    rename(ann, vera, "VERA LIND")
    _ = add_name(bo, start_roof(chair), "Vera Lind", 5_000)
    expect bo.send(Server.prospects.list(roof)).map(it => it.ask.name) == ["VERA LIND", "Walt"]
  })
}

test "another kind of space doesn't make another name" with scenarios {
  play(() => {
    Cast { ann, bo, roof, .. } = Cast()
    _ = add_name(ann, roof, "Yamada Taro", 10_000)

    // A Japanese keyboard types the first of these, and the others come from typeset text.
    for space in ["\u{3000}", "\u{a0}", "\u{2003}", "\u{2009}", " \u{202f}"] {
      expect add_name(bo, roof, "Yamada{space}Taro", 5_000) fails e
        and e.message == "Ann has already added Yamada Taro."
    }
  })
}

test "a name that looks the same is the same, however it was typed or copied" with scenarios {
  play(() => {
    Cast { ann, bo, roof, .. } = Cast()
    _ = add_name(ann, roof, "Sofia O'Brien-Lee", 10_000)
    for name in [
      "Sofia O\u{2019}Brien-Lee",           // from an iPhone's keyboard
      "\u{202a}Sofia O'Brien-Lee\u{202c}",  // from an address book
      "Sofia\u{200b} O'Brien\u{2011}Lee",   // from a web page
      "So\u{fb01}a O'Brien-Lee",            // from a PDF
    ] {
      expect add_name(bo, roof, name, 5_000) fails e
        and e.message == "Ann has already added Sofia O'Brien-Lee."
    }
  })
}

test "Vera with a filler after her name is still Vera" with scenarios {
  play(() => {
    cast = Cast()
    give_name(cast, :add, "Vera")
    expect give_name(cast, :add, "Vera\u{3164}") fails e
      and e.message == "Ann has already added Vera."
  })
}

test "a braille blank is a space, in a prospect's name and in a person's" with scenarios {
  play(() => {
    (cast, name) = (Cast(), each("Vera Lee\u{2800}", "Vera\u{2800}Lee"))
    give_name(cast, :add, "Vera Lee")
    for way in [Way.add, :update] {
      expect give_name(cast, way, name) fails e and e.message == "Ann has already added Vera Lee."
    }

    expect cast.bo.send(Server.pasting.add_all(cast.roof, "{name} $500")).skipped == [name]
    give_name(cast, :own_account, "Vera Lee")
    expect give_name(cast, :invite, name) fails e and e.message.starts_with("Someone else has")
  })
}

const spellings: List<(Text, List<Text>)> = [
  ("Robert \"Bob\" Lee", ["Robert 'Bob' Lee", "Robert „Bob“ Lee", "Robert «Bob» Lee"]),
  ("O'Brien", ["O´Brien", "O′Brien", "O‛Brien"]),
  ("Ann-Lee", ["Ann\u{2212}Lee", "Ann\u{fe58}Lee"]),
  ("Ayşe Işık", ["AYŞE IŞIK"]),
  ("İpek", ["ipek"]),
]

test "another quotation mark, dash or letter i doesn't make another prospect" with scenarios {
  play(() => {
    Cast { ann, bo, roof, .. } = Cast()
    walt = add_name(bo, roof, "Walt", 500)
    for (listed, others) in spellings {
      _ = add_name(ann, roof, listed, 500)
      refusal = "Ann has already added {listed}."
      for name in others {
        expect add_name(bo, roof, name, 500) fails e and e.message == refusal
        expect rename(bo, walt, name) fails e and e.message == refusal
        expect bo.send(Server.pasting.add_all(roof, "{name} $500")).skipped == [name]
      }
    }

    different: List<Text> = ["Robert Bob Lee", "OBrien", "Ann Lee", "Ayse Isik"]
    for name in different { _ = add_name(bo, roof, name, 500) }
    expect bo.send(Server.prospects.list(roof)).map(it => Text(it.ask.name))
      == ["Walt"] + spellings.map(it => it.0) + different
  })
}

test "the name that has the longest key is saved, and read back at a start" with scenarios {
  play(() => {
    Cast { ann, roof, .. } = Cast()
    name = "\u{fdfa}".repeat(100)  // This one ligature stands for 18 characters.
    _ = add_name(ann, roof, name, 500)
    scenarios.start([])
    expect add_name(ann, roof, name, 500) fails e and e.kind is :invalid
  })
}

// ## People's names

test "nobody can take another person's name" with scenarios {
  play(() => {
    ann = joined("Ann")
    expect ann.send(Server.account.rename(Edit.of("Ann", "chair "))) fails e
      and e.message.starts_with("Someone else has that name.")
    expect ann.send(Server.account.rename(Edit.of("Ann", "ANN"))) == "ANN"
  })
}

test "nobody is invited under a name that's in use" with scenarios {
  play(() => {
    (chair, _) = (as_chair(), joined("Ann Lee"))
    expect chair.send(Server.people.invite("ann lee", "other@example.com", :member)) fails e
      and e.message.starts_with("Someone else has that name.")
    expect chair.send(Server.people.list()).size == 2
  })
}

test "nobody can be called what the page calls having no asker" with scenarios {
  play(() => {
    ann = joined("Ann")
    for name in ["Nobody", "no asker"] {
      expect ann.send(Server.account.rename(Edit.of("Ann", name))) fails e and e.kind is :invalid
    }
  })
}

test "another apostrophe doesn't make another person" with scenarios {
  play(() => {
    cast = Cast()
    give_name(cast, :own_account, "O'Neil")
    expect give_name(cast, :invite, "O´Neil") fails e and e.message.starts_with("Someone else has")
  })
}

// ## Names that an earlier build let in

fn save_details(edit db: State, id: Text, details: Details) {
  before = copy db
  later = Moment.epoch() + 1s * db.events.size()  // so that its line of history has a new id
  var tx = saved_state.fake_tx("ann", later)
  change = Edit.of(db.prospects.get(id)?.details else never, details)
  _ = prospects.update(backend.fake_user("ann"), edit db, edit tx, id, change)
  expect broken_rule(before, db, edit tx) == ""
}

test "a pair that an earlier build let in can be worked on and renamed, but not added to" {
  pair: List<Text> = ["Vera Lind", "Vera\u{3000}Lind"]
  var db = state_listing(pair + ["Walt"])
  for name in pair { save_details(edit db, name, Details { name, hoped: 7 }) }
  third = Details { name: "vera lind", hoped: 7 }
  expect save_details(edit db, "Walt", third) fails calls.CallError(e) and e.kind is :invalid
  save_details(edit db, "Vera Lind", Details { name: "Vera Lind Jr", hoped: 7 })
}

test "either of a pair that differ by a braille blank or an apostrophe can be given an answer" {
  pairs: List<List<Text>> = [["Vera Lee", "Vera Lee\u{2800}"], ["O'Brien", "O´Brien"]]
  names = pairs[each(0, 1)]
  var db = state_listing(names, asker_id: "ann"), tx = saved_state.fake_tx("ann", Moment.epoch())
  (ann, before, id) = (backend.fake_user("ann"), copy db, names[each(0, 1)])
  asking.record(ann, edit db, edit tx, Seen.of(prospects.one(ann, db, id).ask), :pledged(500))
  expect broken_rule(before, db, edit tx) == ""
  expect prospects.list(ann, db, "roof").map(it => it.ask.stage.raised())
    == names.map(name => if name == id { 500 } else { 0 })
}

test "both O'Briens that an earlier build let in can be edited, and a third is refused" {
  names: List<Text> = ["O'Brien", "O´Brien"]
  var db = state_listing(names + ["Walt"])
  for name in names { save_details(edit db, name, Details { name, hoped: 7 }) }
  third = Details { name: "O′Brien", hoped: 7 }
  expect save_details(edit db, "Walt", third) fails calls.CallError(e)
    and e.message == "Ann has already added O'Brien."
}

test "a blank name that an earlier build let in stays until it's changed to a real one" {
  blank: Text = "\u{3164}"
  var db = state_listing([blank, "Vera"])
  save_details(edit db, blank, Details { name: blank, hoped: 7 })
  another_blank = Details { name: "\u{ffa0}", hoped: 7 }
  expect save_details(edit db, each(copy blank, "Vera"), another_blank) fails calls.CallError(e)
    and e.message.starts_with("Enter a name")
  save_details(edit db, blank, Details { name: "Walt", hoped: 7 })
}
