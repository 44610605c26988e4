import random

expect name_key("  The  OKAFOR\u{a0}Trust ") == name_key("the okafor trust")
expect name_key("Jo Anne") != name_key("Joan Ne")

// These come from Unicode's own tables, so they don't share a gap in the code's lists.
fn chars_with(property: Str) -> List<Text> {
  (unicode.property_ranges(property) else never).chunks(2)
    .list()
    .flat_map(range => List.filled_by(range[1] - range[0] + 1, i => "{Char(range[0] + i)}"))
}

// Unicode names these as apostrophes, quotation marks, hyphens or minus signs, but gives them
// neither property.
const other_quotes = "\u{2bc}\u{2ee}\u{55a}\u{7f4}\u{7f5}\u{275b}\u{275c}\u{275d}\u{275e}"
  + "\u{275f}\u{2760}\u{276e}\u{276f}\u{1f676}\u{1f677}\u{1f678}"

const other_dashes = "\u{2d7}\u{2043}\u{2052}\u{2796}"

fn each_char(text: Str) -> List<Text> { text.char_list().map(char => "{char}") }

const quotes: List<Text> =
  chars_with("Quotation_Mark") + each_char("{other_quotes}\u{60}\u{b4}\u{2bb}\u{2032}")

const dashes: List<Text> = chars_with("Dash") + each_char(other_dashes)
const letters_i: List<Text> = ["i", "I", "ı", "İ", "I\u{307}"]

test "all quotation marks are one mark, as are all dashes, and each i is one letter" {
  for ways in [quotes, dashes, letters_i] {
    for way in ways {
      expect name_key("O{way}Lee") == name_key("O{ways[0]}Lee")
      for without in ["OLee", "O Lee"] { expect name_key("O{way}Lee") != name_key(without) }
    }
  }
}

test "an i keeps any other accent, and other letters keep a dot" {
  for way in letters_i {
    for accent in ["\u{301}", "\u{308}", "\u{323}", "\u{328}"] {
      expect name_key(way + accent) == name_key("i{accent}")
      expect name_key(way + accent) != name_key("i")
    }
  }

  expect name_key("Iża") != name_key("Iza")
}

test "no character makes another name by its case or its form" {
  for char in chars_with("Cased") + chars_with("Changes_When_NFKC_Casefolded") + quotes + dashes {
    var forms: List<Text> = [unicode.lower(char), unicode.upper(char), unicode.nfd(char)]

    // The plain form of an acute accent is a space that has one, which is no quotation mark.
    if unicode.nfd(char) != "´" { forms.push(unicode.nfkc(char)) }
    for form in forms { expect name_key("x{form}y") == name_key("x{char}y") }
  }
}

// Each list has the ways to type what a reader takes for one thing, and no two lists read alike.
const look_alikes: List<List<Text>> = [
  ["o", "O", "\u{ff4f}"],
  ["e", "E"],
  ["é", "É", "e\u{301}", "e\u{200d}\u{301}"],
  ["fi", "FI", "\u{fb01}", "Fİ"],
  letters_i,
  ["í", "Í", "ı\u{301}"],
  quotes,
  dashes,
  ["x y", "x  y", "x\u{a0}y", "x\u{3000}y", "x \u{200b} y", "x\u{2800}y", "x\u{1}y"],
  ["xy", "x\u{ad}y"],
]

const unseen: List<Text> = ["", "\u{200b}", "\u{200e}", "\u{202c}", "\u{2060}", "\u{feff}"]

fn typed_as(parts: [u8], seed: u32) -> Text {
  var name = "", keyboard = random.new(seed)
  for part in parts {
    ways = look_alikes[part % look_alikes.size]
    name.add(unseen[keyboard.below(unseen.size)] + ways[keyboard.below(ways.size)])
  }

  name
}

// A name has at most 100 characters.
type Parts = List<u8> where it.size <= 100

test "two names have one key just when they read alike" (parts: Parts, first: u32, second: u32) {
  key = name_key(typed_as(parts, first))
  expect name_key(typed_as(parts, second)) == key
  for i, part in parts {
    var other = copy parts
    other[i] = part ^ 1
    expect name_key(typed_as(other, second)) != key
  }
}

const blanks: List<Text> = unseen + [
  " ", "\t", "\u{a0}", "\u{3000}", "\u{2028}", "\u{1}", "\u{7f}", "\u{9f}", "\u{ad}", "\u{34f}",
  "\u{115f}", "\u{1160}", "\u{180e}", "\u{2800}", "\u{3164}", "\u{fe0f}", "\u{ffa0}", "\u{fff9}",
  "\u{fffc}", "\u{13441}", "\u{16fe4}", "\u{1d159}", "\u{e0041}",
]

test "no blank makes another name by standing around its words" {
  for blank in blanks {
    expect name_key("{blank}Vera{blank} Lee{blank}") == name_key("Vera Lee")
  }
}

test "a control character or a blank symbol parts two words, as a space does" {
  for blank in ["\u{1}", "\u{7f}", "\u{9f}", "\u{2800}", "\u{fffc}", "\u{13441}", "\u{1d159}"] {
    expect name_key("Vera{blank}Lee") == name_key("Vera Lee")
  }
}

test "a filler is ignored, and doesn't part two words" {
  for filler in ["\u{115f}", "\u{1160}", "\u{3164}", "\u{ffa0}"] {
    expect name_key("Vera{filler}Lee") == name_key("VeraLee")
    expect name_key("Vera{filler}Lee") != name_key("Vera Lee")
  }
}

test "a name is visible just when it has something besides blanks" (
  before: List<u8>,
  after: List<u8>,
) {
  (start, end) = (
    before.map(i => blanks[i % blanks.size]).join(""),
    after.map(i => blanks[i % blanks.size]).join(""),
  )
  expect not is_visible(start + end)
  for seen in ["V", "7", "-", "李", "ㄱ", "ع", "⠁", "🌻"] {
    expect is_visible("{start}{seen}{end}")
  }
}
