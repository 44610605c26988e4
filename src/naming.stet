// Which names are the same, and which can't be seen, for prospects, campaigns and people alike.
import calls
import unicode
import ./state { Name }

// ## Names that are the same

// Names are the same if they read alike, whatever keyboard or document they came from.
pub fn name_key(name: Str) -> Text {
  // This comes first, since `nfkc` would make a lone acute accent into a space that has one.
  var plain = ""
  for char in name.chars {
    if unicode.is_default_ignorable(char) { continue }
    plain.push_char(if char is '\u{b4}' | '\u{1ffd}' { '\'' } else { char })
  }

  // Accents are taken apart from their letters, so İ becomes an i and a dot.
  var key = "", is_on_i = false
  for char in unicode.nfd(unicode.name_key(unicode.nfkc(plain))).chars {
    if unicode.mark_category(char) is none { is_on_i = char is 'i' | 'ı' }
    if not (is_on_i and char == '\u{307}') { key.push_char(as_typed(char)) }
  }

  unicode.words(key).join(" ")
}

// This and `is_quote` needn't list the wide, small and raised forms, which `nfkc` has made plain.
fn as_typed(char: Char) -> Char {
  match char {
    'ı' => 'i'
    '\u{2d7}' | '\u{2052}' | '\u{2212}' | '\u{2796}' => '-'  // minus signs
    '\u{2043}' | '\u{2053}' => '-'  // a hyphen and a dash that the next line misses
    _ if unicode.category(char) is :dash_punctuation => '-'
    _ if is_quote(char) => '\''
    else => if is_unseen(char) { ' ' } else { char }
  }
}

fn is_quote(char: Char) -> Bool {
  match char {
    '\'' | '"' | '«' | '»' | '‹' | '›' | '\u{2018}'..='\u{201f}' | '\u{2e42}' => true
    '`' | '\u{2bb}' | '\u{2032}' => true  // often typed for an apostrophe
    '\u{2bc}' | '\u{2ee}' | '\u{55a}' | '\u{7f4}' | '\u{7f5}' => true  // other apostrophes
    '\u{300c}'..='\u{300f}' | '\u{301d}'..='\u{301f}' => true  // Chinese and Japanese
    '\u{275b}'..='\u{2760}' | '\u{276e}' | '\u{276f}' => true  // ornaments
    '\u{1f676}'..='\u{1f678}' => true  // more ornaments
    else => false
  }
}

// ## Names that can't be seen

// Refuses a name as `Name` does an empty one, unless it's the one that's saved already.
pub fn check_visible(name: Name, was: Name? = none) {
  if was != name and not is_visible(name) {
    fail calls.invalid("Enter a name of up to 100 characters.", field: "name")
  }
}

// `Name` can't ask for this, since earlier builds saved names that don't pass.
pub fn is_visible(name: Str) -> Bool { not unicode.trim_where(name, is_unseen).is_empty() }

fn is_unseen(char: Char) -> Bool {
  match char {
    '\u{2800}' | '\u{16fe4}' | '\u{1d159}' => true  // the blanks of braille, Khitan and music
    '\u{fff9}'..='\u{fffc}' => true  // where a document had an annotation or a picture
    '\u{13430}'..='\u{13442}' => true  // the controls and blanks of hieroglyphs
    else =>
      char.is_space() or unicode.is_default_ignorable(char) or unicode.category(char) is :control
  }
}
