// Says when two names are one, which is when they have the same key. A blank name's key is empty.
//
// There are three rules. None of them counts capitals, extra spaces, the kind of space, invisible
// characters or how an accent was typed. They differ in these ways, for the reasons given at each:
//
//                             parcel number   customer     surcharge
//   ß and ss, or ı, İ and i   the same        different    the same
//   ’ and ', or – and -       different       different    the same
//   ² and 2, or wide letters  different       different    the same
//   a control character       dropped         dropped      kept
import unicode

// A parcel's number is a code, so P2 and P² may well be two parcels.
pub fn parcel_key(typed: Str) -> Text { single_spaced(caseless(scanned_text(typed))) }

// A manifest's headings need no rule of their own.
pub fn heading_key(typed: Str) -> Text { parcel_key(typed) }

// Weiß and Weiss are two people, and so are Ilık and İlik. Neither may be billed for the other.
pub fn customer_key(typed: Str) -> Text {
  single_spaced(caseless_keeping_letters(scanned_text(typed)))
}

// Surcharges that look the same have to be one, or a parcel would pay under each name. The key is
// also the name that's shown, and surcharges.stet refuses one with a control character.
pub fn surcharge_key(typed: Str) -> Text { single_spaced(in_plain_forms(visible_chars(typed))) }

// Spaces and invisible characters

// U+2800 is the blank of braille.
fn is_space(c: Char) -> Bool { c.is_space() or c == '\u{2800}' }

fn visible_form(c: Char) -> Char? {
  if unicode.is_default_ignorable(c) { none } else if is_space(c) { ' ' } else { c }
}

// What a reader sees of a name: nothing of an invisible character, and one blank for any space.
pub spec fn as_seen(typed: Str) -> [Char] {
  typed.chars.remaining()
    .filter(c => not unicode.is_default_ignorable(c))
    .map(c => if c.is_space() or c == '\u{2800}' { ' ' } else { c })
}

fn visible_chars(typed: Str) -> List<Char> {
  claim result == as_seen(typed)

  var visible = List<Char>()
  for c in typed.char_list() {
    if visible_form(c) is some(seen) { visible.push(seen) }
  }

  visible
}

// A scanner may send control characters along with what it reads, so a manifest's don't count.
fn scanned_form(c: Char) -> Char? {
  seen = try visible_form(c)
  if unicode.category(seen) is :control { none } else { seen }
}

fn scanned_text(typed: Str) -> Text {
  var scanned = ""
  for c in typed.chars {
    if scanned_form(c) is some(seen) { scanned.push_char(seen) }
  }

  scanned
}

// Says whether a manifest's cell has nothing in it that counts.
pub fn is_blank(typed: Str) -> Bool { typed.chars.all(c => scanned_form(c) is none | some(' ')) }

fn single_spaced(name: Str) -> Text { name.words().list().join(" ") }

// Capitals

// Turkish pairs I with ı and İ with i, where others pair I with i. To match a name with its
// capitals in either, this makes all four one. It makes ß one with ss too, since its usual capital
// is SS.
fn caseless(name: Str) -> Text {
  letters = unicode.nfd(unicode.name_key(name))
  unicode.nfc(letters.replace("ı", "i").replace("i\u{307}", "i"))
}

// Unicode's folding already keeps ı, İ and i apart, so only ß has to be kept from it.
fn caseless_keeping_letters(name: Str) -> Text {
  letters = unicode.nfd(name).replace("ẞ", "ß")
  unicode.nfc(letters.split_text("ß").map(piece => unicode.fold_full(piece)).join("ß"))
}

// Marks and forms, which are only evened out for a surcharge

// Evens out capitals, punctuation, and forms such as superscripts and wide letters.
fn in_plain_forms(chars: [Char]) -> Text {
  // The marks are replaced on both sides of NFKC, which breaks some of them up and makes others.
  letters = caseless(unicode.nfkc(with_keyboard_marks(chars)))
  with_keyboard_marks(letters.char_list())
}

fn with_keyboard_marks(chars: [Char]) -> Text { Text.from_chars(chars.map(c => keyboard_form(c))) }

// A spreadsheet curls quotes and lengthens hyphens as they're typed, and people use an accent key
// for an apostrophe. test/marks.py checks these against the names that Unicode gives them.
fn keyboard_form(c: Char) -> Char {
  match c {
    // Apostrophes, single quotes and primes
    '\u{2b9}' | '\u{2bb}'..='\u{2bd}' | '\u{55a}' | '\u{5f3}' | '\u{7f4}' | '\u{7f5}' => '\''
    '\u{2018}'..='\u{201b}' | '\u{2032}' | '\u{2035}' | '\u{2039}' | '\u{203a}' => '\''
    '\u{275b}' | '\u{275c}' | '\u{275f}' | '\u{a78b}' | '\u{a78c}' => '\''

    // Accents that stand alone
    '`' | '\u{b4}' | '\u{2ca}' | '\u{2cb}' | '\u{384}' => '\''
    '\u{1fbd}' | '\u{1fbf}' | '\u{1ffd}' | '\u{1ffe}' => '\''

    // Double quotes and primes
    '\u{ab}' | '\u{bb}' | '\u{2ba}' | '\u{2dd}' | '\u{2ee}' | '\u{5f4}' => '"'
    '\u{201c}'..='\u{201f}' | '\u{2033}' | '\u{2036}' | '\u{275d}' | '\u{275e}' | '\u{2760}' => '"'
    '\u{2e42}' | '\u{301d}'..='\u{301f}' | '\u{1f676}'..='\u{1f678}' => '"'

    // Minus signs, and the dashes that Unicode doesn't class as dashes
    '\u{2d7}' | '\u{2043}' | '\u{2053}' | '\u{2212}' | '\u{2796}' => '-'

    else => if unicode.category(c) is :dash_punctuation { '-' } else { c }
  }
}

// Remembers how each name was first written, so that other code can compare names with `==`.
pub type Spellings { key_of: fn(Str) -> Text, by_key: Map<Text, Text> }

pub fn Spellings.new(take key_of: fn(Str) -> Text) -> Spellings {
  Spellings { key_of, by_key: Map() }
}

// Returns the first spelling that this name had, or "" if it's blank.
pub fn Spellings.first(edit self, typed: Str) -> Text {
  name_key = @key_of(typed)
  if name_key.is_empty() { return "" }
  @by_key.get_or_insert(name_key, typed)
}
