// Says when two cells of a manifest name one parcel, or one customer. It evens out less than a
// surcharge's name does, since P2 and P² may well be two parcels.
import unicode

// Two names are one if they have the same key. A blank name's key is empty.
pub fn key(typed: Str) -> Text { single_spaced(caseless(visible_text(typed))) }

// Weiß and Weiss are two customers, and so are Ilık and İlik. Unicode's folding already keeps ı, İ
// and i apart, so only ß has to be kept from it.
pub fn customer_key(typed: Str) -> Text {
  letters = unicode.nfd(visible_text(typed)).replace("ẞ", "ß")
  folded = letters.split_text("ß").map(piece => unicode.fold_full(piece)).join("ß")
  single_spaced(unicode.nfc(folded))
}

fn single_spaced(name: Str) -> Text { name.words().list().join(" ") }

fn visible_text(typed: Str) -> Text {
  var visible = ""
  for c in typed.chars {
    if is_space(c) { visible.push(' ') } else if not is_invisible(c) { visible.push_char(c) }
  }

  visible
}

pub fn is_blank(typed: Str) -> Bool { typed.chars.all(c => is_space(c) or is_invisible(c)) }

// U+2800 is the blank of braille.
fn is_space(c: Char) -> Bool { c.is_space() or c == '\u{2800}' }

// A scanner may send control characters along with a parcel's number.
fn is_invisible(c: Char) -> Bool {
  unicode.is_default_ignorable(c) or unicode.category(c) is :control
}

// Turkish pairs I with ı and İ with i, where others pair I with i. So all four have to be one.
pub fn caseless(name: Str) -> Text {
  letters = unicode.nfd(unicode.name_key(name))
  unicode.nfc(letters.replace("ı", "i").replace("i\u{307}", "i"))
}

// Remembers how each name was first written, so that other code can compare names with `==`.
pub type Spellings { key_of: fn(Str) -> Text, by_key: Map<Text, Text> }

pub fn Spellings.new(take key_of: fn(Str) -> Text) -> Spellings {
  Spellings { key_of, by_key: Map() }
}

// Returns the first spelling that this name had, or "" if it's blank.
pub fn Spellings.first(edit self, typed: Str) -> Text {
  name_key = @key_of(typed)
  if name_key.is_empty() { return "" }
  @by_key.get_or_insert(name_key, typed)
}
