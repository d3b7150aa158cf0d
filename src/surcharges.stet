// Says when two names are one surcharge. Names that look the same have to be, or a parcel would pay
// under each of them.
import unicode

// Only this module can make one, so no rule has a name that wasn't tidied.
pub type Surcharge { pub readonly name: Text }

pub Surcharge is Shown {
  fn text(self) -> Text { @name }
}

pub fn Surcharge.new(typed: Str) -> Surcharge { Surcharge { name: folded(visible_chars(typed)) } }

// What a reader sees of a name: nothing of an invisible character, and one blank for any space.
pub spec fn as_seen(typed: Str) -> [Char] {
  typed.chars.remaining()
    .filter(c => not unicode.is_default_ignorable(c))
    .map(c => if c.is_space() { ' ' } else { c })
}

// No invisible character, and no kind of space, makes a second surcharge out of one.
pub proof fn names_seen_alike_are_one(first: Str, second: Str) {
  require as_seen(first) == as_seen(second)

  claim Surcharge(first) == Surcharge(second)
}

fn visible_chars(typed: Str) -> List<Char> {
  claim result == as_seen(typed)

  var visible = List<Char>()
  for c in typed.char_list() {
    if unicode.is_default_ignorable(c) { continue }
    visible.push(if c.is_space() { ' ' } else { c })
  }

  visible
}

// Evens out capitals, extra spaces, and forms such as ligatures and wide letters.
fn folded(chars: [Char]) -> Text {
  key = unicode.name_key(unicode.nfkc(Text.from_chars(chars)))
  plain = Text.from_chars(key.char_list().map(c => keyboard_form(c)))
  plain.words().list().join(" ")
}

// A spreadsheet curls apostrophes and lengthens hyphens as they're typed. U+2212 is the minus sign,
// and U+2800 is the blank of braille.
fn keyboard_form(c: Char) -> Char {
  match c {
    '\u{2018}' | '\u{2019}' => '\''
    '\u{2212}' => '-'
    '\u{2800}' => ' '
    else => if unicode.category(c) is :dash_punctuation { '-' } else { c }
  }
}

// Returns why the name could still pass for another, if it could.
pub fn Surcharge.problem(self) -> Text? {
  if @name.is_empty() { return "it needs a name" }

  // The quote would show every such character as U+FFFD, or as the same empty box.
  if @name.char_list().any(c => c == '\u{fffd}' or not unicode.is_printable(c)) {
    return "it has a character that can't be shown"
  }

  word = try @name.words().first_where(each_word => mixes_alphabets(each_word))
  "\"{word}\" mixes Latin, Greek or Cyrillic letters, which can look alike"
}

fn mixes_alphabets(word: Str) -> Bool {
  letters = word.char_list()
  alphabets: List<unicode.Script> = [:latin, :greek, :cyrillic]
  alphabets.count(alphabet => letters.any(c => unicode.script(c) == alphabet)) > 1
}
