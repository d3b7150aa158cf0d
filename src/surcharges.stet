// Says when two names are one surcharge. Names that look the same have to be, or a parcel would pay
// under each of them.
import unicode
import ./names { caseless }

// A quote's last line has this in place of a surcharge's name.
pub const total_name = "total"

// Only this module can make one, so no rule has a name that wasn't tidied.
pub type Surcharge { pub readonly name: Text }

pub Surcharge is Shown {
  fn text(self) -> Text { @name }
}

pub fn Surcharge.new(typed: Str) -> Surcharge { Surcharge { name: folded(visible_chars(typed)) } }

// What a reader sees of a name: nothing of an invisible character, and one blank for any space.
pub spec fn as_seen(typed: Str) -> [Char] {
  typed.chars.remaining()
    .filter(c => not unicode.is_default_ignorable(c))
    .map(c => if c.is_space() { ' ' } else { c })
}

// No invisible character, and no kind of space, makes a second surcharge out of one.
pub proof fn names_seen_alike_are_one(first: Str, second: Str) {
  require as_seen(first) == as_seen(second)

  claim Surcharge(first) == Surcharge(second)
}

fn visible_chars(typed: Str) -> List<Char> {
  claim result == as_seen(typed)

  var visible = List<Char>()
  for c in typed.char_list() {
    if unicode.is_default_ignorable(c) { continue }
    visible.push(if c.is_space() { ' ' } else { c })
  }

  visible
}

// Evens out capitals, extra spaces, punctuation, and forms such as ligatures and wide letters.
fn folded(chars: [Char]) -> Text {
  // The marks are replaced on both sides of NFKC, which breaks some of them up and makes others.
  key = caseless(unicode.nfkc(with_keyboard_marks(chars)))
  with_keyboard_marks(key.char_list()).words().list().join(" ")
}

fn with_keyboard_marks(chars: [Char]) -> Text { Text.from_chars(chars.map(c => keyboard_form(c))) }

// A spreadsheet curls quotes and lengthens hyphens as they're typed, and people use an accent key
// for an apostrophe. test/marks.py checks these against the names that Unicode gives them.
fn keyboard_form(c: Char) -> Char {
  match c {
    // Apostrophes, single quotes and primes
    '\u{2b9}' | '\u{2bb}'..='\u{2bd}' | '\u{55a}' | '\u{5f3}' | '\u{7f4}' | '\u{7f5}' => '\''
    '\u{2018}'..='\u{201b}' | '\u{2032}' | '\u{2035}' | '\u{2039}' | '\u{203a}' => '\''
    '\u{275b}' | '\u{275c}' | '\u{275f}' | '\u{a78b}' | '\u{a78c}' => '\''

    // Accents that stand alone
    '`' | '\u{b4}' | '\u{2ca}' | '\u{2cb}' | '\u{384}' => '\''
    '\u{1fbd}' | '\u{1fbf}' | '\u{1ffd}' | '\u{1ffe}' => '\''

    // Double quotes and primes
    '\u{ab}' | '\u{bb}' | '\u{2ba}' | '\u{2dd}' | '\u{2ee}' | '\u{5f4}' => '"'
    '\u{201c}'..='\u{201f}' | '\u{2033}' | '\u{2036}' | '\u{275d}' | '\u{275e}' | '\u{2760}' => '"'
    '\u{2e42}' | '\u{301d}'..='\u{301f}' | '\u{1f676}'..='\u{1f678}' => '"'

    // Minus signs, and the dashes that Unicode doesn't class as dashes
    '\u{2d7}' | '\u{2043}' | '\u{2053}' | '\u{2212}' | '\u{2796}' => '-'

    '\u{2800}' => ' '  // This is the blank of braille.
    else => if unicode.category(c) is :dash_punctuation { '-' } else { c }
  }
}

// Spells the name so that a list reads it back as this surcharge. The wide semicolon doesn't divide
// a list, and folds to the plain one. Folding also takes one dot off an i that has any to spare.
pub fn Surcharge.as_listed(self) -> Text {
  @name.replace(";", "\u{ff1b}").replace("i\u{307}", "i\u{307}\u{307}")
}

// Returns why the name could still pass for another, if it could.
pub fn Surcharge.problem(self) -> Text? {
  if @name.is_empty() { return "it needs a name" }
  if @name == total_name {
    return "\"{total_name}\" is kept for the last line of a quote"
  }

  // The quote would show every such character as U+FFFD, or as the same empty box.
  if @name.char_list().any(c => c == '\u{fffd}' or not unicode.is_printable(c)) {
    return "it has a character that can't be shown"
  }

  word = try @name.words().first_where(each_word => mixes_alphabets(each_word))
  "\"{word}\" mixes Latin, Greek or Cyrillic letters, which can look alike"
}

fn mixes_alphabets(word: Str) -> Bool {
  letters = word.char_list()
  alphabets: List<unicode.Script> = [:latin, :greek, :cyrillic]
  alphabets.count(alphabet => letters.any(c => unicode.script(c) == alphabet)) > 1
}
