// A surcharge, under the name that names.stet evens out for it, and the names that are refused.
import unicode
import ./names { as_seen }

// A quote's last line has this in place of a surcharge's name.
pub const total_name = "total"

// Only this module can make one, so no rule has a name that wasn't tidied.
pub type Surcharge { pub readonly name: Text }

pub Surcharge is Shown {
  fn text(self) -> Text { @name }
}

pub fn Surcharge.new(typed: Str) -> Surcharge { Surcharge { name: names.surcharge_key(typed) } }

// No invisible character, and no kind of space, makes a second surcharge out of one.
pub proof fn names_seen_alike_are_one(first: Str, second: Str) {
  require as_seen(first) == as_seen(second)

  claim Surcharge(first) == Surcharge(second)
}

// Spells the name so that a list reads it back as this surcharge. The wide semicolon doesn't divide
// a list, and folds to the plain one. Folding also takes one dot off an i that has any to spare.
pub fn Surcharge.as_listed(self) -> Text {
  @name.replace(";", "\u{ff1b}").replace("i\u{307}", "i\u{307}\u{307}")
}

// Returns why the name could still pass for another, if it could.
pub fn Surcharge.problem(self) -> Text? {
  if @name.is_empty() { return "it needs a name" }
  if @name == total_name {
    return "\"{total_name}\" is kept for the last line of a quote"
  }

  // The quote would show every such character as U+FFFD, or as the same empty box.
  if @name.char_list().any(c => c == '\u{fffd}' or not unicode.is_printable(c)) {
    return "it has a character that can't be shown"
  }

  word = try @name.words().first_where(each_word => mixes_alphabets(each_word))
  "\"{word}\" mixes Latin, Greek or Cyrillic letters, which can look alike"
}

fn mixes_alphabets(word: Str) -> Bool {
  letters = word.char_list()
  alphabets: List<unicode.Script> = [:latin, :greek, :cyrillic]
  alphabets.count(alphabet => letters.any(c => unicode.script(c) == alphabet)) > 1
}
