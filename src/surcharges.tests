test "names that look the same are one surcharge" {
  (typed, name) = each(
    (" FUEL  Levy ", "fuel levy"),
    ("fuel\u{a0}levy", "fuel levy"),
    ("fuel \u{200b} levy\u{a0}\u{feff}", "fuel levy"),
    ("fuel\r\nlevy", "fuel levy"),
    ("fuel\u{2800}levy", "fuel levy"),
    ("area\u{200b}", "area"),
    ("ar\u{ad}ea", "area"),
    ("\u{ff41}rea", "area"),
    ("o\u{fb00}shore", "offshore"),
    ("pe\u{200d}\u{301}age", "p\u{e9}age"),
    ("two\u{2011}person", "two-person"),
    ("two\u{2013}person", "two-person"),
    ("two\u{2212}person", "two-person"),
    ("driver\u{2019}s", "driver's"),
  )
  expect Surcharge(typed).name == name
}

fn is_one_in_any_case(letter: Char) -> Bool {
  // An accent may join one case of a letter and not the other.
  accented = unicode.nfd("{letter}\u{301}")
  pairs: List<(Text, Text)> = [
    ("{letter}", "{unicode.upper_char(letter)}"),
    ("{letter}", "{unicode.lower_char(letter)}"),
    ("{letter}", "{unicode.title_char(letter)}"),
    (accented, unicode.upper(accented)),
    (accented, unicode.lower(accented)),
  ]

  pairs.all(((typed, other)) => typed == other or Surcharge(typed) == Surcharge(other))
}

test "no letter makes a second surcharge in another case" {
  chars = List.filled_by(0x20000, code => u32(code)).filter_map(code => Char.of(code))
  expect chars.filter(c => not is_one_in_any_case(c)) == []
}

test "names that read differently stay apart" {
  names = ["fuel levy", "fuellevy", "fuel-levy", "fuel levy 2", "peage", "p\u{e9}age"]
  expect Set.of(names.map(name => Surcharge(name))).size == names.size
}

test "a name in any one alphabet is accepted" {
  expect Surcharge(each("Größe", "Топливо", "Καύσιμα", "燃料", "SMS услуга", "> 30 kg (5 €)"))
      .problem()
    is none
}

test "a name that could pass for another is refused" {
  expect Surcharge(each("", "\u{a0}", "\u{200b}")).problem() == "it needs a name"
  expect Surcharge("area{each("\u{0}", "\u{1b}", "\u{e000}", "\u{378}", "\u{fffd}")}").problem()
    == "it has a character that can't be shown"
  expect Surcharge(each("\u{430}rea", "t\u{3bf}ll", "\u{422}OLL")).problem() is some(problem)
    and problem.contains("mixes")
}

test "total is refused in any spelling, but may be part of a name" {
  expect Surcharge(each("total", " TOTAL ", "to\u{200b}tal", "\u{ff54}otal")).problem()
    == "\"total\" is kept for the last line of a quote"
  expect Surcharge(each("subtotal", "total weight", "surcharges")).problem() is none
}

// Folding comes after the invisible characters are dropped, so it mustn't bring any back.
test "whatever is typed, an accepted name is shown in full and reads back as itself" {
  set_time_limit(120s)
  for code in 0..0x20000 {
    c = Char.of(u32(code)) else continue
    surcharge = Surcharge("1{c}2")
    if surcharge.problem() is not none { continue }

    expect surcharge.name.char_list().all(shown => {
      not unicode.is_default_ignorable(shown)
        and not shown.is_unsafe_to_print()
        and (shown == ' ' or not shown.is_space())
    })

    expect Surcharge(surcharge.name) == surcharge
  }
}

test "a name as it's listed has no semicolon, and reads back as itself" {
  surcharge = Surcharge(each("a;b", "a\u{37e}b", "İ", "İ\u{307}", "ı\u{307}\u{307}\u{307}\u{301}"))
  expect not surcharge.as_listed().has(';') and Surcharge(surcharge.as_listed()) == surcharge
}
