test "capitals, extra spaces and invisible characters don't make another name" {
  (typed, other) = each(
    ("Bolt and Co", " BOLT  and\tco "),
    ("Bolt and Co", "Bolt\u{a0}and \u{200b} Co\u{2800}"),
    ("P1", "\u{feff}p\u{ad}1\u{200e}"),
    ("P1", "\u{2}P1\u{1d}"),
    ("Größe", "GRÖSSE"),
    ("Işık İade", "IŞIK iade"),
    ("Caf\u{e9}", "CAFE\u{200d}\u{301}"),
  )
  expect key(typed) == key(other)
}

test "any other difference does" {
  typed = ["P2", "P 2", "P02", "P-2", "P\u{2013}2", "P\u{b2}", "\u{420}2", "Cafe", "Caf\u{e9}"]
  expect Set.of(typed.map(name => key(name))).size == typed.size
}

test "a name is blank exactly when its key is empty" {
  set_time_limit(120s)
  for code in 0..0x3100 {
    c = Char.of(u32(code)) else continue
    expect is_blank(" {c}") == key(" {c}").is_empty()
  }
}

test "a customer's key only differs from a parcel's for ß, ẞ, ı and İ" {
  set_time_limit(120s)
  var different = ""
  for code in 0..0x2_0000 {
    c = Char.of(u32(code)) else continue
    if customer_key(" A{c}  b") != key(" A{c}  b") { different.push_char(c) }
  }

  expect different == "ßİıẞ"
}

test "a space beside ß counts as any other does" {
  expect customer_key("Weiß  und\u{a0}Groß ") == customer_key("WEIẞ UND GROẞ")
  expect customer_key("Weiß er") != customer_key("Weißer")
}

test "a name keeps its first spelling, and a blank one has none" {
  var spellings = Spellings(key)
  typed = ["ACME  Ltd", "\u{200b}", "Bolt", "acme ltd", "", "bolt"]
  expect typed.map(name => spellings.first(name))
    == ["ACME  Ltd", "", "Bolt", "ACME  Ltd", "", "Bolt"]
}
