test "capitals, extra spaces and invisible characters don't make another parcel number" {
  (typed, other) = each(
    ("Box 12 a", " BOX  12\tA "),
    ("Box 12 a", "Box\u{a0}12 \u{200b} a\u{2800}"),
    ("P1", "\u{feff}p\u{ad}1\u{200e}"),
    ("P1", "\u{2}P1\u{1d}"),
    ("öß1", "ÖSS1"),
    ("Işı1 İ2", "IŞI1 i2"),
    ("P\u{e9}1", "PE\u{200d}\u{301}1"),
  )
  expect parcel_key(typed) == parcel_key(other)
}

test "nor do they make another customer" {
  (typed, other) = each(
    ("Bolt and Co", " BOLT  and\tco "),
    ("Bolt and Co", "Bolt\u{a0}and \u{200b} Co\u{2800}"),
    ("Caf\u{e9}", "CAFE\u{200d}\u{301}"),
  )
  expect customer_key(typed) == customer_key(other)
}

test "any other difference makes another parcel number" {
  typed = ["P2", "P 2", "P02", "P-2", "P\u{2013}2", "P\u{b2}", "\u{420}2", "Pe2", "P\u{e9}2"]
  expect Set.of(typed.map(name => parcel_key(name))).size == typed.size
}

// Says whether the two are one parcel number, one customer and one surcharge.
fn are_one(first: Str, second: Str) -> (Bool, Bool, Bool) {
  (
    parcel_key(first) == parcel_key(second),
    customer_key(first) == customer_key(second),
    surcharge_key(first) == surcharge_key(second),
  )
}

test are_one {
  "a b", " A\u{2800}\u{200b} B" => (true, true, true)
  "\u{e9}", "e\u{301}"          => (true, true, true)
  "ß", "ss"                     => (true, false, true)
  "ı", "İ"                      => (true, false, true)
  "a'b", "a\u{2019}b"           => (false, false, true)
  "a-b", "a\u{2013}b"           => (false, false, true)
  "a2", "a\u{b2}"               => (false, false, true)
  "a", "\u{ff41}"               => (false, false, true)
  "a", "a\u{2}"                 => (true, true, false)
}

test "a name is blank exactly when its key is empty" {
  set_time_limit(120s)
  for code in 0..0x3100 {
    c = Char.of(u32(code)) else continue
    expect is_blank(" {c}") == parcel_key(" {c}").is_empty()
  }
}

test "a customer's key only differs from a parcel's for ß, ẞ, ı and İ" {
  set_time_limit(120s)
  var different = ""
  for code in 0..0x2_0000 {
    c = Char.of(u32(code)) else continue
    if customer_key(" A{c}  b") != parcel_key(" A{c}  b") { different.push_char(c) }
  }

  expect different == "ßİıẞ"
}

test "a space beside ß counts as any other does" {
  expect customer_key("Weiß  und\u{a0}Groß ") == customer_key("WEIẞ UND GROẞ")
  expect customer_key("Weiß er") != customer_key("Weißer")
}

test "a name keeps its first spelling, and a blank one has none" {
  var spellings = Spellings(customer_key)
  typed = ["ACME  Ltd", "\u{200b}", "Bolt", "acme ltd", "", "bolt"]
  expect typed.map(name => spellings.first(name))
    == ["ACME  Ltd", "", "Bolt", "ACME  Ltd", "", "Bolt"]
}
