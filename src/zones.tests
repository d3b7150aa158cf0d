test "each zone is recognized" {
  expect look_up("1000") == :local
  expect look_up("2000") == :mainland
  expect look_up("4417") == :remote
  expect look_up("8499") == :island
}

test "a postal code with no zone, or an unknown one, is refused" {
  expect look_up("0999") fails UnknownZone { answer: none }
  expect look_up("9900") fails UnknownZone { answer: some("FIELDPOST") }
}

test "a name that's nearly a zone's is refused" {
  Legacy.zone_for.answer_next(some(each("", "island", "ISLAND ", "ISLANDS")))
  expect look_up("8000") fails UnknownZone { .. }
}

test "postal codes are grouped into districts" {
  found = districts()
  expect found.map(district => "{district.first}-{district.last}").join(" ")
    == "0000-0999 1000-1999 2000-4416 4417-4417 4418-6999 7000-7399 7400-7499 7500-7999 "
      + "8000-8499 8500-9899 9900-9999"
  expect found[3].zone == :known(:remote)
  expect found[10].zone == :unknown(UnknownZone { answer: "FIELDPOST" })
}
