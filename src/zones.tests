test "each zone is recognized" {
  expect look_up("1000") == :local
  expect look_up("2000") == :mainland
  expect look_up("4417") == :remote
  expect look_up("8499") == :island
}

test "a postal code with no zone, or an unknown one, is refused" {
  expect look_up("0999") fails UnknownZone { answer: none }
  expect look_up("9900") fails UnknownZone { answer: some("FIELDPOST") }
}

test "a name that's nearly a zone's is refused" {
  Legacy.zone_for.answer_next(some(each("", "island", "ISLAND ", "ISLANDS")))
  expect look_up("8000") fails UnknownZone { .. }
}
