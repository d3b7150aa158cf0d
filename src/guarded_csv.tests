test "it takes a line break and four commas, all in one cell" {
  end = each("\n", "\r\n", "\r")
  expect check_cells("a,\",,{end},,\"") fails :in_cell(1)
  expect check_cells("a,\",,{end},\"") succeeds
  expect check_cells("\",,,,\",\"{end}\"") succeeds
}

test "the first such row is named, by its number in a spreadsheet" {
  expect check_cells("\u{feff}\"two\nlines\"\n\n,,\n\"\n,,,,\"\n\"\n,,,,\"") fails :in_cell(4)
}

test "a third mark that's never closed doesn't hide the first two" {
  expect check_cells("a,b,c,d,\"\n".repeat(3)) fails :in_cell(1)
}
