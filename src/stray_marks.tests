test "it takes a line break and four commas, all in one cell" {
  end = each("\n", "\r\n", "\r")
  expect first_row("a,\",,{end},,\"") == 1
  expect first_row("a,\",,{end},\"") is none
  expect first_row("\",,,,\",\"{end}\"") is none
}

test "the first such row is named, by its number in a spreadsheet" {
  expect first_row("\u{feff}\"two\nlines\"\n\n,,\n\"\n,,,,\"\n\"\n,,,,\"") == 4
}

test "a third mark that's never closed doesn't hide the first two" {
  expect first_row("a,b,c,d,\"\n".repeat(3)) == 1
}
