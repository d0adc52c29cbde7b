test "comments, blank rows and a spreadsheet's padding are left out" {
  text = "\u{feff}# a 6\" pipe\r\n\r\na, b ,,d,,\r\n,,,\r\n\"# one, two\",,\r\n#1P,\"x,y\"\r\n"
  expect rows(text)
    == [Row { line: 3, cells: ["a", "b", "", "d"] }, Row { line: 6, cells: ["#1P", "x,y"] }]
}

test "broken CSV is refused with its line" {
  expect rows("a\n\"b") fails Mistake { line: some(2), .. }
}
