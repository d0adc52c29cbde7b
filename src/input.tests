import csv
import ./mistakes { refusal_from }

test "comments, blank rows and a spreadsheet's padding are left out" {
  text = "\u{feff}# a 6\" pipe\r\n\r\na, b ,,d,,\r\n,,,\r\n\"# one, two\",,\r\n#1P,\"x,y\"\r\n"
  expect rows(text)
    == [Row { line: 3, cells: ["a", "b", "", "d"] }, Row { line: 6, cells: ["#1P", "x,y"] }]
}

test "broken CSV is refused with its line" {
  expect rows("a\n\"b") fails Mistake { line: some(2), .. }
}

test "a comment can't hide a row behind a lone CR" {
  expect rows("a\n{each("# note", "#", "\"# note\"")}\rb") fails Mistake { line: some(2), .. }
}

// Unicode's mandatory line breaks, which are what an editor may show as the end of a line.
const shown_as_line_end: Str = "\n\u{b}\u{c}\r\u{85}\u{2028}\u{2029}"

test "what looks like a row of its own is read as one, or else refused" (note: Text) {
  start = each("# note", "#,note", "\"# note\",", "a,note")
  found = rows("{start}{note}{each(shown_as_line_end.char_list())}b,9") catch _ { return }
  expect found.last()?.cells == ["b", "9"]
}

test "a comment may hold any character that doesn't end a line" {
  for code in 0..0x3000 {
    char = Char.of(u32(code)) else panic("it's below the surrogates")
    if shown_as_line_end.char_list().has(char) { continue }
    expect rows("# one{char}two\nb") == [Row { line: 2, cells: ["b"] }]
  }
}

test "rows are grouped under their headings" {
  expect sections("[ a b ],,\n1\n2\n[c]").map(section => (section.title, section.rows.size))
    == [("a b", 2), ("c", 0)]
  expect sections(each("1\n[a]", "[a", "[a],1")) fails Mistake { line: some(1), .. }
}

test "a tank can't have a name that would read as something else" {
  row = Row { line: 1, cells: ["x"] }
  expect row.tank_name("#1 Port") == "#1 Port"
  expect row.tank_name(each("", "total", "# 1", "[1]", "1\u{1b}P")) fails Mistake { .. }
}

// What a cell's text is drawn from.
table Piece | written: Str {
  word      | "a"
  space     | " "
  comma     | ","
  quote     | "\""
  mark      | "# "
  line_end  | "\n"
  figures   | "\ndelivered,7\n"
}

fn text_of(pieces: [Piece]) -> Text { pieces.map(piece => piece.written).join("") }

test "a spreadsheet's comment is passed over whole, or refused where a later cell runs on" (
  first: List<Piece>,
  later: List<List<Piece>>,
) {
  cells: List<Text> = ["# {text_of(first)}"] + later.map(pieces => text_of(pieces))
  var saved = csv.Writer.for_programs(',', line_ending: :lf)
  saved.write_row(cells)
  text = "a,1\n{saved.take_text()}b,2\n".replace("\n", each("\n", "\r\n"))

  first_ends_on = 2 + cells[0].count("\n")
  if cells[1..].any(cell => cell.has('\n')) {
    expect refusal(text) == "{first_ends_on}: a quote isn't closed"
  } else {
    expect rows(text)
      == [Row { line: 1, cells: ["a", "1"] }, Row { line: first_ends_on + 1, cells: ["b", "2"] }]
  }
}

fn refusal(text: Str) -> Text { refusal_from(() => rows(text)) }

test refusal {
  "a\n\"# one\nb,2\n"            => "2: a quote isn't closed"
  "a\n\"# one\ntwo\"\""          => "2: a quote isn't closed"
  "\"# one\ntwo\",\"three\n# \"" => "2: a quote isn't closed"
  "# a 6\" pipe,\"b\" c,\"d"     => "1: a quote isn't closed"
  "\"#1P\nb\""                   => "1: a quote isn't closed"
  "\"#\nb\""                     => "1: a quote isn't closed"
  "a,\"# one\ntwo\""             => "1: a quote isn't closed"
  "\"# one\" two"                => "1: there's text after a cell's closing quote"
  "\"# one\ntwo\rthree\""        => "2: a CR isn't followed by an LF"
}

test "a comment that lacks its closing quote isn't closed by one that has text after it" {
  expect refusal("\"# one\nb,2\n{each("# a 6\" pipe", "\"c\",3", "\"# two\"")}")
    == "1: a quote isn't closed, since there's text after the one on line 3"
}

test "a comment that lacks its closing quote is closed by a later one that ends a cell" {
  expect rows("\"# one\nb,2\n# pipe 6\"{each("", ",wide")}\nc,3")
    == [Row { line: 4, cells: ["c", "3"] }]
}

test "a mark that only shows once its quotes are off makes a comment, if the row is valid CSV" {
  start = each("\"#\"", "\" # note\"")
  expect rows("{start},1\nb,2") == [Row { line: 2, cells: ["b", "2"] }]
  expect rows("{start},a 6\" pipe") fails Mistake { line: some(1), .. }
}

test "a quote that leaves no cell open is harmless in a comment" {
  start = each("# one", "#", "\"# one\"", "\"# \n\"")
  found = rows("{start},{each("a 6\" pipe", " \"a", "\"a,\" b", "\"\"")}\nb,2")
  expect found.map(row => row.cells.join(",")) == ["b,2"]
}

test "a no-break space is read just as a plain one is, wherever it is" (
  before: List<Piece>,
  after: List<Piece>,
) {
  start = each("", "#", "\"#", "[volume") + text_of(before)
  plain = "{start} {text_of(after)}"
  pasted = "{start}\u{a0}{text_of(after)}"
  expect refusal(pasted) == refusal(plain)
  if refusal(plain) == "accepted" { expect rows(pasted) == rows(plain) }
}
