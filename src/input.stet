// What all the input files share: rows of CSV, comments, and numbers.
import csv
import ./figure { Figure }

// What's wrong with a file. `line` is none if it's something that the file lacks.
pub data Mistake { line: Int?, message: Text }

type Cells = List<Text> where it.size >= 1
pub data Row { line: Int, cells: Cells }

pub fn Row.mistake(self, message: Str) -> Mistake { Mistake { line: @line, message } }

pub fn number(cell: Str, line: Int) -> Figure {
  figure.read(cell) else fail Mistake {
    line,
    message: "expected a number below a million with at most six places, but found \"{cell}\"",
  }
}

pub fn Row.number(self, cell: Str) -> Figure { number(cell, @line) }

// A tank may be called "#1P", so a comment needs a space after its mark.
fn is_comment(text: Str) -> Bool { text == "#" or text.starts_with("# ") }

// An editor may show any of these as the end of a line, so a comment would hide the row after it.
fn check_one_line(content: Str, line: Int) {
  for char in content.chars {
    if char == '\r' {
      fail Mistake { line, message: "a CR isn't followed by an LF" }
    }

    if char is '\u{b}' | '\u{c}' | '\u{85}' | '\u{2028}' | '\u{2029}' {
      code = Int(char).hex(4).upper_ascii()
      message = "a line has to end with LF or CR LF, but this one ends with U+{code}"
      fail Mistake { line, message }
    }
  }
}

fn csv_mistake(kind: csv.ErrorKind, line: Int) -> Mistake {
  Mistake { line, message: "{kind.message()}" }
}

// `inside` starts within a quoted cell. Returns none if that's still open at its end.
fn after_closing_quote(inside: Str) -> Str? {
  var rest = inside
  loop {
    after = try rest.cut('"').1
    rest = after.strip_prefix("\"") else return after  // A doubled quote is part of the cell.
  }
}

// A comment needn't be valid CSV. But if one of these cells ran on, its next line would be read as
// a row.
fn check_cells_close(cells: Str, line: Int) {
  var rest = cells
  loop {
    if rest.strip_prefix("\"") is some(inside) {
      rest = after_closing_quote(inside) else fail csv_mistake(:unclosed_quote, line)
    }

    rest = rest.cut(',').1 else return
  }
}

// Takes one line's part of a comment's quoted first cell, and returns whether the cell ends there.
fn closes_comment(inside: Str, line: Int, opened_on: Int) -> Bool {
  rest = after_closing_quote(inside) else return false

  // The comment's own closing quote may be missing, and then this one would hide the rows between.
  if not rest.is_empty() and not rest.starts_with(",") {
    if line == opened_on { fail csv_mistake(:text_after_quote, line) }
    message = "a quote isn't closed, since there's text after the one on line {line}"
    fail Mistake { line: opened_on, message }
  }

  check_cells_close(rest, line)
  true
}

// Leaves out comments and blank rows, and the empty cells that a spreadsheet pads a row with.
pub fn rows(text: Str) -> List<Row> {
  var found = List<Row>()
  var open_comment: Int? = none  // the first line of a comment that's running on

  // Neither a byte-order mark nor a no-break space can be seen, so neither may change what's read.
  plain = text.trim_prefix("\u{feff}").replace("\u{a0}", " ")
  for index, content in plain.lines() {
    line = index + 1
    check_one_line(content.trim(), line)

    if open_comment is some(opened_on) {
      if closes_comment(content, line, opened_on) { open_comment = none }
      continue
    }

    if content.strip_prefix("\"# ") is some(inside) {
      if not closes_comment(inside, line, line) { open_comment = line }
      continue
    }

    if is_comment(content.cut(',').0.trim()) {
      check_cells_close(content, line)
      continue
    }

    parsed = csv.rows(content, ',') catch e { fail csv_mistake(e.kind, line) }
    written = parsed.first() else continue
    last = written.find_last_where(cell => not cell.is_blank()) else continue
    cells: List<Text> = written[..=last].map(cell => Text(cell.trim()))
    if not is_comment(cells[0]) { found.push(Row { line, cells }) }
  }

  if open_comment is some(opened_on) { fail csv_mistake(:unclosed_quote, opened_on) }
  found
}

// The rows below a heading such as [opening]. `heading` is there to report a mistake at.
pub data Section { title: Text, heading: Row, rows: List<Row> }

pub fn sections(text: Str) -> List<Section> {
  var found = List<Section>()
  for row in rows(text) {
    if row.cells[0].strip_prefix("[") is some(rest) {
      title = rest.strip_suffix("]") else fail row.mistake("a heading has to end with ]")
      if row.cells.size > 1 { fail row.mistake("a heading has to be alone in its row") }
      found.push(Section { title: title.trim(), heading: row, rows: [] })
    } else {
      edit section = found.last() else fail row.mistake("expected a heading in square brackets")
      section.rows.push(row)
    }
  }

  found
}

// These begin the other rows of a worksheet.
const reserved_names: List<Text> = ["tank", "trim", "list", "total", "delivered"]

// Refuses a name that couldn't begin a tank's row, or be printed.
pub fn Row.tank_name(self, name: Str) -> Text {
  is_ambiguous = reserved_names.has(name) or is_comment(name) or name.starts_with("[")
  if name.is_empty() or is_ambiguous or name.chars.any(char => char.is_unsafe_to_print()) {
    fail @mistake("\"{name}\" can't be a tank's name")
  }

  name
}
