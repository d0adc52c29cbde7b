// What all the input files share: rows of CSV, comments, and numbers.
import csv
import ./figure { Figure }

// What's wrong with a file. `line` is none if it's something that the file lacks.
pub data Mistake { line: Int?, message: Text }

type Cells = List<Text> where it.size >= 1
pub data Row { line: Int, cells: Cells }

pub fn Row.mistake(self, message: Str) -> Mistake { Mistake { line: @line, message } }

pub fn number(cell: Str, line: Int) -> Figure {
  figure.read(cell) else fail Mistake {
    line,
    message: "expected a number below a million with at most six places, but found \"{cell}\"",
  }
}

pub fn Row.number(self, cell: Str) -> Figure { number(cell, @line) }

// A tank may be called "#1P", so a comment needs a space after its mark.
fn is_comment(text: Str) -> Bool { text == "#" or text.starts_with("# ") }

// An editor may show any of these as the end of a line, so a comment would hide the row after it.
fn check_one_line(content: Str, line: Int) {
  for char in content.chars {
    if char == '\r' {
      fail Mistake { line, message: "a CR isn't followed by an LF" }
    }

    if char is '\u{b}' | '\u{c}' | '\u{85}' | '\u{2028}' | '\u{2029}' {
      code = Int(char).hex(4).upper_ascii()
      message = "a line has to end with LF or CR LF, but this one ends with U+{code}"
      fail Mistake { line, message }
    }
  }
}

// Leaves out comments and blank rows, and the empty cells that a spreadsheet pads a row with.
pub fn rows(text: Str) -> List<Row> {
  var found = List<Row>()
  for index, content in text.trim_prefix("\u{feff}").lines() {
    line = index + 1
    check_one_line(content.trim(), line)

    // Each line is parsed alone, so that a comment needn't be valid CSV.
    if is_comment(content.trim()) { continue }
    parsed = csv.rows(content, ',') catch e { fail Mistake { line, message: "{e.kind.message()}" } }
    written = parsed.first() else continue
    last = written.find_last_where(cell => not cell.is_blank()) else continue
    cells: List<Text> = written[..=last].map(cell => Text(cell.trim()))
    if not is_comment(cells[0]) { found.push(Row { line, cells }) }
  }

  found
}

// The rows below a heading such as [opening]. `heading` is there to report a mistake at.
pub data Section { title: Text, heading: Row, rows: List<Row> }

pub fn sections(text: Str) -> List<Section> {
  var found = List<Section>()
  for row in rows(text) {
    if row.cells[0].strip_prefix("[") is some(rest) {
      title = rest.strip_suffix("]") else fail row.mistake("a heading has to end with ]")
      if row.cells.size > 1 { fail row.mistake("a heading has to be alone in its row") }
      found.push(Section { title: title.trim(), heading: row, rows: [] })
    } else {
      edit section = found.last() else fail row.mistake("expected a heading in square brackets")
      section.rows.push(row)
    }
  }

  found
}

// These begin the other rows of a worksheet.
const reserved_names: List<Text> = ["tank", "trim", "list", "total", "delivered"]

// Refuses a name that couldn't begin a tank's row, or be printed.
pub fn Row.tank_name(self, name: Str) -> Text {
  is_ambiguous = reserved_names.has(name) or is_comment(name) or name.starts_with("[")
  if name.is_empty() or is_ambiguous or name.chars.any(char => char.is_unsafe_to_print()) {
    fail @mistake("\"{name}\" can't be a tank's name")
  }

  name
}
