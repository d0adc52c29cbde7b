// What all the input files share: rows of CSV, sections, numbers and tank names.
import ./comment
import ./figure { Figure }

// What's wrong with a file. `line` is none if it's something that the file lacks.
pub data Mistake { line: Int?, message: Text }

type Cells = List<Text> where it.size >= 1
pub data Row { line: Int, cells: Cells }

pub fn Row.mistake(self, message: Str) -> Mistake { Mistake { line: @line, message } }

pub fn number(cell: Str, line: Int) -> Figure {
  figure.read(cell) else fail Mistake {
    line,
    message: "expected a number below a million with at most six places, but found \"{cell}\"",
  }
}

pub fn Row.number(self, cell: Str) -> Figure { number(cell, @line) }

// An editor may show any of these as the end of a line, so a comment would hide the row after it.
fn check_one_line(content: Str, line: Int) {
  for char in content.chars {
    if char == '\r' {
      fail Mistake { line, message: "a CR isn't followed by an LF" }
    }

    if char is '\u{b}' | '\u{c}' | '\u{85}' | '\u{2028}' | '\u{2029}' {
      code = Int(char).hex(4).upper_ascii()
      message = "a line has to end with LF or CR LF, but this one ends with U+{code}"
      fail Mistake { line, message }
    }
  }
}

// Neither a byte-order mark nor a no-break space can be seen, so neither may change what's read.
fn as_it_looks(text: Str) -> Text { text.trim_prefix("\u{feff}").replace("\u{a0}", " ") }

// Trims each cell, and drops the empty ones that a spreadsheet pads a row with. Returns none for a
// blank row.
fn trimmed(written: [Text]) -> Cells? {
  last = try written.find_last_where(cell => not cell.is_blank())
  written[..=last].map(cell => Text(cell.trim()))
}

// Leaves out comments and blank rows.
pub fn rows(text: Str) -> List<Row> {
  var found = List<Row>(), filter = comment.Filter.new()
  for index, content in as_it_looks(text).lines() {
    line = index + 1
    check_one_line(content.trim(), line)
    cells = trimmed(filter.read_line(content, line)) else continue
    found.push(Row { line, cells })
  }

  filter.finish()
  found
}

// The rows below a heading such as [opening]. `heading` is there to report a mistake at.
pub data Section { title: Text, heading: Row, rows: List<Row> }

pub fn sections(text: Str) -> List<Section> {
  var found = List<Section>()
  for row in rows(text) {
    if row.cells[0].strip_prefix("[") is some(rest) {
      title = rest.strip_suffix("]") else fail row.mistake("a heading has to end with ]")
      if row.cells.size > 1 { fail row.mistake("a heading has to be alone in its row") }
      found.push(Section { title: title.trim(), heading: row, rows: [] })
    } else {
      edit section = found.last() else fail row.mistake("expected a heading in square brackets")
      section.rows.push(row)
    }
  }

  found
}

// These begin the other rows of a worksheet.
const reserved_names: List<Text> = ["tank", "trim", "list", "total", "delivered"]

// Refuses a name that couldn't begin a tank's row, or be printed.
pub fn Row.tank_name(self, name: Str) -> Text {
  is_ambiguous = reserved_names.has(name) or comment.is_marked(name) or name.starts_with("[")
  if name.is_empty() or is_ambiguous or name.chars.any(char => char.is_unsafe_to_print()) {
    fail @mistake("\"{name}\" can't be a tank's name")
  }

  name
}
