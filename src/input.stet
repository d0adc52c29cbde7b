// What all the input files share: rows of CSV, comments, and numbers.
import csv
import ./figure { Figure }

// What's wrong with a file. `line` is none if it's something that the file lacks.
pub data Mistake { line: Int?, message: Text }

type Cells = List<Text> where it.size >= 1
pub data Row { line: Int, cells: Cells }

pub fn Row.mistake(self, message: Str) -> Mistake { Mistake { line: @line, message } }

pub fn Row.number(self, cell: Str) -> Figure {
  figure.read(cell) else fail @mistake(
    "expected a number below a million with at most six places, but found \"{cell}\""
  )
}

// A tank may be called "#1P", so a comment needs a space after its mark.
fn is_comment(text: Str) -> Bool { text == "#" or text.starts_with("# ") }

// Leaves out comments and blank rows, and the empty cells that a spreadsheet pads a row with.
pub fn rows(text: Str) -> List<Row> {
  var found = List<Row>()
  for index, content in text.trim_prefix("\u{feff}").lines() {
    // Each line is parsed alone, so that a comment needn't be valid CSV.
    if is_comment(content.trim()) { continue }
    line = index + 1
    parsed = csv.rows(content, ',') catch e { fail Mistake { line, message: "{e.kind.message()}" } }
    written = parsed.first() else continue
    last = written.find_last_where(cell => not cell.is_blank()) else continue
    cells: List<Text> = written[..=last].map(cell => Text(cell.trim()))
    if not is_comment(cells[0]) { found.push(Row { line, cells }) }
  }

  found
}
