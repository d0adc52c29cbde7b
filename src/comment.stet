// What a comment is: a row whose first cell is the mark alone, or starts with the mark and a space.
// If that cell is quoted, the row may run over several lines.
import csv
import ./input { Mistake }

const mark: Str = "#"

// A tank may be called "#1P", so a comment needs a space after its mark.
fn starts_with_mark(text: Str) -> Bool {
  text.strip_prefix(mark) is some(rest) and rest.starts_with(" ")
}

// Whether a row with this first cell, once it's trimmed, is a comment.
pub fn is_marked(cell: Str) -> Bool { cell == mark or starts_with_mark(cell) }

// Takes a file's lines in turn, and lets through the cells of those that aren't in a comment.
// `opened_on` is the first line of a comment that's running on.
pub type Filter { opened_on: Int? }

pub fn Filter.new() -> Filter { Filter { opened_on: none } }

// Returns the line's cells as they're written. A line of a comment has no cells.
pub fn Filter.read_line(edit self, content: Str, line: Int) -> List<Text> {
  if @opened_on is some(opened_on) {
    @skip_quoted(content, line, opened_on)
  } else if content.strip_prefix("\"") is some(inside) and starts_with_mark(inside) {
    @skip_quoted(inside, line, line)
  } else if is_marked(content.cut(',').0.trim()) {
    check_cells_close(content, line)
  } else {
    // In `"#"` and `" # note"`, the mark only shows once the cell's quotes are taken off. Unlike
    // the comments above, these have to be valid CSV, and can't run on.
    cells = csv_cells(content, line)
    if cells.first() is some(first) and not is_marked(first.trim()) { return cells }
  }

  []
}

// Refuses a file that ends inside a comment.
pub fn Filter.finish(self) {
  if @opened_on is some(opened_on) { fail csv_mistake(:unclosed_quote, opened_on) }
}

// Passes over one line's part of a comment's quoted first cell, and any cells that follow it.
fn Filter.skip_quoted(edit self, inside: Str, line: Int, opened_on: Int) {
  if after_closing_quote(inside) is some(rest) {
    check_ends_at_quote(rest, line, opened_on)
    check_cells_close(rest, line)
    @opened_on = none
  } else {
    @opened_on = opened_on
  }
}

// `rest` follows the quote that seems to close a comment. If it goes on with the cell, the
// comment's own closing quote may be missing, and then this one would hide the rows between.
fn check_ends_at_quote(rest: Str, line: Int, opened_on: Int) {
  if rest.is_empty() or rest.starts_with(",") { return }
  if line == opened_on { fail csv_mistake(:text_after_quote, line) }
  message = "a quote isn't closed, since there's text after the one on line {line}"
  fail Mistake { line: opened_on, message }
}

// A comment needn't be valid CSV. But if one of these cells ran on, its next line would be read as
// a row.
fn check_cells_close(cells: Str, line: Int) {
  var rest = cells
  loop {
    if rest.strip_prefix("\"") is some(inside) {
      rest = after_closing_quote(inside) else fail csv_mistake(:unclosed_quote, line)
    }

    rest = rest.cut(',').1 else return
  }
}

// `inside` starts within a quoted cell. Returns none if that's still open at its end.
fn after_closing_quote(inside: Str) -> Str? {
  var rest = inside
  loop {
    after = try rest.cut('"').1
    rest = after.strip_prefix("\"") else return after  // A doubled quote is part of the cell.
  }
}

fn csv_cells(content: Str, line: Int) -> List<Text> {
  var parsed = csv.rows(content, ',') catch e { fail csv_mistake(e.kind, line) }
  if parsed.is_empty() { [] } else { parsed.remove(0) }
}

fn csv_mistake(kind: csv.ErrorKind, line: Int) -> Mistake {
  Mistake { line, message: "{kind.message()}" }
}
