// The layout that the officer's readings and the customer's worksheet are both written in.
import ./input { Mistake, Row, Section }
import ./item { Gauging, Item, Label }

// One figure, as it was written on `line` of its file.
pub data Entry { label: Label, written: Text, line: Int }

pub fn Entry.mistake(self, message: Str) -> Mistake { Mistake { line: @line, message } }

// Only a depth can say that its tank is empty.
pub fn Entry.says_empty(self) -> Bool { @label.item == :reading(:depth) and @written == "empty" }

// Returns each figure that's filled in.
pub fn parse(text: Str) -> List<Entry> {
  claim if succeeds { result.all_distinct(entry => entry.label) }

  entries = input.sections(text).flat_map(section => parse_section(section))

  var seen = Set<Label>()
  for entry in entries {
    if seen.has(entry.label) { fail entry.mistake("{entry.label.text()} is given twice") }
    seen.add(entry.label)
  }

  entries
}

fn parse_section(section: Section) -> List<Entry> {
  if section.title == "delivery" { return section.rows.map(row => parse_delivered(row)) }
  gauging = Gauging.from_name(section.title)
    else fail section.heading.mistake("expected [opening], [closing] or [delivery]")

  var entries = List<Entry>(), columns = List<Item>()
  for row in section.rows {
    first = row.cells[0]
    if first == "tank" {
      columns = row.cells[1..].map(name => parse_column(row, name))
    } else if Item.named(first) is some(item) and item.scope() == :gauging {
      [_, written] = row.cells else fail row.mistake("expected {first} and one number")
      entries.push(Entry { label: Label { gauging, tank: none, item }, written, line: row.line })
    } else {
      entries.append(parse_tank(row, gauging, columns))
    }
  }

  entries
}

fn parse_delivered(row: Row) -> Entry {
  ["delivered", written] = row.cells else fail row.mistake("expected delivered and one number")
  Entry { label: Label.delivered(), written, line: row.line }
}

fn parse_column(header: Row, name: Str) -> Item {
  if Item.named(name) is some(item) and item.scope() == :tank { return item }
  fail header.mistake("\"{name}\" isn't one of a tank's figures")
}

fn parse_tank(row: Row, gauging: Gauging, columns: [Item]) -> List<Entry> {
  if columns.is_empty() {
    fail row.mistake(
      "expected trim, list, total, or a header such as tank,depth,temperature,density"
    )
  }

  tank = row.tank_name(row.cells[0])
  cells = row.cells[1..]
  if cells.is_empty() { fail row.mistake("tank {tank} has no figures") }
  if cells.size > columns.size { fail row.mistake("the row has more cells than its header") }

  var entries = List<Entry>()
  for column, written in cells {
    if written.is_empty() { continue }
    label = Label { gauging, tank, item: columns[column] }
    entries.push(Entry { label, written, line: row.line })
  }

  entries
}
