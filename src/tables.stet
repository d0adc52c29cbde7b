// The barge's own tables, and the file that they're read from.
import ./figure { Figure }
import ./grid { Axis, Grid }
import ./input { Mistake, Row, Section }

// Each of these has a row for each depth. `volume` has one column, headed 0. `trim` and `list`
// have a column for each tilt, and hold what to add to the depth.
pub data TankTables { volume: Grid, trim: Grid?, list: Grid? }

// `vcf` has a row for each temperature, and a column for each density.
pub data Tables { tanks: Map<Text, TankTables>, vcf: Grid }

pub table Kind | row_name: Str | column_name: Str {
  volume       | "depth"       | "trim"
  trim         | "depth"       | "trim"
  list         | "depth"       | "list"
  vcf          | "temperature" | "density"
}

pub fn parse(text: Str) -> Tables {
  var grids = Map<(Kind, Text), Grid>()
  for section in input.sections(text) {
    (kind, tank) = parse_title(section)
    if grids.has((kind, tank)) {
      fail section.heading.mistake("[{section.title}] is given twice")
    }

    grids[(kind, tank)] = parse_grid(section, kind)
  }

  var tanks = Map<Text, TankTables>()
  for (kind, tank), _ in grids {
    if kind is :vcf or tanks.has(tank) { continue }
    tanks[tank] = TankTables {
      volume: grids.get((:volume, tank)) else fail missing("volume {tank}"),
      trim: grids.get((:trim, tank)),
      list: grids.get((:list, tank)),
    }
  }

  Tables { tanks, vcf: grids.get((:vcf, "")) else fail missing("vcf") }
}

fn missing(title: Str) -> Mistake {
  Mistake { line: none, message: "there's no [{title}] table" }
}

// The tank's name is empty for the one table that all the tanks share.
fn parse_title(section: Section) -> (Kind, Text) {
  (word, rest) = section.title.cut(' ')
  match (Kind.from_name(word), rest) {
    (some(:vcf), none) => (:vcf, "")
    (some(kind), some(tank)) if kind != :vcf => (kind, section.heading.tank_name(tank.trim()))
    else =>
      fail section.heading.mistake("expected [volume TANK], [trim TANK], [list TANK] or [vcf]")
  }
}

fn parse_grid(section: Section, kind: Kind) -> Grid {
  if section.rows.size < 2 {
    fail section.heading.mistake("[{section.title}] has no entries")
  }

  columns = parse_columns(section.rows[0], kind)

  var headings = List<Figure>(), entries = List<List<Figure>>()
  for row in section.rows[1..] {
    if row.cells.size != columns.size + 1 {
      fail row.mistake("expected {columns.size + 1} cells, but found {row.cells.size}")
    }

    heading = row.number(row.cells[0])
    if headings.last() is some(previous) and heading <= previous {
      fail row.mistake("each {kind.row_name} has to be above the one before it")
    }

    figures = row.cells[1..].map(cell => row.number(cell))
    if kind is :volume { check_volumes(row, figures, entries.last()) }
    if kind is :vcf and figures.any(factor => factor <= 0) {
      fail row.mistake("a volume correction factor has to be above 0")
    }

    headings.push(heading)
    entries.push(figures)
  }

  Grid { rows: headings, columns, entries }
}

fn parse_columns(header: Row, kind: Kind) -> Axis {
  if kind is :volume {
    if header.cells != ["depth", "volume"] { fail header.mistake("expected depth,volume") }
    return [0]
  }

  if header.cells[0] != kind.row_name or header.cells.size < 2 {
    fail header.mistake(
      "expected the word {kind.row_name}, and then each column's {kind.column_name}"
    )
  }

  Axis.of(header.cells[1..].map(cell => header.number(cell)))
    else fail header.mistake("each {kind.column_name} has to be above the one before it")
}

// A volume that falls is a slip in copying the table, or a table of ullages.
fn check_volumes(row: Row, volumes: [Figure], shallower: read List<Figure>?) {
  for column, volume in volumes {
    if volume < 0 { fail row.mistake("a volume can't be negative") }
    if shallower is some(before) and volume < before[column] {
      fail row.mistake("a volume can't be less than the one at the depth before it")
    }
  }
}
