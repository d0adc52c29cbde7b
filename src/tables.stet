// The barge's own tables, and the file that they're read from.
import ./figure { Figure }
import ./grid { Axis, Grid }
import ./input { Mistake, Row, Section }

// Each table has a row for each depth. A trim or list table has a column for each tilt, and holds
// what to add to the depth. `volume` has one column, headed 0, unless it has one for each trim.
pub data TankTables { volume: Grid, trim: TrimTable, list: Grid? }
pub type TrimTable = corrects_depth(Grid) | in_volume_table | missing

// `tanks` is in the order that the file first names them. `vcf` has a row for each temperature, and
// a column for each density.
pub type Tables { pub readonly tanks: Map<Text, TankTables>, pub readonly vcf: Grid }
  claim are_plausible_factors(@vcf.entries)

// Warmer oil never shrinks, so no factor is greater than the one above it.
spec fn are_plausible_factors(entries: [List<Figure>]) -> Bool {
  every i, factors in entries {
    every j, factor in factors {
      0.5 <= factor <= 1.5 and if i > 0 { j < entries[i - 1].size and factor <= entries[i - 1][j] }
    }
  }
}

pub table Kind | row_name: Str | column_name: Str {
  volume       | "depth"       | "trim"
  trim         | "depth"       | "trim"
  list         | "depth"       | "list"
  vcf          | "temperature" | "density"
}

pub fn parse(text: Str) -> Tables {
  var grids = Map<(Kind, Text), Grid>(), tanks_by_trim = Set<Text>()
  for section in input.sections(text) {
    invariant if grids.get((:vcf, "")) is some(vcf) { are_plausible_factors(vcf.entries) }

    (kind, tank) = parse_title(section)
    if grids.has((kind, tank)) {
      fail section.heading.mistake("[{section.title}] is given twice")
    }

    grids[(kind, tank)] = parse_grid(section, kind)
    if kind is :volume and not is_plain_volume(section.rows[0]) { tanks_by_trim.add(tank) }
  }

  var tanks = Map<Text, TankTables>()
  for (kind, tank), _ in grids {
    if kind is :vcf or tanks.has(tank) { continue }
    tanks[tank] = TankTables {
      volume: grids.get((:volume, tank)) else fail missing("volume {tank}"),
      trim: trim_table(tank, grids.get((:trim, tank)), tanks_by_trim.has(tank)),
      list: grids.get((:list, tank)),
    }
  }

  Tables { tanks, vcf: grids.get((:vcf, "")) else fail missing("vcf") }
}

fn trim_table(tank: Str, corrections: Grid?, is_volume_by_trim: Bool) -> TrimTable {
  grid = corrections else return if is_volume_by_trim { :in_volume_table } else { :missing }
  if is_volume_by_trim {
    message = "[volume {tank}] has trim columns, so [trim {tank}] would correct for trim twice"
    fail Mistake { line: none, message }
  }

  :corrects_depth(grid)
}

fn missing(title: Str) -> Mistake {
  Mistake { line: none, message: "there's no [{title}] table" }
}

// The tank's name is empty for the one table that all the tanks share.
fn parse_title(section: Section) -> (Kind, Text) {
  (word, rest) = section.title.cut(' ')
  match (Kind.from_name(word), rest) {
    (some(:vcf), none) => (:vcf, "")
    (some(kind), some(tank)) if kind != :vcf => (kind, section.heading.tank_name(tank.trim()))
    else =>
      fail section.heading.mistake("expected [volume TANK], [trim TANK], [list TANK] or [vcf]")
  }
}

fn parse_grid(section: Section, kind: Kind) -> Grid {
  claim if succeeds and kind is :vcf { are_plausible_factors(result.entries) }

  if section.rows.size < 2 {
    fail section.heading.mistake("[{section.title}] has no entries")
  }

  columns = parse_columns(section.rows[0], kind)

  var headings = List<Figure>(), entries = List<List<Figure>>()
  for done, row in section.rows[1..] {
    invariant entries.size == done and every figures in entries { figures.size == columns.size }

    if row.cells.size != columns.size + 1 {
      fail row.mistake("expected {columns.size + 1} cells, but found {row.cells.size}")
    }

    heading = row.number(row.cells[0])
    if headings.last() is some(previous) and heading <= previous {
      fail row.mistake("each {kind.row_name} has to be above the one before it")
    }

    figures = row.cells[1..].map(cell => row.number(cell))
    if kind is :volume { check_volumes(row, figures, entries.last()) }
    headings.push(heading)
    entries.push(figures)
  }

  if kind is :vcf { check_factors(section.rows[1..], entries) }
  Grid { rows: headings, columns, entries }
}

fn is_plain_volume(header: Row) -> Bool { header.cells == ["depth", "volume"] }

fn parse_columns(header: Row, kind: Kind) -> Axis {
  if kind is :volume and is_plain_volume(header) { return [0] }
  if kind is :volume and header.cells[1..].all(cell => figure.read(cell) is none) {
    fail header.mistake("expected depth,volume or else the word depth and each column's trim")
  }

  if header.cells[0] != kind.row_name or header.cells.size < 2 {
    fail header.mistake(
      "expected the word {kind.row_name}, and then each column's {kind.column_name}"
    )
  }

  Axis.of(header.cells[1..].map(cell => header.number(cell)))
    else fail header.mistake("each {kind.column_name} has to be above the one before it")
}

// A volume that falls is a slip in copying the table, or a table of ullages.
fn check_volumes(row: Row, volumes: [Figure], shallower: read List<Figure>?) {
  proved require if shallower is some(before) { before.size == volumes.size }

  for column, volume in volumes {
    if volume < 0 { fail row.mistake("a volume can't be negative") }
    if shallower is some(before) and volume < before[column] {
      fail row.mistake("a volume can't be less than the one at the depth before it")
    }
  }
}

// A factor that's far from 1, or that rises, is a slip in copying the table. It's quoted as it's
// written in `rows`, so that it can be searched for.
fn check_factors(rows: [Row], entries: [List<Figure>]) {
  proved require rows.size == entries.size and every i, factors in entries {
    factors.size == entries[0].size and rows[i].cells.size == factors.size + 1
  }

  claim succeeds == are_plausible_factors(entries)

  for at, row in rows {
    for column, factor in entries[at] {
      cell = row.cells[column + 1]
      if factor < 0.5 or factor > 1.5 {
        fail row.mistake("a volume correction factor has to be from 0.5 to 1.5, but found {cell}")
      }

      if at > 0 and factor > entries[at - 1][column] {
        fail row.mistake(
          "a volume correction factor can't rise with the temperature, "
            + "but {cell} is greater than the {rows[at - 1].cells[column + 1]} above it"
        )
      }
    }
  }
}
