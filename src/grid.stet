// A table of figures, read by straight-line interpolation in both directions.
import ./figure { Figure, Unrounded }

// The headings of a table's rows, or of its columns.
pub type Axis = List<Figure>
  where it.size >= 1 and every j in 0..it.size {
    every i in 0..j { it[i] < it[j] }
  }

pub data Grid { rows: Axis, columns: Axis, entries: List<List<Figure>> }
  where entries.size == rows.size and every row in entries { row.size == columns.size }

// `entry` is the table's own figure, if the reading was exactly on one.
pub data Found { value: Unrounded, entry: Figure? }

pub type Direction = row | column
pub data Outside { direction: Direction, reading: Figure, lowest: Figure, highest: Figure }

pub spec fn covers(axis: [Figure], reading: Figure) -> Bool {
  axis.size >= 1 and axis[0] <= reading <= axis[axis.size - 1]
}

// Whether headings `low` and `high` are the reading itself, or its neighbors on each side.
pub spec fn brackets(axis: [Figure], reading: Figure, low: Int, high: Int) -> Bool {
  0 <= low <= high < axis.size
    and if low == high {
      axis[low] == reading
    } else {
      high == low + 1 and axis[low] < reading < axis[high]
    }
}

type Weight = Int where 0 <= it <= 2_000_000_000_000

// Where a reading falls on an axis, and how much the heading on each side counts.
type Position { low: Size, high: Size, low_weight: Weight, high_weight: Weight }
  where 1 <= low_weight + high_weight <= 2_000_000_000_000

fn locate(axis: Axis, reading: Figure, direction: Direction) -> Position {
  claim succeeds == covers(axis, reading)
  claim if succeeds { brackets(axis, reading, result.low, result.high) }

  lowest = axis[0]
  highest = axis[axis.size - 1]
  if not (lowest <= reading <= highest) { fail Outside { direction, reading, lowest, highest } }

  high = axis.partition_point(heading => heading < reading)
  if axis[high] == reading {
    return Position { low: high, high, low_weight: 1, high_weight: 0 }
  }

  low = high - 1
  Position {
    low,
    high,
    low_weight: axis[high].units - reading.units,
    high_weight: reading.units - axis[low].units,
  }
}

fn Position.width(self) -> i128 { i128(@low_weight) + @high_weight }

// An entry's units, or a weighted sum of two entries.
type Blended = i128 where -max_blended <= it <= max_blended
const max_blended: i128 = 4_000_000_000_000_000_000_000_000

// The weighted sum of the two values, which is `width()` times the interpolated one.
fn Position.blend(self, low: Blended, high: Blended) -> i128 {
  low * @low_weight + high * @high_weight
}

// How far apart two headings are, and how far the reading is past the first. On a heading, it's no
// way across a gap of 1.
spec fn gap(axis: [Figure], low: Int, high: Int) -> Int {
  if 0 <= low < high < axis.size { axis[high].units - axis[low].units } else { 1 }
}

// The textbook formula, a + (b - a) * offset / gap, times the gap.
spec fn along_line(a: Int, b: Int, offset: Int, gap: Int) -> Int { a * gap + (b - a) * offset }

// Whether `value` is the straight-line value among the entries in these rows and columns.
pub spec fn Grid.interpolates(
  self,
  row: Figure,
  column: Figure,
  top: Int,
  bottom: Int,
  left: Int,
  right: Int,
  value: Unrounded,
) -> Bool {
  if not brackets(@rows, row, top, bottom) or not brackets(@columns, column, left, right) {
    return false
  }

  height = gap(@rows, top, bottom)
  width = gap(@columns, left, right)
  down = row.units - @rows[top].units
  across = column.units - @columns[left].units
  upper = along_line(@entries[top][left].units, @entries[top][right].units, across, width)
  lower = along_line(@entries[bottom][left].units, @entries[bottom][right].units, across, width)
  value.denominator == height * width and value.numerator == along_line(upper, lower, down, height)
}

pub spec fn is_within(value: Unrounded, least: Figure, most: Figure) -> Bool {
  least.units * value.denominator <= value.numerator <= most.units * value.denominator
}

pub fn Grid.look_up(self, row: Figure, column: Figure) -> Found {
  // A reading outside the table is refused, and no other is.
  claim succeeds == (covers(@rows, row) and covers(@columns, column))

  // A reading exactly on an entry returns that entry unchanged.
  claim every i in 0..@rows.size {
    every j in 0..@columns.size {
      if @rows[i] == row and @columns[j] == column {
        succeeds
          and result.entry == @entries[i][j]
          and result.value.numerator == @entries[i][j].units
          and result.value.denominator == 1
      }
    }
  }

  // Any other reading gets the straight-line value among the entries around it.
  claim every top: Int, bottom: Int, left: Int, right: Int {
    if brackets(@rows, row, top, bottom) and brackets(@columns, column, left, right) {
      succeeds and @interpolates(row, column, top, bottom, left, right, result.value)
    }
  }

  // The answer is never beyond the entries around it, whatever the rest of the table holds.
  claim every top: Int, bottom: Int, left: Int, right: Int, least: Figure, most: Figure {
    if brackets(@rows, row, top, bottom)
        and brackets(@columns, column, left, right)
        and least <= @entries[top][left] <= most
        and least <= @entries[top][right] <= most
        and least <= @entries[bottom][left] <= most
        and least <= @entries[bottom][right] <= most {
      succeeds and is_within(result.value, least, most)
    }
  }

  // Nothing else is passed off as an entry.
  claim if succeeds and result.entry is not none { @rows.has(row) and @columns.has(column) }

  // The answer is never beyond what the table holds.
  claim every least: Figure, most: Figure {
    if succeeds and every entries in @entries {
      every entry in entries { least <= entry <= most }
    } {
      is_within(result.value, least, most)
    }
  }

  down = locate(@rows, row, :row)
  across = locate(@columns, column, :column)
  top = @entries[down.low]
  bottom = @entries[down.high]
  upper = across.blend(top[across.low].units, top[across.high].units)
  lower = across.blend(bottom[across.low].units, bottom[across.high].units)
  is_on_entry = down.low == down.high and across.low == across.high

  Found {
    value: Unrounded {
      numerator: down.blend(upper, lower),
      denominator: down.width() * across.width(),
    },
    entry: if is_on_entry { top[across.low] } else { none },
  }
}
