import ./figure { Rounding }

fn sample() -> Grid {
  Grid {
    rows: [0, 100, 300],
    columns: [-1, 0, 2],
    entries: [[8, 0, -20], [10, 0, -24], [15.000001, 0, -30]],
  }
}

fn value_at(row: Figure, column: Figure) -> Figure? {
  Rounding { step: 0.000001, mode: :half_up }.apply(sample().look_up(row, column).value)
}

test value_at {
  0, -1    => 8
  300, 2   => -30
  50, -1   => 9
  100, 0.5 => -6
  150, 1.5 => -19.125
  0.1, 2   => -20.004
}

test "only a reading on both headings is called an entry" {
  expect sample().look_up(300, -1).entry == 15.000001
  expect sample().look_up(300, 1).entry is none
  expect sample().look_up(200, 0).entry is none
}

test "a reading just outside any edge is refused" {
  expect value_at(each(-0.000001, 300.000001), 0) fails Outside {
    direction: :row,
    lowest: 0,
    highest: 300,
    ..,
  }

  expect value_at(100, each(-1.000001, 2.000001)) fails Outside {
    direction: :column,
    lowest: -1,
    highest: 2,
    ..,
  }
}

test "the widest table with the largest entries doesn't overflow" {
  most: Figure = 999_999.999999
  grid = Grid { rows: [-most, most], columns: [-most, most], entries: [[most, most], [most, most]] }
  expect Rounding { step: most, mode: :up }.apply(grid.look_up(1, -1).value) == most
}
