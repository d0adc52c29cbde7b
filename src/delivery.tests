import ./samples { contract_text, tables_text }

fn level(depths: [(Str, Figure)]) -> GaugingReadings {
  GaugingReadings {
    tilt: Tilt { trim: 0, list: 0 },
    tanks: depths.map(((name, depth)) => {
      TankDip { name, dip: Dip { depth, temperature: 40, density: 990 } }
    }),
  }
}

fn deliver(
  opening: GaugingReadings,
  closing: GaugingReadings,
  terms: Str = contract_text,
  barge: Str = tables_text,
) -> Delivery {
  work_out(contract.parse(terms), tables.parse(barge), Readings { opening, closing })
}

test "the delivered figure comes from the rounded totals" {
  whole_tonnes = contract_text.replace("total,0.01", "total,1")
  delivery = deliver(level([("1P", 4000)]), level([("1P", 0)]), whole_tonnes)

  // The masses differ by 368.434, so rounding their difference would give 368.
  expect delivery.opening.tanks[0].mass() == 368.835
  expect delivery.closing.tanks[0].mass() == 0.401
  expect (delivery.opening.total, delivery.closing.total, delivery.delivered()) == (369, 0, 369)
}

test "a total adds up every tank" {
  full = level([("1P", 5000), ("1S", 5000)])
  expect deliver(full, full).opening.total == 928.69
}

test "a refusal says which gauging and tank it's about" {
  expect deliver(level([("1S", 100)]), level([("1S", 6001)])) fails Refusal.in_tank(
    :closing,
    "1S",
    _,
  )
  expect deliver(level([("2P", 100)]), level([("2P", 0)])) fails Refusal.unknown_tank(
    :opening,
    "2P",
  )
}

test "a total that reaches a million is refused" {
  huge = tables_text.replace("575.960", "900000").replace("575.188", "900000")
  full = level([("1P", 6000), ("1S", 6000)])
  expect deliver(full, full, barge: huge) fails Refusal.total_too_large(:opening)
}
