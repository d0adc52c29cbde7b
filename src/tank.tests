import ./samples { contract_text, tables_text }

const level = Tilt { trim: 0, list: 0 }
const warm = Dip { depth: 5230, temperature: 45.5, density: 991.2 }

fn port_tank(
  tilt: Tilt,
  dip: Dip,
  terms: Str = contract_text,
  barge_text: Str = tables_text,
  put_in: PutIn = Map(),
) -> Working {
  barge = tables.parse(barge_text)
  tank = barge.tanks.get("1P") else panic("it's in the example")
  work_out(contract.parse(terms), tank, barge.vcf, tilt, dip, put_in)
}

test "a tank that was worked out by hand" {
  expect port_tank(Tilt { trim: 0.75, list: -0.5 }, warm) == Working {
    trim_correction: LookedUp { value: -32, source: :interpolated },  // -31.865
    list_correction: LookedUp { value: 6, source: :interpolated },    // 6.3717
    corrected_depth: 5204,
    observed_volume: LookedUp { value: 498.078, source: :interpolated },  // 498.077768
    vcf: LookedUp { value: 0.9791, source: :interpolated },               // 0.979053
    standard_volume: 487.668,                                             // 487.6681698
    wcf: 0.9901,
    mass: 482.840,  // 482.8400868
  }
}

test "weighing in a vacuum takes nothing off the density" {
  expect port_tank(level, warm, contract_text.replace("in_air", "in_vacuum")).wcf == 0.9912
}

test "an entry is unchanged, and is kept beside a coarser contract's rounding" {
  dip = Dip { ..warm, depth: 2000 }
  expect port_tank(level, dip).observed_volume
    == LookedUp { value: 183.275, source: :entry(183.275) }

  coarse = contract_text.replace("observed_volume,0.001", "observed_volume,0.1")
  expect port_tank(level, dip, coarse).observed_volume
    == LookedUp { value: 183.3, source: :entry(183.275) }
}

test "each reading is refused outside its table" {
  expect port_tank(Tilt { trim: 2.01, list: 0 }, warm) fails Refusal.outside(:trim, _)
  expect port_tank(Tilt { trim: 0, list: -2.1 }, warm) fails Refusal.outside(:list, _)
  expect port_tank(level, Dip { ..warm, depth: 6001 }) fails Refusal.outside(:trim, _)
  expect port_tank(level, Dip { ..warm, temperature: 29.9 }) fails Refusal.outside(:vcf, _)
  expect port_tank(level, Dip { ..warm, density: 995.1 }) fails Refusal.outside(:vcf, _)
}

test "a depth that the tilt corrects past the volume table is refused" {
  expect port_tank(Tilt { trim: 1, list: 0 }, Dip { ..warm, depth: 10 }) fails Refusal.outside(
    :volume,
    Outside { reading: -25, .. },
  )
}

test "the tilt may bring a dip into the volume table, and the rounding may not" {
  barge = tables_text.replace("6000,575.960", "5900,566")
  coarse = contract_text.replace("corrected_depth,1", "corrected_depth,5")
  by_the_stern = Tilt { trim: 1, list: 0 }  // This takes 43 off the depth.
  expect port_tank(by_the_stern, Dip { ..warm, depth: 5943 }, coarse, barge).corrected_depth == 5900
  expect port_tank(
    by_the_stern,
    Dip { ..warm, depth: 5944 },
    coarse,
    barge,
  ) fails Refusal.dip_outside_volume_table(Outside { reading: 5944, .. })

  // This dip is inside the table, so the contract's rounding of 5902 stands.
  by_the_head = Tilt { trim: -1, list: 0 }  // This adds 39.
  expect port_tank(by_the_head, Dip { ..warm, depth: 5863 }, coarse, barge).corrected_depth == 5900
}

test "a tank with no list table can only be gauged upright" {
  barge = tables_text.replace("[list 1P]\ndepth,-2,0,2\n0,22,0,-20\n6000,26,0,-26\n", "")
  expect port_tank(level, warm, barge_text: barge).list_correction.source == :no_table
  expect port_tank(
    Tilt { trim: 0, list: 0.1 },
    warm,
    barge_text: barge,
  ) fails Refusal.no_table_for_tilt(:list, _)
}

test "a density in kg/L is refused" {
  expect port_tank(level, Dip { ..warm, density: 0.9912 }) fails Refusal.lighter_than_air(_)
}

test "a stage that reaches a million is refused" {
  barge = "[volume 1P]\ndepth,volume\n5230,900000\n[vcf]\ntemperature,991.2\n45.5,1.5"
  expect port_tank(level, warm, barge_text: barge) fails Refusal.too_large(:standard_volume)
}

test "a volume table with trim columns is read at the trim, and refuses one beyond them" {
  barge = "[volume 1P]\ndepth,0,2\n5000,480,470\n6000,580,566\n[vcf]\ntemperature,991.2\n45.5,0.98"
  working = port_tank(Tilt { trim: 0.5, list: 0 }, warm, barge_text: barge)
  expect working.corrected_depth == 5230
  expect working.observed_volume.value == 500.27  // A quarter of the way from 503 to 492.08.
  expect port_tank(Tilt { trim: -0.01, list: 0 }, warm, barge_text: barge) fails Refusal.outside(
    :volume,
    Outside { direction: :column, .. },
  )
}

test "a tank with no trim in any table can only be gauged on an even keel" {
  barge = "[volume 1P]\ndepth,volume\n5230,500\n[vcf]\ntemperature,991.2\n45.5,0.98"
  expect port_tank(level, warm, barge_text: barge).standard_volume == 490
  expect port_tank(
    Tilt { trim: 0.01, list: 0 },
    warm,
    barge_text: barge,
  ) fails Refusal.no_table_for_tilt(:trim, _)
}

// The tank that was worked out by hand, with one figure put in.
fn with_put_in(stage: Stage, value: Figure, barge_text: Str = tables_text) -> Working {
  tilt = Tilt { trim: 0.75, list: -0.5 }
  port_tank(tilt, warm, barge_text: barge_text, put_in: Map.of_pairs([(stage, value)]))
}

fn mass_with(stage: Stage, value: Figure) -> Figure { with_put_in(stage, value).mass }

// A figure that's put in isn't rounded, and those that follow from it are.
test mass_with {
  :trim_correction, -31.5  => 482.935
  :list_correction, 7      => 482.935
  :corrected_depth, 5204.5 => 482.888
  :observed_volume, 500    => 484.703
  :vcf, 0.97905            => 482.815
  :standard_volume, 100    => 99.01
  :wcf, 1                  => 487.668
  :mass, 0.000001          => 0.000001
}

test "a figure that's put in can't have a table read outside its edges" {
  expect with_put_in(:corrected_depth, 6000.1) fails Refusal.outside(:volume, _)
  expect with_put_in(:trim_correction, -5237) fails Refusal.outside(:volume, _)

  // Only the tilt brought this dip into the table, and now the rounding would.
  short = tables_text.replace("5000,478.118\n6000,575.960", "5204,498")
  expect with_put_in(:list_correction, 6.4, short) fails Refusal.dip_outside_volume_table(_)
}
