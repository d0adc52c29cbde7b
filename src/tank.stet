// From one tank's readings to the mass of fuel in it, a stage at a time.
import ./contract { Contract, Weighing }
import ./figure { Figure, Millionths, Rounding, Unrounded, units_in_one }
import ./grid { Grid, Outside, covers }
import ./item { Stage }
import ./tables { Kind, TankTables }

pub data Tilt { trim: Figure, list: Figure }

// `density` is at 15 °C, in kg/m3.
pub data Dip { depth: Figure, temperature: Figure, density: Figure }

// `entry` holds the table's own figure, as it was before the stage was rounded.
pub type Source = entry(Figure) | interpolated | no_table | in_volume_table | put_in
pub data LookedUp { value: Figure, source: Source }

pub data Working {
  trim_correction: LookedUp,
  list_correction: LookedUp,
  corrected_depth: Figure,
  observed_volume: LookedUp,
  vcf: LookedUp,
  standard_volume: Figure,
  wcf: Figure,
  mass: Figure,
}

pub spec fn Working.correction(self) -> Int {
  @trim_correction.value.units + @list_correction.value.units
}

// Figures that stand in for some of a tank's stages. They aren't rounded, and the later stages are
// worked out from them.
pub type PutIn = Map<Stage, Figure>

fn instead_of_table(put_in: PutIn, stage: Stage) -> LookedUp? {
  LookedUp { value: try put_in.get(stage), source: :put_in }
}

pub type Refusal =
  | outside(Kind, Outside)
  | dip_outside_volume_table(Outside)
  | no_table_for_tilt(Kind, Figure)
  | lighter_than_air(Figure)
  | too_large(Stage)

const kilograms_in_tonne = 1000

pub fn round(terms: Contract, stage: Stage, value: Unrounded) -> Figure {
  claim if succeeds {
    terms.rounding(stage).gives(value.numerator, value.denominator, result.units)
  }

  claim every right: Figure {
    if terms.rounding(stage).gives(value.numerator, value.denominator, right.units) {
      succeeds and result == right
    }
  }

  terms.rounding(stage).apply(value) else fail Refusal.too_large(stage)
}

// Whether the reading is inside the table, and `value` is what the table gives for it, rounded.
pub spec fn is_read_from(
  grid: Grid,
  row: Figure,
  column: Figure,
  rounding: Rounding,
  value: Figure,
) -> Bool {
  covers(grid.rows, row)
    and covers(grid.columns, column)
    and grid.look_up(row, column) returns found
    and rounding.gives(found.value.numerator, found.value.denominator, value.units)
}

table stage_of(kind: Kind) -> Stage {
  :volume => :observed_volume
  :trim   => :trim_correction
  :list   => :list_correction
  :vcf    => :vcf
}

fn read_table(terms: Contract, kind: Kind, grid: Grid, row: Figure, column: Figure) -> LookedUp {
  claim if succeeds {
    is_read_from(grid, row, column, terms.rounding(stage_of(kind)), result.value)
  }

  claim every right: Figure {
    if is_read_from(grid, row, column, terms.rounding(stage_of(kind)), right) {
      succeeds and result.value == right
    }
  }

  // An entry reaches the sheet unchanged, unless it has digits that the contract rounds away.
  claim every i in 0..grid.rows.size {
    every j in 0..grid.columns.size {
      entry = grid.entries[i][j]
      if grid.rows[i] == row and grid.columns[j] == column {
        (fails or result.source == :entry(entry))
          and if entry.units % terms.rounding(stage_of(kind)).step.units == 0 {
            succeeds and result.value == entry
          }
      }
    }
  }

  found = grid.look_up(row, column) catch outside { fail Refusal.outside(kind, outside) }
  LookedUp {
    value: round(terms, stage_of(kind), found.value),
    source: if found.entry is some(entry) { :entry(entry) } else { :interpolated },
  }
}

// A tank with no table for a tilt has only been calibrated level.
fn uncorrected(kind: Kind, tilt: Figure) -> LookedUp {
  if tilt != 0 { fail Refusal.no_table_for_tilt(kind, tilt) }
  LookedUp { value: 0, source: :no_table }
}

// Only the tilt may bring a dip into the volume table. If the rounding could, a dip past the end
// would be taken as a full tank, or an empty one. `corrected` hasn't been rounded yet.
fn check_dip(volume: Grid, dipped: Figure, corrected: Millionths) {
  lowest = volume.rows[0]
  highest = volume.rows[volume.rows.size - 1]
  if not (lowest <= dipped <= highest or lowest <= corrected <= highest) {
    outside = Outside { direction: :row, reading: dipped, lowest, highest }
    fail Refusal.dip_outside_volume_table(outside)
  }
}

// Whether `value` is the figure that was put in for a stage, or follows the rules if none was.
spec fn is_right(put_in: Figure?, value: Figure, follows_rules: Bool) -> Bool {
  if put_in is some(given) { value == given } else { follows_rules }
}

// Whether the readings are valid, and each figure in `working` that wasn't put in follows from the
// figures before it.
pub spec fn is_worked_out(
  working: Working,
  terms: Contract,
  tank: TankTables,
  vcf_table: Grid,
  tilt: Tilt,
  dip: Dip,
  put_in: PutIn,
) -> Bool {
  trim = working.trim_correction.value
  list = working.list_correction.value
  depth = working.corrected_depth
  volume = working.observed_volume.value
  vcf = working.vcf.value
  standard = working.standard_volume

  is_trim_right = match tank.trim {
    :corrects_depth(grid) =>
      is_read_from(grid, dip.depth, tilt.trim, terms.rounding(:trim_correction), trim)
    :in_volume_table => trim == 0
    :missing => tilt.trim == 0 and trim == 0
  }

  volume_column: Figure = if tank.trim is :in_volume_table { tilt.trim } else { 0 }

  is_list_right = if tank.list is some(grid) {
    is_read_from(grid, dip.depth, tilt.list, terms.rounding(:list_correction), list)
  } else {
    tilt.list == 0 and list == 0
  }

  depths = tank.volume.rows
  is_corrected_inside =
    depths[0].units <= dip.depth.units + trim.units + list.units <= depths[depths.size - 1].units

  buoyancy: Figure = if terms.weighing is :in_air { 1.1 } else { 0 }

  is_depth_right = terms.rounding(:corrected_depth)
    .gives(dip.depth.units + trim.units + list.units, 1, depth.units)
  is_volume_right =
    is_read_from(tank.volume, depth, volume_column, terms.rounding(:observed_volume), volume)
  is_vcf_right = is_read_from(vcf_table, dip.temperature, dip.density, terms.rounding(:vcf), vcf)
  is_standard_right =
    terms.rounding(:standard_volume).gives(volume.units * vcf.units, units_in_one, standard.units)
  is_wcf_right =
    terms.rounding(:wcf).gives(dip.density.units - buoyancy.units, 1000, working.wcf.units)
  is_mass_right = terms.rounding(:mass)
    .gives(standard.units * working.wcf.units, units_in_one, working.mass.units)

  dip.density > 1.1
    and is_right(put_in.get(:trim_correction), trim, is_trim_right)
    and is_right(put_in.get(:list_correction), list, is_list_right)
    and (covers(depths, dip.depth) or is_corrected_inside)
    and is_right(put_in.get(:corrected_depth), depth, is_depth_right)
    and is_right(put_in.get(:observed_volume), volume, is_volume_right)
    and is_right(put_in.get(:vcf), vcf, is_vcf_right)
    and is_right(put_in.get(:standard_volume), standard, is_standard_right)
    and is_right(put_in.get(:wcf), working.wcf, is_wcf_right)
    and is_right(put_in.get(:mass), working.mass, is_mass_right)
}

// Whether each reading, as it was entered, is inside every table that's read with it. A dip may be
// past an end of the volume table by no more than the tilt accounts for, which is `correction`.
pub spec fn are_inside_tables(
  tank: TankTables,
  vcf_table: Grid,
  tilt: Tilt,
  dip: Dip,
  correction: Int,
) -> Bool {
  depths = tank.volume.rows
  is_trim_inside = match tank.trim {
    :corrects_depth(grid) => covers(grid.rows, dip.depth) and covers(grid.columns, tilt.trim)
    :in_volume_table => covers(tank.volume.columns, tilt.trim)
    :missing => true
  }

  is_trim_inside
    and (if tank.list is some(grid) {
      covers(grid.rows, dip.depth) and covers(grid.columns, tilt.list)
    })
    and covers(vcf_table.rows, dip.temperature)
    and covers(vcf_table.columns, dip.density)
    and dip.depth.units + max(correction, 0) >= depths[0].units
    and dip.depth.units + min(correction, 0) <= depths[depths.size - 1].units
}

pub fn work_out(
  terms: Contract,
  tank: TankTables,
  vcf_table: Grid,
  tilt: Tilt,
  dip: Dip,
  put_in: PutIn = Map(),
) -> Working {
  claim if succeeds {
    is_worked_out(result, terms, tank, vcf_table, tilt, dip, put_in)
  }

  // Nobody is billed from a reading that the tables don't cover, however the contract rounds.
  claim if succeeds and put_in.is_empty() {
    are_inside_tables(tank, vcf_table, tilt, dip, result.correction())
  }

  // A tank that can be worked out by the rules is never refused, and has only one right mass.
  claim every right: Working {
    if is_worked_out(right, terms, tank, vcf_table, tilt, dip, put_in) {
      succeeds and result.mass == right.mass
    }
  }

  // This is what a density in kg/L looks like, and it would make the mass a thousandth of itself.
  if dip.density <= Weighing.in_air.buoyancy { fail Refusal.lighter_than_air(dip.density) }

  trim_correction = instead_of_table(put_in, :trim_correction) else match tank.trim {
    :corrects_depth(grid) => read_table(terms, :trim, grid, dip.depth, tilt.trim)
    :in_volume_table => LookedUp { value: 0, source: :in_volume_table }
    :missing => uncorrected(:trim, tilt.trim)
  }

  list_correction = instead_of_table(put_in, :list_correction) else match tank.list {
    some(grid) => read_table(terms, :list, grid, dip.depth, tilt.list)
    none => uncorrected(:list, tilt.list)
  }

  depth = dip.depth + trim_correction.value + list_correction.value
  check_dip(tank.volume, dip.depth, depth)
  corrected_depth = put_in.get(:corrected_depth)
    else round(terms, :corrected_depth, Unrounded.of_units(depth.units))

  volume_column: Figure = if tank.trim is :in_volume_table { tilt.trim } else { 0 }
  observed_volume = instead_of_table(put_in, :observed_volume)
    else read_table(terms, :volume, tank.volume, corrected_depth, volume_column)
  vcf = instead_of_table(put_in, :vcf)
    else read_table(terms, :vcf, vcf_table, dip.temperature, dip.density)
  standard_volume = put_in.get(:standard_volume)
    else round(terms, :standard_volume, Unrounded.product(observed_volume.value, vcf.value))

  net_density = dip.density - terms.weighing.buoyancy
  wcf = put_in.get(:wcf) else round(terms, :wcf, Unrounded {
    numerator: net_density.units,
    denominator: kilograms_in_tonne,
  })

  mass = put_in.get(:mass) else round(terms, :mass, Unrounded.product(standard_volume, wcf))

  Working {
    trim_correction,
    list_correction,
    corrected_depth,
    observed_volume,
    vcf,
    standard_volume,
    wcf,
    mass,
  }
}
