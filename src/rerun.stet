// What it means to enter a stepped reading and run again. Only claims use this.
import ./contract { Contract }
import ./delivery { Delivery, Gauged, GaugedTank, GaugingReadings, Readings, TankDip, is_delivery }
import ./effects { Effect }
import ./figure { Figure, Millionths }
import ./item { Gauging, Reading }
import ./tables { Tables }
import ./tank { Dip, Tilt }

// What the officer entered, and what was worked out from it.
pub spec data Run { terms: Contract, barge: Tables, readings: Readings, worked: Delivery }

// Where a reading is on the form. `tank` is a position, which a trim or a list doesn't use.
pub spec data Cell { gauging: Gauging, tank: Int, reading: Reading }

pub spec fn tilt_cells(gauging: Gauging) -> [Cell] {
  [Cell { gauging, tank: 0, reading: :trim }, Cell { gauging, tank: 0, reading: :list }]
}

// An empty tank has no reading to step.
pub spec fn tank_cells(gauging: Gauging, tank: Int, given: TankDip) -> [Cell] {
  if given.dip is none { return [] }
  [
    Cell { gauging, tank, reading: :depth },
    Cell { gauging, tank, reading: :temperature },
    Cell { gauging, tank, reading: :density },
  ]
}

// A gauging has its trim and list, and then each tank's readings.
pub spec fn cells_of(gauging: Gauging, tanks: [TankDip]) -> [Cell] {
  last = tanks.last() else return tilt_cells(gauging)
  cells_of(gauging, tanks[..tanks.size - 1]) + tank_cells(gauging, tanks.size - 1, last)
}

spec fn plus(value: Figure, amount: Millionths) -> Figure? {
  units = value.units + amount.units
  if -1_000_000_000_000 < units < 1_000_000_000_000 { Millionths.units(units) } else { none }
}

// The readings with `amount` added to one. It's none if that reaches a million, and can't be
// entered.
spec fn stepped(readings: Readings, cell: Cell, amount: Millionths) -> Readings? {
  given = readings.at(cell.gauging)
  tilt = given.tilt
  if cell.reading == :trim {
    return with_tilt(readings, cell.gauging, Tilt { ..tilt, trim: try plus(tilt.trim, amount) })
  }

  if cell.reading == :list {
    return with_tilt(readings, cell.gauging, Tilt { ..tilt, list: try plus(tilt.list, amount) })
  }

  dip = try (try given.tanks.get(cell.tank)).dip
  with_dip(readings, cell.gauging, cell.tank, match cell.reading {
    :depth => Dip { ..dip, depth: try plus(dip.depth, amount) }
    :temperature => Dip { ..dip, temperature: try plus(dip.temperature, amount) }
    else => Dip { ..dip, density: try plus(dip.density, amount) }
  })
}

pub spec fn with_tilt(readings: Readings, gauging: Gauging, tilt: Tilt) -> Readings {
  with_gauging(readings, gauging, GaugingReadings { ..readings.at(gauging), tilt })
}

pub spec fn with_dip(readings: Readings, gauging: Gauging, tank: Int, dip: Dip) -> Readings {
  given = readings.at(gauging)
  one = given.tanks.get(tank) else return readings
  tanks = given.tanks.with_item_at(tank, TankDip { ..one, dip })
  with_gauging(readings, gauging, GaugingReadings { ..given, tanks })
}

spec fn with_gauging(readings: Readings, gauging: Gauging, given: GaugingReadings) -> Readings {
  match gauging {
    :opening => Readings { ..readings, opening: given }
    :closing => Readings { ..readings, closing: given }
  }
}

// Whether running again with these readings moves the delivered mass by `change`, or is refused if
// that's none.
pub spec fn Run.changes_by(self, readings: Readings?, change: Millionths?) -> Bool {
  entered = readings else return change is none

  (if delivery.work_out(@terms, @barge, entered) fails _ { change is none })
    and if delivery.work_out(@terms, @barge, entered) returns again {
      change is some(tonnes) and tonnes.units == again.delivered().units - @worked.delivered().units
    }
}

pub spec fn Run.has_effect(self, cell: Cell, effect: Effect) -> Bool {
  is_named = if cell.reading is :trim | :list {
    effect.label.tank is none
  } else {
    @readings.at(cell.gauging).tanks.get(cell.tank) is some(one) and effect.label.tank == one.name
  }

  is_named
    and effect.label.gauging == cell.gauging
    and effect.label.item == :reading(cell.reading)
    and effect.step == @terms.step(cell.reading)
    and @changes_by(stepped(@readings, cell, -effect.step), effect.lower)
    and @changes_by(stepped(@readings, cell, effect.step), effect.higher)
}

pub spec fn Run.has_effects_at(self, cells: [Cell], found: [Effect]) -> Bool {
  found.size == cells.size and every i, effect in found { @has_effect(cells[i], effect) }
}

// Whether each reading has one effect, in the sheet's order, which is what running again gives.
pub spec fn Run.has_effects(self, found: [Effect]) -> Bool {
  cells = cells_of(:opening, @readings.opening.tanks) + cells_of(:closing, @readings.closing.tanks)
  @has_effects_at(cells, found)
}

// With one tank's dip changed, running again comes down to rounding `units`, which is the old sum
// with that tank's mass replaced. It's refused only if that can't be rounded.
pub proof fn Run.one_tank_is_enough(
  self,
  gauging: Gauging,
  tank: Size,
  dip: Dip,
  changed: GaugedTank,
  units: Int,
) {
  spec before = @worked.at(gauging)
  spec entered = with_dip(@readings, gauging, tank, dip)
  spec given = entered.at(gauging)

  require is_delivery(@worked, @terms, @barge, @readings), tank < before.tanks.size
  require delivery.is_gauged_tank(changed, @terms, @barge, given.tilt, given.tanks[tank])
  require units
    == before.tanks.sum(one => one.mass().units)
      - before.tanks[tank].mass().units
      + changed.mass().units

  claim if delivery.work_out(@terms, @barge, entered) returns again {
    @terms.rounding(:total).gives(units, 1, again.at(gauging).total.units)
  }

  claim every total: Figure {
    if @terms.rounding(:total).gives(units, 1, total.units) {
      not (delivery.work_out(@terms, @barge, entered) fails _)
    }
  }

  tanks = before.tanks.with_item_at(tank, changed)

  // These are the tanks that running again gives, and their masses add up to `units`.
  sum_with(before.tanks, tank, changed, one => one.mass().units)
  prove delivery.are_gauged_tanks(tanks, @terms, @barge, given)
  if delivery.work_out(@terms, @barge, entered) returns again {
    delivery.masses_are_unique(again.at(gauging).tanks, tanks, @terms, @barge, given)
  }

  prove every total: Figure {
    if @terms.rounding(:total).gives(units, 1, total.units) {
      not (delivery.work_out(@terms, @barge, entered) fails _)
    }
  } by {
    after = Gauged { tilt: before.tilt, tanks, total }
    right = match gauging {
      :opening => Delivery { ..@worked, opening: after }
      :closing => Delivery { ..@worked, closing: after }
    }

    prove is_delivery(right, @terms, @barge, entered)
  }
}
