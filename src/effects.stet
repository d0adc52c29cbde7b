// How far the delivered mass would move if one reading were one step lower or higher.
import ./contract { Contract }
import ./delivery { Delivery, Gauged, GaugingReadings, Readings, TankDip, is_delivery }
import ./figure { Figure, Millionths, Step }
import ./item { Gauging, Label, Reading }
import ./rerun { Run, cells_of, tank_cells, tilt_cells, with_dip, with_tilt }
import ./tables { Tables }
import ./tank { Dip, Tilt }

// `lower` and `higher` are changes in the delivered mass. Each is none if the stepped reading would
// be refused, as it is past the edge of a table.
pub data Effect { label: Label, step: Step, lower: Millionths?, higher: Millionths? }

pub fn of_each_reading(
  terms: Contract,
  barge: Tables,
  readings: Readings,
  worked: Delivery,
) -> List<Effect> {
  proved require is_delivery(worked, terms, barge, readings)
  claim Run { terms, barge, readings, worked }.has_effects(result)

  Trial.new(terms, barge, readings, worked, :opening).effects()
    + Trial.new(terms, barge, readings, worked, :closing).effects()
}

// One gauging, to be worked out again with a reading moved.
type Trial {
  terms: read Contract,
  barge: read Tables,
  readings: read Readings,
  worked: read Delivery,
  gauging: Gauging,
  mass_units: i128,
}
  claim is_delivery(@worked, @terms, @barge, @readings)
  claim @mass_units == @worked.at(@gauging).tanks.sum(one => one.mass().units)

fn Trial.new(
  terms: Contract,
  barge: Tables,
  readings: Readings,
  worked: Delivery,
  gauging: Gauging,
) -> Trial {
  proved require is_delivery(worked, terms, barge, readings)

  mass_units = delivery.mass_units(worked.at(gauging).tanks)
  Trial { terms, barge, readings, worked, gauging, mass_units }
}

fn Trial.given(self) -> read GaugingReadings { @readings.at(@gauging) }

fn Trial.gauged(self) -> read Gauged { @worked.at(@gauging) }

spec fn Trial.run(self) -> Run {
  Run { terms: @terms, barge: @barge, readings: @readings, worked: @worked }
}

fn Trial.effects(self) -> List<Effect> {
  claim @run().has_effects_at(cells_of(@gauging, @given().tanks), result)

  var found = @tilt_effects()
  for tank in 0..@given().tanks.size { found.append(@tank_effects(tank)) }

  found
}

fn Trial.tilt_effects(self) -> List<Effect> {
  claim @run().has_effects_at(tilt_cells(@gauging), result)

  tilt = @given().tilt
  [
    @effect(none, :trim, tilt.trim, trim => @change_at(Tilt { ..tilt, trim })),
    @effect(none, :list, tilt.list, list => @change_at(Tilt { ..tilt, list })),
  ]
}

fn Trial.tank_effects(self, tank: Size) -> List<Effect> {
  proved require tank < @given().tanks.size
  claim @run().has_effects_at(tank_cells(@gauging, tank, @given().tanks[tank]), result)

  name = @given().tanks[tank].name
  dip = @given().tanks[tank].dip else return []
  [
    @effect(name, :depth, dip.depth, depth => @change_with(tank, Dip { ..dip, depth })),
    @effect(name, :temperature, dip.temperature, temperature => {
      @change_with(tank, Dip { ..dip, temperature })
    }),
    @effect(name, :density, dip.density, density => @change_with(tank, Dip { ..dip, density })),
  ]
}

fn Trial.effect(
  self,
  tank: Str?,
  reading: Reading,
  value: Figure,
  change_for: fn(Figure) -> Millionths?,
) -> Effect {
  step = @terms.step(reading)
  Effect {
    label: Label { gauging: @gauging, tank, item: :reading(reading) },
    step,
    lower: if Figure.of(value - step) is some(lower) { change_for(lower) } else { none },
    higher: if Figure.of(value + step) is some(higher) { change_for(higher) } else { none },
  }
}

fn Trial.change_at(self, tilt: Tilt) -> Millionths? {
  claim @run().changes_by(with_tilt(@readings, @gauging, tilt), result)

  given = GaugingReadings { ..@given(), tilt }
  again = delivery.gauge(@terms, @barge, @gauging, given) catch _ { return none }
  @change_to(again.total)
}

// The other tanks' masses stay as they are, so only this one is worked out again.
fn Trial.change_with(self, tank: Size, dip: Dip) -> Millionths? {
  proved require tank < @given().tanks.size
  claim @run().changes_by(with_dip(@readings, @gauging, tank, dip), result)

  original = @gauged().tanks[tank]
  given = TankDip { name: original.name, dip }
  changed = delivery.gauge_tank(@terms, @barge, @gauging, @given().tilt, given) catch _ {
    return none
  }

  units = @mass_units - original.mass().units + changed.mass().units
  proof @run().one_tank_is_enough(@gauging, tank, dip, changed, units)
  total = delivery.round_total(@terms, @gauging, units) catch _ { return none }
  @change_to(total)
}

// How far the delivered mass moves if this gauging's total becomes `total`.
fn Trial.change_to(self, total: Figure) -> Millionths {
  match @gauging {
    :opening => total - @gauged().total
    :closing => @gauged().total - total
  }
}
