// How far the delivered mass would move if one reading were one step lower or higher.
import ./contract { Contract }
import ./delivery { Delivery, Gauged, GaugingReadings, TankDip }
import ./figure { Figure, Millionths, Step }
import ./item { Gauging, Label, Reading }
import ./tables { Tables }
import ./tank { Dip, Tilt }

// `lower` and `higher` are changes in the delivered mass. Each is none if the stepped reading would
// be refused, as it is past the edge of a table.
pub data Effect { label: Label, step: Step, lower: Millionths?, higher: Millionths? }

// Returns an effect for each reading, in the sheet's order.
pub fn of_each_reading(terms: Contract, barge: Tables, worked: Delivery) -> List<Effect> {
  Trial.new(terms, barge, :opening, worked.opening).effects()
    + Trial.new(terms, barge, :closing, worked.closing).effects()
}

// One gauging, to be worked out again with a reading moved.
type Trial {
  terms: read Contract,
  barge: read Tables,
  gauging: Gauging,
  gauged: read Gauged,
  mass_units: i128,
}

fn Trial.new(terms: Contract, barge: Tables, gauging: Gauging, gauged: Gauged) -> Trial {
  Trial { terms, barge, gauging, gauged, mass_units: delivery.mass_units(gauged.tanks) }
}

fn Trial.effects(self) -> List<Effect> {
  tilt = @gauged.tilt
  var found: List<Effect> = [
    @effect(none, :trim, tilt.trim, trim => @total_at(Tilt { ..tilt, trim })),
    @effect(none, :list, tilt.list, list => @total_at(Tilt { ..tilt, list })),
  ]

  for one in @gauged.tanks {
    dip = one.dip
    found.append([
      @effect(one.name, :depth, dip.depth, depth => @total_with(one, Dip { ..dip, depth })),
      @effect(one.name, :temperature, dip.temperature, temperature => {
        @total_with(one, Dip { ..dip, temperature })
      }),
      @effect(one.name, :density, dip.density, density => @total_with(one, Dip { ..dip, density })),
    ])
  }

  found
}

fn Trial.effect(
  self,
  tank: Str?,
  reading: Reading,
  value: Figure,
  total_for: fn(Figure) -> Figure fails delivery.Refusal,
) -> Effect {
  step = @terms.step(reading)
  Effect {
    label: Label { gauging: @gauging, tank, item: :reading(reading) },
    step,
    lower: @change(value - step, total_for),
    higher: @change(value + step, total_for),
  }
}

fn Trial.change(
  self,
  stepped: Millionths,
  total_for: fn(Figure) -> Figure fails delivery.Refusal,
) -> Millionths? {
  total = total_for(try Figure.of(stepped)) catch _ { return none }
  match @gauging {
    :opening => total - @gauged.total
    :closing => @gauged.total - total
  }
}

fn Trial.total_at(self, tilt: Tilt) -> Figure {
  tanks = @gauged.tanks.map(one => TankDip { name: one.name, dip: one.dip })
  delivery.gauge(@terms, @barge, @gauging, GaugingReadings { tilt, tanks }).total
}

// The other tanks' masses stay as they are, so only this one is worked out again.
fn Trial.total_with(self, original: delivery.GaugedTank, dip: Dip) -> Figure {
  given = TankDip { name: original.name, dip }
  changed = delivery.gauge_tank(@terms, @barge, @gauging, @gauged.tilt, given)
  units = @mass_units - original.working.mass.units + changed.working.mass.units
  delivery.round_total(@terms, @gauging, units)
}
