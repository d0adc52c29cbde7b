// Adds up the tanks at each gauging, and takes one total from the other.
import ./contract { Contract }
import ./figure { Figure, Millionths, Unrounded }
import ./item { Gauging }
import ./tables { Tables }
import ./tank { Dip, Tilt, Working }

// `dip` is none for a tank that's entered as empty.
pub data TankDip { name: Text, dip: Dip? }
pub data GaugingReadings { tilt: Tilt, tanks: List<TankDip> }
pub data Readings { opening: GaugingReadings, closing: GaugingReadings }

pub type Contents = empty | fuel(Dip, Working)
pub data GaugedTank { name: Text, contents: Contents }
pub data Gauged { tilt: Tilt, tanks: List<GaugedTank>, total: Figure }
pub data Delivery { opening: Gauged, closing: Gauged }

pub fn GaugedTank.mass(self) -> Figure {
  match @contents {
    :empty => 0
    :fuel(_, working) => working.mass
  }
}

pub fn Readings.at(self, gauging: Gauging) -> read GaugingReadings {
  if gauging == :opening { @opening } else { @closing }
}

pub fn Delivery.at(self, gauging: Gauging) -> read Gauged {
  if gauging == :opening { @opening } else { @closing }
}

pub spec fn Gauged.has_distinct_tanks(self) -> Bool { @tanks.all_distinct(one => one.name) }

// The tanks that are in the tables and not in this gauging, in the tables' order.
pub fn not_gauged(barge: Tables, given: GaugingReadings) -> List<Text> {
  claim result == barge.tanks.keys().filter(name => given.tanks.all(one => one.name != name))

  gauged = Set.of(given.tanks.map(one => one.name))
  barge.tanks.keys().filter(name => not gauged.has(name))
}

pub type Refusal =
  | unknown_tank(Gauging, Text)
  | in_tank(Gauging, Text, tank.Refusal)
  | total_too_large(Gauging)

// The totals are already rounded, so this never is.
pub fn Delivery.delivered(self) -> Millionths { @opening.total - @closing.total }

pub spec fn is_gauged_tank(
  gauged: GaugedTank,
  terms: Contract,
  barge: Tables,
  tilt: Tilt,
  given: TankDip,
) -> Bool {
  gauged.name == given.name
    and barge.tanks.get(given.name) is some(own_tables)
    and match gauged.contents {
      :empty => given.dip is none and gauged.mass() == 0
      :fuel(dip, working) => given.dip == dip
        and tank.is_worked_out(working, terms, own_tables, barge.vcf, tilt, dip, Map())
        and gauged.mass() == working.mass
    }
}

pub fn gauge_tank(
  terms: Contract,
  barge: Tables,
  gauging: Gauging,
  tilt: Tilt,
  given: TankDip,
) -> GaugedTank {
  claim if succeeds { is_gauged_tank(result, terms, barge, tilt, given) }
  claim every right: GaugedTank {
    if is_gauged_tank(right, terms, barge, tilt, given) {
      succeeds and result.mass() == right.mass()
    }
  }

  own_tables = barge.tanks.get(given.name) else fail Refusal.unknown_tank(gauging, given.name)
  dip = given.dip else return GaugedTank { name: given.name, contents: :empty }
  working = tank.work_out(terms, own_tables, barge.vcf, tilt, dip) catch why {
    fail Refusal.in_tank(gauging, given.name, why)
  }

  GaugedTank { name: given.name, contents: :fuel(dip, working) }
}

pub fn mass_units(tanks: [GaugedTank]) -> i128 { tanks.sum(gauged => i128(gauged.mass().units)) }

pub fn round_total(terms: Contract, gauging: Gauging, units: i128) -> Figure {
  terms.rounding(:total).apply(Unrounded.of_units(units)) else fail Refusal.total_too_large(gauging)
}

// Whether every tank that was dipped is worked out once.
pub spec fn are_gauged_tanks(
  tanks: [GaugedTank],
  terms: Contract,
  barge: Tables,
  given: GaugingReadings,
) -> Bool {
  tanks.size == given.tanks.size and every i in 0..given.tanks.size {
    is_gauged_tank(tanks[i], terms, barge, given.tilt, given.tanks[i])
  }
}

// The same readings can't be worked out to two different sums.
pub proof fn masses_are_unique(
  a: [GaugedTank],
  b: [GaugedTank],
  terms: Contract,
  barge: Tables,
  given: GaugingReadings,
) {
  require are_gauged_tanks(a, terms, barge, given), are_gauged_tanks(b, terms, barge, given)
  claim a.sum(one => one.mass().units) == b.sum(one => one.mass().units)

  prove every i in 0..a.size { a[i].mass() == b[i].mass() } by {
    prove gauge_tank(terms, barge, :opening, given.tilt, given.tanks[i]) returns one
      and one.mass() == a[i].mass()
      and one.mass() == b[i].mass()
  }
}

// Whether every tank is worked out, and the total is their rounded sum.
pub spec fn is_gauged(
  gauged: Gauged,
  terms: Contract,
  barge: Tables,
  given: GaugingReadings,
) -> Bool {
  masses = gauged.tanks.sum(one => one.mass().units)

  gauged.tilt == given.tilt
    and are_gauged_tanks(gauged.tanks, terms, barge, given)
    and terms.rounding(:total).gives(masses, 1, gauged.total.units)
}

// Whether no tank is there twice, and each one's figures follow from the dip that's kept with them.
pub spec fn Gauged.is_worked_out(self, terms: Contract, barge: Tables) -> Bool {
  @has_distinct_tanks() and every one in @tanks {
    if one.contents is :fuel(dip, working) {
      barge.tanks.get(one.name) is some(own_tables)
        and tank.is_worked_out(working, terms, own_tables, barge.vcf, @tilt, dip, Map())
    }
  }
}

pub fn gauge(terms: Contract, barge: Tables, gauging: Gauging, given: GaugingReadings) -> Gauged {
  claim if succeeds { is_gauged(result, terms, barge, given) }
  claim every right: Gauged {
    if is_gauged(right, terms, barge, given) { succeeds and result.total == right.total }
  }

  // No tank's figures depend on another tank's readings.
  claim if succeeds {
    every i, one in given.tanks {
      result.tanks[i] == gauge_tank(terms, barge, gauging, given.tilt, one)
    }
  }

  tanks = given.tanks.map(one => gauge_tank(terms, barge, gauging, given.tilt, one))
  prove every right: Gauged {
    if is_gauged(right, terms, barge, given) {
      right.tanks.sum(one => one.mass().units) == tanks.sum(one => one.mass().units)
    }
  } by {
    masses_are_unique(right.tanks, tanks, terms, barge, given)
  }

  Gauged { tilt: given.tilt, total: round_total(terms, gauging, mass_units(tanks)), tanks }
}

pub spec fn is_delivery(worked: Delivery, terms: Contract, barge: Tables, given: Readings) -> Bool {
  is_gauged(worked.opening, terms, barge, given.opening)
    and is_gauged(worked.closing, terms, barge, given.closing)
}

pub fn work_out(terms: Contract, barge: Tables, readings: Readings) -> Delivery {
  claim if succeeds { is_delivery(result, terms, barge, readings) }

  // A delivery that can be worked out by the rules is never refused, and has only one right answer.
  claim every right: Delivery {
    if is_delivery(right, terms, barge, readings) {
      succeeds
        and result.opening.total == right.opening.total
        and result.closing.total == right.closing.total
    }
  }

  // Nobody is billed for fuel that rounding made up: if no reading moved, nothing was delivered.
  claim if succeeds and readings.opening == readings.closing { result.delivered() == 0 }

  Delivery {
    opening: gauge(terms, barge, :opening, readings.opening),
    closing: gauge(terms, barge, :closing, readings.closing),
  }
}

// An empty tank adds nothing to its gauging's total, changes no figure of another tank, and can't
// get the gauging refused: all comes out as it would without that tank.
pub proof fn empty_tank_changes_nothing(
  terms: Contract,
  barge: Tables,
  gauging: Gauging,
  given: GaugingReadings,
  at: Size,
) {
  spec others = GaugingReadings { ..given, tanks: given.tanks.without(at) }

  require at < given.tanks.size, given.tanks[at].dip is none, barge.tanks.has(given.tanks[at].name)

  claim if gauge(terms, barge, gauging, others) returns rest {
    gauge(terms, barge, gauging, given) returns whole
      and whole.total == rest.total
      and whole.tanks.without(at) == rest.tanks
  }

  if gauge(terms, barge, gauging, others) returns rest {
    // Putting the empty tank back gives a right answer, and a right answer is never refused.
    stripped = GaugedTank { name: given.tanks[at].name, contents: :empty }
    tanks = rest.tanks[..at] + [stripped] + rest.tanks[at..]
    prove is_gauged(Gauged { ..rest, tanks }, terms, barge, given)
  }
}
