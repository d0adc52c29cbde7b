// The running sheet, which starts as ours, and has other figures put into it in the sheet's order.
import ./contract { Contract }
import ./delivery { Contents, Delivery, Gauged, GaugedTank, GaugingReadings, TankDip }
import ./figure { Figure, Millionths }
import ./item { Gauging, Item, Label }
import ./sheet { Line, Value }
import ./tables { Tables }
import ./tank { Dip, PutIn, Tilt }

// What goes in at one line. An empty tank has no temperature or density, so it takes a whole dip.
pub type Amendment = number(Figure) | empty | dip(Dip)

// One total less another.
pub type Delivered = Millionths where -2_000_000 < it < 2_000_000

pub type Running {
  opening: RunningGauging,
  closing: RunningGauging,
  pub readonly delivered: Delivered,
}

pub fn Running.new(terms: Contract, barge: Tables, worked: Delivery) -> Running {
  proved require worked.opening.is_worked_out(terms, barge)
  proved require worked.closing.is_worked_out(terms, barge)

  // It starts as our sheet, line for line.
  claim result.delivered == worked.delivered()
  claim every ours: List<Line> {
    if sheet.is_sheet_of(ours, worked) {
      every line in ours { result.figure(line.label) == line.value }
    }
  }

  opening = RunningGauging.new(terms, barge, :opening, worked.opening)
  closing = RunningGauging.new(terms, barge, :closing, worked.closing)
  proof shows_each_figure(opening, :opening, worked.opening.tanks)
  proof shows_each_figure(closing, :closing, worked.closing.tanks)
  Running { opening, closing, delivered: worked.delivered() }
}

// Returns none if there's no such line, as there's no vcf for a tank that's now empty.
pub fn Running.figure(self, label: Label) -> Value? {
  match label.gauging {
    some(:opening) => @opening.figure(label)
    some(:closing) => @closing.figure(label)
    none => :number(@delivered)
  }
}

// Amends one line, and works the later ones out again. Returns the change in the delivered figure,
// or none if it's refused, and then nothing changes.
pub fn Running.put_in(edit self, label: Label, amendment: Amendment) -> Millionths? {
  claim if result is some(worth) {
    worth.units == @delivered.units - (old @delivered).units
  } else {
    identical(self, old self)
  }

  // A worth above the last line comes from the two totals, and from nothing else.
  claim if result is not none and label.gauging is not none {
    @delivered.units == @opening.total.units - @closing.total.units
  }

  before = @delivered
  if label.gauging is some(gauging) {
    edit part = if gauging == :opening { @opening } else { @closing }
    if not part.put_in(label, amendment) { return none }
    @delivered = @opening.total - @closing.total
  } else {
    :number(delivered) = amendment else return none
    @delivered = delivered
  }

  @delivered - before
}

// The masses' sum is kept, so that a departure in one tank doesn't have to visit the others.
type RunningGauging {
  terms: read Contract,
  barge: read Tables,
  gauging: Gauging,
  tilt: Tilt,
  tanks: Map<Text, RunningTank>,
  mass_units: i128,
  total: Figure,
}
  claim @mass_units == @tanks.values().sum(one => one.mass().units)

  // No worth comes from reading outside a table.
  claim every name, one in @tanks { one.is_sound(name, @terms, @barge, @tilt) }

// Whether a dipped tank's readings are inside its tables, and each figure that wasn't put in
// follows by the rules from those before it.
spec fn RunningTank.is_sound(self, name: Text, terms: Contract, barge: Tables, tilt: Tilt) -> Bool {
  if @contents is :fuel(dip, working) {
    barge.tanks.get(name) is some(own_tables)
      and tank.are_inside_tables(own_tables, barge.vcf, tilt, dip, working.correction())
      and tank.is_worked_out(working, terms, own_tables, barge.vcf, tilt, dip, @put_in)
  }
}

spec fn RunningGauging.is_totalled(self) -> Bool {
  @terms.rounding(:total).gives(@mass_units, 1, @total.units)
}

spec fn are_untouched(ours: [GaugedTank], tanks: Map<Text, RunningTank>) -> Bool {
  every one in ours {
    tanks.get(one.name) is some(kept) and kept.contents == one.contents and kept.put_in.is_empty()
  }
}

proof fn shows_each_figure(part: RunningGauging, gauging: Gauging, ours: [GaugedTank]) {
  require are_untouched(ours, part.tanks)
  claim every expected in sheet.figures_before_total(gauging, part.tilt, ours) {
    expected.label.gauging == gauging and part.figure(expected.label) == expected.value
  }

  if not ours.is_empty() { shows_each_figure(part, gauging, ours[..ours.size - 1]) }
}

fn RunningGauging.new(
  terms: Contract,
  barge: Tables,
  gauging: Gauging,
  gauged: Gauged,
) -> RunningGauging {
  from terms, barge
  proved require gauged.is_worked_out(terms, barge)
  claim result.mass_units == gauged.tanks.sum(one => one.mass().units)
  claim identical(result.terms, terms) and result.total == gauged.total
  claim result.tilt == gauged.tilt and are_untouched(gauged.tanks, result.tanks)

  var tanks = Map<Text, RunningTank>()
  for done, one in gauged.tanks {
    invariant every name, _ in tanks {
      any earlier in gauged.tanks[..done] { earlier.name == name }
    }

    invariant are_untouched(gauged.tanks[..done], tanks)
    invariant tanks.values().sum(kept => kept.mass().units)
      == gauged.tanks[..done].sum(earlier => earlier.mass().units)

    tanks[one.name] = RunningTank { contents: one.contents }
  }

  mass_units = tanks.values().sum(one => i128(one.mass().units))
  RunningGauging {
    terms,
    barge,
    gauging,
    tilt: gauged.tilt,
    tanks,
    mass_units,
    total: gauged.total,
  }
}

fn RunningGauging.figure(self, label: Label) -> Value? {
  if label.tank is some(name) { return (try @tanks.get(name)).figure(label.item) }
  match label.item {
    :reading(:trim) => :number(@tilt.trim)
    :reading(:list) => :number(@tilt.list)
    :stage(:total) => :number(@total)
    else => none
  }
}

// Returns false if it's refused.
fn RunningGauging.put_in(edit self, label: Label, amendment: Amendment) -> Bool {
  // The total is the rounded sum of the tanks' masses, unless it's what was put in.
  claim if result and label.item != :stage(:total) { @is_totalled() }

  if label.tank is some(name) { return @amend_tank(name, label.item, amendment) }
  match (label.item, amendment) {
    (:reading(:trim), :number(trim)) => @gauge_at(Tilt { ..@tilt, trim })
    (:reading(:list), :number(list)) => @gauge_at(Tilt { ..@tilt, list })
    (:stage(:total), :number(total)) => {
      @total = total
      true
    }
    else => false
  }
}

fn RunningGauging.gauge_at(edit self, tilt: Tilt) -> Bool {
  claim if result { @is_totalled() } else { identical(self, old self) }

  tanks = @tanks.map((name, one) => TankDip { name, dip: one.dip() })
  gauged = delivery.gauge(@terms, @barge, @gauging, GaugingReadings { tilt, tanks }) catch _ {
    return false
  }

  self = RunningGauging.new(@terms, @barge, @gauging, gauged)
  true
}

fn RunningGauging.amend_tank(edit self, name: Str, item: Item, amendment: Amendment) -> Bool {
  before = @tanks.get(name) else return false
  after = @amended(name, before, item, amendment) else return false
  units = @mass_units - before.mass().units + after.mass().units
  @total = delivery.round_total(@terms, @gauging, units) catch _ { return false }
  @mass_units = units
  @tanks[name] = after
  true
}

fn RunningGauging.amended(
  self,
  name: Str,
  before: RunningTank,
  item: Item,
  amendment: Amendment,
) -> RunningTank? {
  match (item, amendment) {
    (:reading(:depth), :empty) => RunningTank { contents: :empty }
    (:reading(:depth), :dip(dip)) => @dipped(name, dip)
    (:reading(:depth), :number(depth)) => @dipped(name, Dip { ..try before.dip(), depth })
    (:reading(:temperature), :number(temperature)) =>
      @dipped(name, Dip { ..try before.dip(), temperature })
    (:reading(:density), :number(density)) => @dipped(name, Dip { ..try before.dip(), density })
    (:stage(stage), :number(value)) => {
      var put_in = before.put_in
      put_in[stage] = value
      dip = before.dip() else return RunningTank { contents: :empty, put_in }
      @dipped(name, dip, put_in)
    }
    else => none
  }
}

fn RunningGauging.dipped(self, name: Str, dip: Dip, take put_in: PutIn = Map()) -> RunningTank? {
  own_tables = try @barge.tanks.get(name)
  working = tank.work_out(@terms, own_tables, @barge.vcf, @tilt, dip, put_in) catch _ {
    return none
  }

  RunningTank { contents: :fuel(dip, working), put_in }
}

// An empty tank's volumes and mass are each 0 unless they're put in, and none follows from another.
type RunningTank { contents: Contents, put_in: PutIn = Map() }

fn RunningTank.dip(self) -> Dip? {
  if @contents is :fuel(dip, _) { dip } else { none }
}

fn RunningTank.mass(self) -> Figure {
  match @contents {
    :empty => @put_in.get(:mass) else 0
    :fuel(_, working) => working.mass
  }
}

fn RunningTank.figure(self, item: Item) -> Value? {
  :fuel(dip, working) = @contents else return match item {
    :reading(:depth) => :empty
    :stage(stage) if stage is :observed_volume | :standard_volume | :mass =>
      :number(@put_in.get(stage) else 0)
    else => none
  }

  match item {
    :reading(:depth) => :number(dip.depth)
    :reading(:temperature) => :number(dip.temperature)
    :reading(:density) => :number(dip.density)
    :stage(:trim_correction) => :number(working.trim_correction.value)
    :stage(:list_correction) => :number(working.list_correction.value)
    :stage(:corrected_depth) => :number(working.corrected_depth)
    :stage(:observed_volume) => :number(working.observed_volume.value)
    :stage(:vcf) => :number(working.vcf.value)
    :stage(:standard_volume) => :number(working.standard_volume)
    :stage(:wcf) => :number(working.wcf)
    :stage(:mass) => :number(working.mass)
    :reading(:trim | :list) | :stage(:total) | :delivered => none
  }
}
