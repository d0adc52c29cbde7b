// The running sheet, which starts as ours, and has other figures put into it in the sheet's order.
import ./contract { Contract }
import ./delivery { Contents, Delivery, Gauged, GaugingReadings, TankDip }
import ./figure { Figure, Millionths }
import ./item { Gauging, Item, Label }
import ./sheet { Value }
import ./tables { Tables }
import ./tank { Dip, PutIn, Tilt }

// What goes in at one line. An empty tank has no temperature or density, so it takes a whole dip.
pub type Amendment = number(Figure) | empty | dip(Dip)

// One total less another.
pub type Delivered = Millionths where -2_000_000 < it < 2_000_000

pub type Running {
  opening: RunningGauging,
  closing: RunningGauging,
  pub readonly delivered: Delivered,
}

pub fn Running.new(terms: Contract, barge: Tables, worked: Delivery) -> Running {
  Running {
    opening: RunningGauging.new(terms, barge, :opening, worked.opening),
    closing: RunningGauging.new(terms, barge, :closing, worked.closing),
    delivered: worked.delivered(),
  }
}

// Returns none if there's no such line, as there's no vcf for a tank that's now empty.
pub fn Running.figure(self, label: Label) -> Value? {
  match label.gauging {
    some(:opening) => @opening.figure(label)
    some(:closing) => @closing.figure(label)
    none => :number(@delivered)
  }
}

// Amends one line, and works the later ones out again. Returns the change in the delivered figure,
// or none if it's refused, and then nothing changes.
pub fn Running.put_in(edit self, label: Label, amendment: Amendment) -> Millionths? {
  before = @delivered
  if label.gauging is some(gauging) {
    edit part = if gauging == :opening { @opening } else { @closing }
    if not part.put_in(label, amendment) { return none }
    @delivered = @opening.total - @closing.total
  } else {
    :number(delivered) = amendment else return none
    @delivered = delivered
  }

  @delivered - before
}

// The masses' sum is kept, so that a departure in one tank doesn't have to visit the others.
type RunningGauging {
  terms: read Contract,
  barge: read Tables,
  gauging: Gauging,
  tilt: Tilt,
  tanks: Map<Text, RunningTank>,
  mass_units: i128,
  total: Figure,
}

fn RunningGauging.new(
  terms: Contract,
  barge: Tables,
  gauging: Gauging,
  gauged: Gauged,
) -> RunningGauging {
  from terms, barge

  var tanks = Map<Text, RunningTank>()
  for one in gauged.tanks { tanks[one.name] = RunningTank { contents: one.contents } }

  mass_units = tanks.values().sum(one => i128(one.mass().units))
  RunningGauging {
    terms,
    barge,
    gauging,
    tilt: gauged.tilt,
    tanks,
    mass_units,
    total: gauged.total,
  }
}

fn RunningGauging.figure(self, label: Label) -> Value? {
  if label.tank is some(name) { return (try @tanks.get(name)).figure(label.item) }
  match label.item {
    :reading(:trim) => :number(@tilt.trim)
    :reading(:list) => :number(@tilt.list)
    :stage(:total) => :number(@total)
    else => none
  }
}

// Returns false if it's refused.
fn RunningGauging.put_in(edit self, label: Label, amendment: Amendment) -> Bool {
  if label.tank is some(name) { return @amend_tank(name, label.item, amendment) }
  match (label.item, amendment) {
    (:reading(:trim), :number(trim)) => @gauge_at(Tilt { ..@tilt, trim })
    (:reading(:list), :number(list)) => @gauge_at(Tilt { ..@tilt, list })
    (:stage(:total), :number(total)) => {
      @total = total
      true
    }
    else => false
  }
}

fn RunningGauging.gauge_at(edit self, tilt: Tilt) -> Bool {
  tanks = @tanks.map((name, one) => TankDip { name, dip: one.dip() })
  gauged = delivery.gauge(@terms, @barge, @gauging, GaugingReadings { tilt, tanks }) catch _ {
    return false
  }

  self = RunningGauging.new(@terms, @barge, @gauging, gauged)
  true
}

fn RunningGauging.amend_tank(edit self, name: Str, item: Item, amendment: Amendment) -> Bool {
  before = @tanks.get(name) else return false
  after = @amended(name, before, item, amendment) else return false
  units = @mass_units - before.mass().units + after.mass().units
  @total = delivery.round_total(@terms, @gauging, units) catch _ { return false }
  @mass_units = units
  @tanks[name] = after
  true
}

fn RunningGauging.amended(
  self,
  name: Str,
  before: RunningTank,
  item: Item,
  amendment: Amendment,
) -> RunningTank? {
  match (item, amendment) {
    (:reading(:depth), :empty) => RunningTank { contents: :empty }
    (:reading(:depth), :dip(dip)) => @dipped(name, dip)
    (:reading(:depth), :number(depth)) => @dipped(name, Dip { ..try before.dip(), depth })
    (:reading(:temperature), :number(temperature)) =>
      @dipped(name, Dip { ..try before.dip(), temperature })
    (:reading(:density), :number(density)) => @dipped(name, Dip { ..try before.dip(), density })
    (:stage(stage), :number(value)) => {
      var put_in = before.put_in
      put_in[stage] = value
      dip = before.dip() else return RunningTank { contents: :empty, put_in }
      @dipped(name, dip, put_in)
    }
    else => none
  }
}

fn RunningGauging.dipped(self, name: Str, dip: Dip, take put_in: PutIn = Map()) -> RunningTank? {
  own_tables = try @barge.tanks.get(name)
  working = tank.work_out(@terms, own_tables, @barge.vcf, @tilt, dip, put_in) catch _ {
    return none
  }

  RunningTank { contents: :fuel(dip, working), put_in }
}

// An empty tank's volumes and mass are each 0 unless they're put in, and none follows from another.
type RunningTank { contents: Contents, put_in: PutIn = Map() }

fn RunningTank.dip(self) -> Dip? {
  if @contents is :fuel(dip, _) { dip } else { none }
}

fn RunningTank.mass(self) -> Figure {
  match @contents {
    :empty => @put_in.get(:mass) else 0
    :fuel(_, working) => working.mass
  }
}

fn RunningTank.figure(self, item: Item) -> Value? {
  :fuel(dip, working) = @contents else return match item {
    :reading(:depth) => :empty
    :stage(stage) if stage is :observed_volume | :standard_volume | :mass =>
      :number(@put_in.get(stage) else 0)
    else => none
  }

  match item {
    :reading(:depth) => :number(dip.depth)
    :reading(:temperature) => :number(dip.temperature)
    :reading(:density) => :number(dip.density)
    :stage(:trim_correction) => :number(working.trim_correction.value)
    :stage(:list_correction) => :number(working.list_correction.value)
    :stage(:corrected_depth) => :number(working.corrected_depth)
    :stage(:observed_volume) => :number(working.observed_volume.value)
    :stage(:vcf) => :number(working.vcf.value)
    :stage(:standard_volume) => :number(working.standard_volume)
    :stage(:wcf) => :number(working.wcf)
    :stage(:mass) => :number(working.mass)
    :reading(:trim | :list) | :stage(:total) | :delivered => none
  }
}
