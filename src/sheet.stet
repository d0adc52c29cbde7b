// The barge's worksheet: one line for each figure, in the order that they're worked out.
import ./contract { Contract }
import ./delivery { Delivery, Gauged, GaugedTank }
import ./figure { Figure, Millionths, Step }
import ./item { Gauging, Item, Label, Reading, Stage }
import ./tank { LookedUp, Source }

// `step` sets how many places are printed. `source` is there for a stage that reads a table.
pub data Line { label: Label, value: Millionths, step: Step, source: Source? = none }

pub fn Line.printed(self) -> Text { figure.show(@value, @step) }

spec fn is_total(line: Line, gauging: Gauging) -> Bool {
  line.label.item == :stage(:total) and line.label.gauging == gauging
}

pub spec fn has_tank(sheet: [Line], name: Text) -> Bool {
  any line in sheet { line.label.tank == name }
}

// A tank's three readings, and then its stages in the order that they're worked out.
spec fn tank_item(position: Int) -> Item {
  match position {
    0 => :reading(:depth)
    1 => :reading(:temperature)
    2 => :reading(:density)
    3 => :stage(:trim_correction)
    4 => :stage(:list_correction)
    5 => :stage(:corrected_depth)
    6 => :stage(:observed_volume)
    7 => :stage(:vcf)
    8 => :stage(:standard_volume)
    9 => :stage(:wcf)
    else => :stage(:mass)
  }
}

const lines_in_tank = 11

spec fn shows(line: Line, looked_up: LookedUp) -> Bool {
  line.value == looked_up.value and line.source == looked_up.source
}

// Whether the line has this tank's name, and the figure of its that `item` names.
spec fn is_tank_line(line: Line, gauging: Gauging, gauged: GaugedTank, item: Item) -> Bool {
  working = gauged.working

  line.label == Label { gauging, tank: gauged.name, item } and match item {
    :reading(:depth) => line.value == gauged.dip.depth
    :reading(:temperature) => line.value == gauged.dip.temperature
    :reading(:density) => line.value == gauged.dip.density
    :stage(:trim_correction) => shows(line, working.trim_correction)
    :stage(:list_correction) => shows(line, working.list_correction)
    :stage(:corrected_depth) => line.value == working.corrected_depth
    :stage(:observed_volume) => shows(line, working.observed_volume)
    :stage(:vcf) => shows(line, working.vcf)
    :stage(:standard_volume) => line.value == working.standard_volume
    :stage(:wcf) => line.value == working.wcf
    :stage(:mass) => line.value == working.mass
    :reading(:trim | :list) | :stage(:total) | :delivered => false
  }
}

spec fn is_gauging_line(line: Line, gauging: Gauging, item: Item, value: Figure) -> Bool {
  line.label == Label { gauging, tank: none, item } and line.value == value
}

spec fn line_count(gauged: Gauged) -> Int { 2 + lines_in_tank * gauged.tanks.size + 1 }

// Whether the line belongs at `index` of a gauging, which has its trim and list, then each tank's
// lines in turn, and then its total.
spec fn belongs_at(line: Line, index: Int, gauging: Gauging, gauged: Gauged) -> Bool {
  if index == 0 {
    return is_gauging_line(line, gauging, :reading(:trim), gauged.tilt.trim)
  }

  if index == 1 {
    return is_gauging_line(line, gauging, :reading(:list), gauged.tilt.list)
  }

  if index == line_count(gauged) - 1 {
    return is_gauging_line(line, gauging, :stage(:total), gauged.total)
  }

  gauged.tanks.get((index - 2) / lines_in_tank) is some(one)
    and is_tank_line(line, gauging, one, tank_item((index - 2) % lines_in_tank))
}

// Whether the sheet is the opening gauging, the closing one, and the delivered figure.
pub spec fn is_sheet_of(sheet: [Line], delivery: Delivery) -> Bool {
  closing_start = line_count(delivery.opening)
  last = closing_start + line_count(delivery.closing)

  sheet.size == last + 1
    and sheet[last].label == Label { gauging: none, tank: none, item: :delivered }
    and sheet[last].value.units == delivery.opening.total.units - delivery.closing.total.units
    and every i in 0..last {
      if i < closing_start {
        belongs_at(sheet[i], i, :opening, delivery.opening)
      } else {
        belongs_at(sheet[i], i - closing_start, :closing, delivery.closing)
      }
    }
}

pub fn lines(terms: Contract, delivery: Delivery) -> List<Line> {
  claim is_sheet_of(result, delivery)

  // A customer's figure is never held against two of ours.
  claim if delivery.opening.has_distinct_tanks() and delivery.closing.has_distinct_tanks() {
    result.all_distinct(line => line.label)
  }

  // The sheet shows both totals, and it ends with their difference as the delivered figure.
  claim any line in result {
    is_total(line, :opening) and line.value == delivery.opening.total
  }

  claim any line in result {
    is_total(line, :closing) and line.value == delivery.closing.total
  }

  claim result.last() is some(last) and last.label.item == :delivered and every opening in result {
    every closing in result {
      if is_total(opening, :opening) and is_total(closing, :closing) {
        last.value.units == opening.value.units - closing.value.units
      }
    }
  }

  delivered = Line {
    label: Label.delivered(),
    value: delivery.delivered(),
    step: terms.rounding(:total).step,
  }

  gauging_lines(terms, :opening, delivery.opening)
    + gauging_lines(terms, :closing, delivery.closing)
    + [delivered]
}

fn gauging_lines(terms: Contract, gauging: Gauging, gauged: Gauged) -> List<Line> {
  claim result.size == line_count(gauged)
  claim every i, line in result { belongs_at(line, i, gauging, gauged) }
  claim any line in result { is_total(line, gauging) }
  claim every line in result {
    line.label.gauging == gauging
      and if line.label.item == :stage(:total) { line.value == gauged.total }
  }

  place = Place { terms, gauging, tank: none }
  var found: List<Line> = [
    place.reading(:trim, gauged.tilt.trim),
    place.reading(:list, gauged.tilt.list),
  ]
  for one in gauged.tanks { found.append(tank_lines(terms, gauging, one)) }

  found.push(place.stage(:total, gauged.total))
  found
}

fn tank_lines(terms: Contract, gauging: Gauging, gauged: GaugedTank) -> List<Line> {
  claim result.size == lines_in_tank
  claim every i, line in result { is_tank_line(line, gauging, gauged, tank_item(i)) }
  claim every line in result {
    line.label.gauging == gauging and line.label.item != :stage(:total)
  }

  place = Place { terms, gauging, tank: gauged.name }
  working = gauged.working
  [
    place.reading(:depth, gauged.dip.depth),
    place.reading(:temperature, gauged.dip.temperature),
    place.reading(:density, gauged.dip.density),
    place.stage(:trim_correction, working.trim_correction.value, working.trim_correction.source),
    place.stage(:list_correction, working.list_correction.value, working.list_correction.source),
    place.stage(:corrected_depth, working.corrected_depth),
    place.stage(:observed_volume, working.observed_volume.value, working.observed_volume.source),
    place.stage(:vcf, working.vcf.value, working.vcf.source),
    place.stage(:standard_volume, working.standard_volume),
    place.stage(:wcf, working.wcf),
    place.stage(:mass, working.mass),
  ]
}

// Makes the lines for one tank, or for a gauging as a whole.
type Place { terms: read Contract, gauging: Gauging, tank: Str? }

fn Place.label(self, item: Item) -> Label { Label { gauging: @gauging, tank: @tank, item } }

fn Place.reading(self, reading: Reading, value: Figure) -> Line {
  Line { label: @label(:reading(reading)), value, step: @terms.step(reading) }
}

fn Place.stage(self, stage: Stage, value: Figure, source: Source? = none) -> Line {
  Line { label: @label(:stage(stage)), value, step: @terms.rounding(stage).step, source }
}
