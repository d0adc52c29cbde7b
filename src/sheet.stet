// The barge's worksheet: one line for each figure, in the order that they're worked out.
import ./contract { Contract }
import ./delivery { Delivery, Gauged, GaugedTank }
import ./figure { Figure, Millionths, Step }
import ./item { Gauging, Item, Label, Reading, Stage }
import ./tank { LookedUp, Source, Tilt }

// Only a depth can be `empty`, which is equal to no number.
pub type Value = number(Millionths) | empty

// `step` sets how many places are printed. `source` is there for a stage that reads a table.
pub data Line { label: Label, value: Value, step: Step, source: Source? = none }

pub fn Line.printed(self) -> Text {
  match @value {
    :number(number) => figure.show(number, @step)
    :empty => "empty"
  }
}

spec fn is_total(line: Line, gauging: Gauging) -> Bool {
  line.label.item == :stage(:total) and line.label.gauging == gauging
}

pub spec fn has_tank(sheet: [Line], name: Text) -> Bool {
  any line in sheet { line.label.tank == name }
}

spec fn is_among(name: Text, tanks: [GaugedTank]) -> Bool {
  any one in tanks { one.name == name }
}

// What a line has to hold, however many places it's printed with.
pub spec data Expected { label: Label, value: Value, source: Source? }

spec fn expected(gauging: Gauging, tank: Text?, item: Item, value: Value) -> Expected {
  Expected { label: Label { gauging, tank, item }, value, source: none }
}

spec fn are_shown(sheet: [Line], figures: [Expected]) -> Bool {
  sheet.size == figures.size and every i, line in sheet {
    line.label == figures[i].label
      and line.value == figures[i].value
      and line.source == figures[i].source
  }
}

// A tank's readings, and then its stages in the order that they're worked out.
spec fn tank_figures(gauging: Gauging, gauged: GaugedTank) -> [Expected] {
  name = gauged.name
  :fuel(dip, working) = gauged.contents else return [
    expected(gauging, name, :reading(:depth), :empty),
    expected(gauging, name, :stage(:observed_volume), :number(0)),
    expected(gauging, name, :stage(:standard_volume), :number(0)),
    expected(gauging, name, :stage(:mass), :number(0)),
  ]

  [
    expected(gauging, name, :reading(:depth), :number(dip.depth)),
    expected(gauging, name, :reading(:temperature), :number(dip.temperature)),
    expected(gauging, name, :reading(:density), :number(dip.density)),
    from_table(gauging, name, :trim_correction, working.trim_correction),
    from_table(gauging, name, :list_correction, working.list_correction),
    expected(gauging, name, :stage(:corrected_depth), :number(working.corrected_depth)),
    from_table(gauging, name, :observed_volume, working.observed_volume),
    from_table(gauging, name, :vcf, working.vcf),
    expected(gauging, name, :stage(:standard_volume), :number(working.standard_volume)),
    expected(gauging, name, :stage(:wcf), :number(working.wcf)),
    expected(gauging, name, :stage(:mass), :number(working.mass)),
  ]
}

spec fn from_table(gauging: Gauging, tank: Text, stage: Stage, found: LookedUp) -> Expected {
  Expected { ..expected(gauging, tank, :stage(stage), :number(found.value)), source: found.source }
}

// A gauging starts with its trim and list, and then has each tank's figures in turn.
pub spec fn figures_before_total(gauging: Gauging, tilt: Tilt, tanks: [GaugedTank]) -> [Expected] {
  last = tanks.last() else return [
    expected(gauging, none, :reading(:trim), :number(tilt.trim)),
    expected(gauging, none, :reading(:list), :number(tilt.list)),
  ]

  figures_before_total(gauging, tilt, tanks[..tanks.size - 1]) + tank_figures(gauging, last)
}

spec fn gauging_figures(gauging: Gauging, gauged: Gauged) -> [Expected] {
  figures_before_total(gauging, gauged.tilt, gauged.tanks)
    + [expected(gauging, none, :stage(:total), :number(gauged.total))]
}

// Whether the sheet is the opening gauging, the closing one, and the delivered figure.
pub spec fn is_sheet_of(sheet: [Line], delivery: Delivery) -> Bool {
  figures =
    gauging_figures(:opening, delivery.opening) + gauging_figures(:closing, delivery.closing)

  sheet.last() is some(last)
    and are_shown(sheet[..sheet.size - 1], figures)
    and last.label == Label { gauging: none, tank: none, item: :delivered }
    and last.value is :number(delivered)
    and delivered.units == delivery.opening.total.units - delivery.closing.total.units
}

pub fn lines(terms: Contract, delivery: Delivery) -> List<Line> {
  claim is_sheet_of(result, delivery)

  // A customer's figure is never held against two of ours.
  claim if delivery.opening.has_distinct_tanks() and delivery.closing.has_distinct_tanks() {
    result.all_distinct(line => line.label)
  }

  // A tank is on the sheet just when it was gauged.
  claim every name: Text {
    has_tank(result, name)
      == (is_among(name, delivery.opening.tanks) or is_among(name, delivery.closing.tanks))
  }

  // The sheet shows both totals, and it ends with their difference as the delivered figure.
  claim any line in result {
    is_total(line, :opening) and line.value == :number(delivery.opening.total)
  }

  claim any line in result {
    is_total(line, :closing) and line.value == :number(delivery.closing.total)
  }

  claim result.last() is some(last) and last.label.item == :delivered and every opening in result {
    every closing in result {
      if is_total(opening, :opening) and is_total(closing, :closing) {
        (last.value, opening.value, closing.value)
            is (:number(difference), :number(before), :number(after))
          and difference.units == before.units - after.units
      }
    }
  }

  delivered = Line {
    label: Label.delivered(),
    value: :number(delivery.delivered()),
    step: terms.rounding(:total).step,
  }

  gauging_lines(terms, :opening, delivery.opening)
    + gauging_lines(terms, :closing, delivery.closing)
    + [delivered]
}

fn gauging_lines(terms: Contract, gauging: Gauging, gauged: Gauged) -> List<Line> {
  claim are_shown(result, gauging_figures(gauging, gauged))
  claim every name: Text { has_tank(result, name) == is_among(name, gauged.tanks) }
  claim if gauged.has_distinct_tanks() { result.all_distinct(line => line.label) }
  claim any line in result { is_total(line, gauging) }
  claim every line in result {
    line.label.gauging == gauging
      and if line.label.item == :stage(:total) { line.value == :number(gauged.total) }
  }

  place = Place { terms, gauging, tank: none }
  var found: List<Line> = [
    place.reading(:trim, :number(gauged.tilt.trim)),
    place.reading(:list, :number(gauged.tilt.list)),
  ]
  for done, one in gauged.tanks {
    invariant are_shown(found, figures_before_total(gauging, gauged.tilt, gauged.tanks[..done]))
    invariant every name: Text {
      has_tank(found, name) == is_among(name, gauged.tanks[..done])
    }

    invariant if gauged.has_distinct_tanks() { found.all_distinct(line => line.label) }

    found.append(tank_lines(terms, gauging, one))
  }

  found.push(place.stage(:total, gauged.total))
  found
}

fn tank_lines(terms: Contract, gauging: Gauging, gauged: GaugedTank) -> List<Line> {
  claim are_shown(result, tank_figures(gauging, gauged))
  claim has_tank(result, gauged.name) and result.all_distinct(line => line.label)
  claim every line in result {
    line.label.gauging == gauging
      and line.label.tank == gauged.name
      and line.label.item != :stage(:total)
  }

  place = Place { terms, gauging, tank: gauged.name }
  :fuel(dip, working) = gauged.contents else return [
    place.reading(:depth, :empty),
    place.stage(:observed_volume, 0),
    place.stage(:standard_volume, 0),
    place.stage(:mass, 0),
  ]

  [
    place.reading(:depth, :number(dip.depth)),
    place.reading(:temperature, :number(dip.temperature)),
    place.reading(:density, :number(dip.density)),
    place.stage(:trim_correction, working.trim_correction.value, working.trim_correction.source),
    place.stage(:list_correction, working.list_correction.value, working.list_correction.source),
    place.stage(:corrected_depth, working.corrected_depth),
    place.stage(:observed_volume, working.observed_volume.value, working.observed_volume.source),
    place.stage(:vcf, working.vcf.value, working.vcf.source),
    place.stage(:standard_volume, working.standard_volume),
    place.stage(:wcf, working.wcf),
    place.stage(:mass, working.mass),
  ]
}

// Makes the lines for one tank, or for a gauging as a whole.
type Place { terms: read Contract, gauging: Gauging, tank: Str? }

fn Place.label(self, item: Item) -> Label { Label { gauging: @gauging, tank: @tank, item } }

fn Place.reading(self, reading: Reading, value: Value) -> Line {
  Line { label: @label(:reading(reading)), value, step: @terms.step(reading) }
}

fn Place.stage(self, stage: Stage, value: Figure, source: Source? = none) -> Line {
  Line {
    label: @label(:stage(stage)),
    value: :number(value),
    step: @terms.rounding(stage).step,
    source,
  }
}
