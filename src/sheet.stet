// The barge's worksheet: one line for each figure, in the order that they're worked out.
import ./contract { Contract }
import ./delivery { Delivery, Gauged, GaugedTank }
import ./figure { Figure, Millionths, Step }
import ./item { Gauging, Item, Label, Reading, Stage }
import ./tank { Source }

// `step` sets how many places are printed. `source` is there for a stage that reads a table.
pub data Line { label: Label, value: Millionths, step: Step, source: Source? = none }

pub fn Line.printed(self) -> Text { figure.show(@value, @step) }

spec fn is_total(line: Line, gauging: Gauging) -> Bool {
  line.label.item == :stage(:total) and line.label.gauging == gauging
}

pub fn lines(terms: Contract, delivery: Delivery) -> List<Line> {
  // The sheet shows both totals, and it ends with their difference as the delivered figure.
  claim any line in result {
    is_total(line, :opening) and line.value == delivery.opening.total
  }

  claim any line in result {
    is_total(line, :closing) and line.value == delivery.closing.total
  }

  claim result.last() is some(last) and last.label.item == :delivered and every opening in result {
    every closing in result {
      if is_total(opening, :opening) and is_total(closing, :closing) {
        last.value.units == opening.value.units - closing.value.units
      }
    }
  }

  delivered = Line {
    label: Label { gauging: none, tank: none, item: :delivered },
    value: delivery.delivered(),
    step: terms.rounding(:total).step,
  }

  gauging_lines(terms, :opening, delivery.opening)
    + gauging_lines(terms, :closing, delivery.closing)
    + [delivered]
}

fn gauging_lines(terms: Contract, gauging: Gauging, gauged: Gauged) -> List<Line> {
  claim any line in result { is_total(line, gauging) }
  claim every line in result {
    line.label.gauging == gauging
      and if line.label.item == :stage(:total) { line.value == gauged.total }
  }

  place = Place { terms, gauging, tank: none }
  var found: List<Line> = [
    place.reading(:trim, gauged.tilt.trim),
    place.reading(:list, gauged.tilt.list),
  ]
  for one in gauged.tanks { found.append(tank_lines(terms, gauging, one)) }
  found.push(place.stage(:total, gauged.total))
  found
}

fn tank_lines(terms: Contract, gauging: Gauging, gauged: GaugedTank) -> List<Line> {
  claim every line in result {
    line.label.gauging == gauging and line.label.item != :stage(:total)
  }

  place = Place { terms, gauging, tank: gauged.name }
  working = gauged.working
  [
    place.reading(:depth, gauged.dip.depth),
    place.reading(:temperature, gauged.dip.temperature),
    place.reading(:density, gauged.dip.density),
    place.stage(:trim_correction, working.trim_correction.value, working.trim_correction.source),
    place.stage(:list_correction, working.list_correction.value, working.list_correction.source),
    place.stage(:corrected_depth, working.corrected_depth),
    place.stage(:observed_volume, working.observed_volume.value, working.observed_volume.source),
    place.stage(:vcf, working.vcf.value, working.vcf.source),
    place.stage(:standard_volume, working.standard_volume),
    place.stage(:wcf, working.wcf),
    place.stage(:mass, working.mass),
  ]
}

// Makes the lines for one tank, or for a gauging as a whole.
type Place { terms: read Contract, gauging: Gauging, tank: Str? }

fn Place.label(self, item: Item) -> Label { Label { gauging: @gauging, tank: @tank, item } }

fn Place.reading(self, reading: Reading, value: Figure) -> Line {
  Line { label: @label(:reading(reading)), value, step: @terms.step(reading) }
}

fn Place.stage(self, stage: Stage, value: Figure, source: Source? = none) -> Line {
  Line { label: @label(:stage(stage)), value, step: @terms.rounding(stage).step, source }
}
