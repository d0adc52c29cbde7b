// The customer's worksheet, and where it first parts from the barge's.
import ./figure { Millionths }
import ./form { Entry }
import ./input { Mistake }
import ./item { Label }
import ./sheet { Line, Value }

// `value` is none for a number with more digits than any figure of ours, as an unrounded cell of a
// spreadsheet has. That's a disagreement to report, and not a mistake in the file.
pub data Stated { written: Text, value: Value?, line: Int }

pub type Worksheet = Map<Label, Stated>

spec fn value_of(entry: Entry) -> Value? {
  if entry.label.item == :reading(:depth) and entry.written == "empty" { return :empty }
  :number(try Millionths.read(entry.written))
}

pub fn parse(text: Str, ours: [Line]) -> Worksheet {
  // There's at least one figure that the comparison won't pass over.
  claim if succeeds {
    any label, _ in result { has_label(ours, label) or not is_of_empty_tank(ours, label) }
  }

  // Every figure on their form is kept for the comparison.
  claim if succeeds and form.parse(text) returns entries {
    every entry in entries {
      result.get(entry.label) is some(stated) and stated.value == value_of(entry)
    }
  }

  var theirs = Map<Label, Stated>()
  for entry in form.parse(text) {
    value = parse_value(entry)
    theirs[entry.label] = Stated { written: entry.written, value, line: entry.line }
  }

  if is_all_passed_over(ours, theirs) {
    fail Mistake { line: none, message: "there are no figures to compare" }
  }

  theirs
}

fn is_all_passed_over(ours: [Line], theirs: Worksheet) -> Bool {
  // Nearly every worksheet has one of our lines, and that's quicker to find than building Labels.
  if ours.any(line => theirs.has(line.label)) { return false }

  labels = Labels.on(ours)
  theirs.all((label, _) => labels.treatment(label) == :passed_over)
}

fn parse_value(entry: Entry) -> Value? {
  if entry.says_empty() { return :empty }
  if not is_number(entry.written) {
    fail entry.mistake("expected a number, but found \"{entry.written}\"")
  }

  :number(try Millionths.read(entry.written))
}

// A Decimal can't be read with a longer exponent, so an equal figure would seem to differ.
const max_exponent_digits = 3

fn is_number(written: Str) -> Bool {
  lower = written.lower_ascii()
  exponent = lower.cut('e').1 else ""
  lower.to_float() is not none and exponent.bytes.count(b => b.is_digit()) <= max_exponent_digits
}

// What becomes of one of the customer's figures.
type Treatment =
  | compared     // We have a line for it, which may be one of an empty tank's four.
  | passed_over  // Its tank is empty on our sheet, so we have no vcf, say, to hold it against.
  | not_gauged   // Its tank isn't on our sheet.

// The labels on our sheet: all of them, and those of the depths that are `empty`.
type Labels { all: Set<Label>, empty_depths: Set<Label> }

fn Labels.on(ours: [Line]) -> Labels {
  claim every label: Label {
    match result.treatment(label) {
      :compared => has_label(ours, label)
      :passed_over => not has_label(ours, label) and is_of_empty_tank(ours, label)
      :not_gauged => not has_label(ours, label) and not is_of_empty_tank(ours, label)
    }
  }

  Labels { all: Set.of(ours.map(line => line.label)), empty_depths: empty_depths_of(ours) }
}

fn Labels.treatment(self, label: Label) -> Treatment {
  if @all.has(label) { return :compared }

  // It's the depth of the same tank, in the same gauging, that says whether the tank is empty.
  depth = Label { ..label, item: :reading(:depth) }
  if @empty_depths.has(depth) { :passed_over } else { :not_gauged }
}

fn empty_depths_of(ours: [Line]) -> Set<Label> {
  claim every label: Label {
    result.has(label) == any line in ours { line.value == :empty and line.label == label }
  }

  Set.of(ours.filter_map(line => if line.value is :empty { some(line.label) } else { none }))
}

pub type Verdict = agrees | not_on_our_sheet(Label, Stated) | differs(index: Size, Stated)

// A line that the customer leaves out is no disagreement.
pub spec fn is_undisputed(line: Line, theirs: Worksheet) -> Bool {
  if theirs.get(line.label) is some(stated) { stated.value == line.value }
}

spec fn has_label(ours: [Line], label: Label) -> Bool {
  any line in ours { line.label == label }
}

// Whether the figure is of a tank that we have as empty, in that gauging.
spec fn is_of_empty_tank(ours: [Line], label: Label) -> Bool {
  any line in ours {
    line.value == :empty and line.label == Label { ..label, item: :reading(:depth) }
  }
}

// A tank that we didn't gauge comes first, since then the sheets differ before any arithmetic.
pub fn compare(ours: [Line], theirs: Worksheet) -> Verdict {
  claim match result {
    :agrees => ours.all(line => is_undisputed(line, theirs))
    :not_on_our_sheet(label, stated) => theirs.get(label) == stated
      and not has_label(ours, label)
      and not is_of_empty_tank(ours, label)
    :differs(index, stated) => index < ours.size
      and theirs.get(ours[index].label) == stated
      and stated.value != ours[index].value
      and ours[..index].all(line => is_undisputed(line, theirs))
  }

  // No figure of theirs is passed over on the way to an agreement, unless it's of an empty tank and
  // we have no line for it.
  claim if result is :agrees {
    every label, stated in theirs {
      if has_label(ours, label) or not is_of_empty_tank(ours, label) {
        any line in ours { line.label == label and stated.value == line.value }
      }
    }
  }

  labels = Labels.on(ours)
  for label, stated in theirs {
    if labels.treatment(label) == :not_gauged { return :not_on_our_sheet(label, stated) }
  }

  for index, line in ours {
    if theirs.get(line.label) is some(stated) and stated.value != line.value {
      return :differs(index, stated)
    }
  }

  :agrees
}

pub fn count_left_out(ours: [Line], theirs: Worksheet) -> Int {
  ours.count(line => not theirs.has(line.label))
}
