// All the wording: the sheet, what each tank gained or gave, the effects of a step, the comparison,
// the reconciliation, and why a delivery is refused.
import unicode
import ./by_tank { Breakdown, Gain }
import ./customer { Verdict, Worksheet }
import ./delivery
import ./effects { Effect }
import ./figure { Millionths, Step, show, show_units }
import ./grid { Outside }
import ./item { Label }
import ./reconcile { Reconciliation }
import ./sheet { Line }
import ./tables { Kind }
import ./tank

// Puts a blank line between the parts of the output. A part that has nothing to say is "".
pub fn join_parts(take parts: List<Text>) -> Text {
  var output = ""
  for part in take parts {
    if output.is_empty() { output = part } else if not part.is_empty() { output.add("\n{part}") }
  }

  output
}

pub fn worksheet(lines: [Line]) -> Text {
  var rows: List<List<Text>> = [["line", "figure", "value"]]
  for index, line in lines {
    if index > 0 and starts_group(lines[index - 1], line) { rows.push([]) }
    rows.push([
      "{index + 1}",
      line.label.text(),
      line.printed(),
      line.label.item.unit(),
      note(line),
    ])
  }

  tabulate(rows, [:right, :left, :right])
}

fn starts_group(previous: Line, line: Line) -> Bool {
  previous.label.gauging != line.label.gauging or previous.label.tank != line.label.tank
}

fn note(line: Line) -> Text {
  if line.label.item == :delivered and line.value is :number(tonnes) and tonnes < 0 {
    return "the barge gained fuel: are the gaugings swapped?"
  }

  match line.source {
    some(:entry(entry)) if line.value == :number(entry) => "table entry"
    some(:entry(entry)) => "table entry {show(entry)}, then rounded"
    some(:interpolated) => "interpolated"
    some(:no_table) => "no table"
    some(:in_volume_table) => "the volume table allows for trim"
    some(:put_in) | none => ""
  }
}

pub fn not_gauged(tanks: [Text]) -> Text {
  tanks.map(name => "Not gauged, so not counted: {name}\n").join("")
}

// `mass_step` is what the masses are rounded to.
pub fn gains(found: [Gain], mass_step: Step) -> Text {
  var text = ""
  for gain in found {
    text.add("Gained {show(gain.tonnes, mass_step)} t, so check its readings: {gain.tank}\n")
  }

  text
}

// `total_step` is what the totals are rounded to.
pub fn breakdown(found: Breakdown, total_step: Step) -> Text {
  var rows = List<List<Text>>()
  for share in found.shares { rows.push([share.tank, show(share.tonnes, total_step)]) }

  // No tank's name starts with a bracket, so this can't be taken for a tank's row.
  if found.rounding_units != 0 {
    rows.push(["[rounding]", show_units(found.rounding_units, total_step)])
  }

  rows.push(["delivered", show(found.delivered, total_step)])
  "What each tank gave, in tonnes:\n" + tabulate(rows, [:left, :right])
}

// `total_step` is what the totals are rounded to.
pub fn step_effects(found: [Effect], total_step: Step) -> Text {
  var rows: List<List<Text>> = [["reading", "step", "lower", "higher"]]
  for effect in found {
    lower = change(effect.lower, total_step)
    higher = change(effect.higher, total_step)
    rows.push([effect.label.text(), show(effect.step), lower, higher])
  }

  "Change in the delivered mass, in tonnes, if one reading were a step lower or higher:\n"
    + tabulate(rows, [:left, :right, :right, :right])
}

fn change(tonnes: Millionths?, step: Step) -> Text {
  amount = tonnes else return "refused"
  if amount > 0 { "+{show(amount, step)}" } else { show(amount, step) }
}

pub fn comparison(verdict: Verdict, ours: [Line], theirs: Worksheet) -> Text {
  proved require if verdict is :differs(index, _) { index < ours.size }

  match verdict {
    :agrees => agreement(ours, theirs)
    :not_on_our_sheet(label, stated) =>
      "The customer's worksheet first disagrees at a tank that we didn't gauge.\n"
        + "Line {stated.line} of their file has {label.text()} {stated.written}.\n"
    :differs(index, stated) => difference(ours[index], index + 1, stated)
      + lines_left_out(customer.count_left_out(ours[..index], theirs))
  }
}

fn agreement(ours: [Line], theirs: Worksheet) -> Text {
  compared = ours.size - customer.count_left_out(ours, theirs)
  verdict =
    "The customer's worksheet agrees on all that it gives: {compared} of {ours.size} lines.\n"
  if theirs.has(Label.delivered()) { return verdict }
  verdict + "It gives no delivered figure, so the quantity isn't agreed yet.\n"
}

fn difference(line: Line, number: Int, stated: customer.Stated) -> Text {
  rows: List<List<Text>> = [
    ["", "ours", line.printed()],
    ["", "theirs", stated.written, "(line {stated.line} of their file)"],
  ]

  "The customer's worksheet first disagrees at line {number}, {line.label.text()}:\n"
    + tabulate(rows, [:left, :left, :right])
}

fn lines_left_out(count: Int) -> Text {
  if count == 0 { return "" }
  "It leaves out {count.with_noun("earlier line", "earlier lines")}, which couldn't be compared.\n"
}

// `total_step` is what the totals are rounded to.
pub fn reconciliation(found: Reconciliation, total_step: Step) -> Text {
  if found.departures.is_empty() { return "" }

  var rows: List<List<Text>> = [["line", "figure", "expected", "theirs", "worth"]]
  for departure in found.departures {
    rows.push([
      "{departure.index + 1}",
      departure.expected.label.text(),
      departure.expected.printed(),
      departure.stated.written,
      change(departure.worth, total_step),
    ])
  }

  "Where their worksheet departs, and what each departure is worth in tonnes delivered:\n"
    + tabulate(rows, [:right, :left, :right, :right, :right])
    + "Our {show(found.start, total_step)} t becomes {show(found.end, total_step)} t, "
    + "a change of {change(found.change(), total_step)} t.\n"
}

// Empty cells at the end of a row would leave spaces after it.
fn tabulate(rows: [List<Text>], alignments: [unicode.Align]) -> Text {
  unicode.format_table(rows, alignments).lines().map(line => "{line.trim_end()}\n").join("")
}

pub fn refusal(why: delivery.Refusal) -> Text {
  match why {
    :unknown_tank(gauging, name) => "{gauging.name} {name}: there's no [volume {name}] table"
    :in_tank(gauging, name, reason) => "{gauging.name} {name}: {tank_refusal(name, reason)}"
    :total_too_large(gauging) => "{gauging.name} total reaches a million, which is too large"
  }
}

fn tank_refusal(name: Str, why: tank.Refusal) -> Text {
  match why {
    :outside(kind, outside) => outside_table(reading_name(kind, outside), name, kind, outside)
    :dip_outside_volume_table(outside) => outside_table("depth", name, :volume, outside)
    :no_table_for_tilt(kind, tilt) =>
      "{kind.name} {show(tilt)} isn't 0, and there's no [{kind.name} {name}] table"
    :lighter_than_air(density) => "density {show(density)} is no heavier than air: give it in kg/m3"
    :too_large(stage) => "{stage.name} reaches a million, which is too large"
  }
}

fn reading_name(kind: Kind, outside: Outside) -> Str {
  match outside.direction {
    :row if kind == :volume => "corrected_depth"
    :row => kind.row_name
    :column => kind.column_name
  }
}

fn outside_table(reading: Str, name: Str, kind: Kind, outside: Outside) -> Text {
  title = if kind == :vcf { "vcf" } else { "{kind.name} {name}" }
  range = "{show(outside.lowest)} to {show(outside.highest)}"
  "{reading} {show(outside.reading)} is outside the [{title}] table, which runs from {range}"
}
