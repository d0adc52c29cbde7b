import ./calculation { Calculation }
import ./samples { calculate, calculate_in_tonnes, contract_text, readings_text }

fn effects_of(ours: Calculation) -> List<Effect> {
  of_each_reading(ours.terms, ours.barge, ours.given, ours.worked)
}

fn moved(given: Readings, label: Label, amount: Millionths) -> Readings {
  var changed = given
  edit gauging = if label.gauging == :opening { changed.opening } else { changed.closing }
  if label.item == :reading(:trim) { gauging.tilt.trim += amount }
  if label.item == :reading(:list) { gauging.tilt.list += amount }
  for edit one in gauging.tanks {
    if label.tank != one.name { continue }
    edit dip = one.dip else panic("an empty tank has no reading to step")
    if label.item == :reading(:depth) { dip.depth += amount }
    if label.item == :reading(:temperature) { dip.temperature += amount }
    if label.item == :reading(:density) { dip.density += amount }
  }

  changed
}

fn change_by_running_again(ours: Calculation, changed: Readings) -> Millionths? {
  again = delivery.work_out(ours.terms, ours.barge, changed) catch _ { return none }
  again.delivered() - ours.worked.delivered()
}

// These keep the corrected depth inside the example's tables, and reach the other readings' edges.
type Depth = Int where 120 <= it <= 5900
type Temperature = Int where 30 <= it <= 60
type Trim = Int where -1 <= it <= 2

test "each effect is what running again with that reading gives" (
  depth: Depth,
  temperature: Temperature,
  trim: Trim,
  mode: Round,
  starts_empty: Bool,
) {
  ours = calculate(
    terms: contract_text.replace("half_up", mode.name),
    entered: readings_text
      .replace("1412,44,", "{depth},{temperature},")
      .replace("0.75", "{trim}")
      .replace("1P,5230,45.5", if starts_empty { "1P,empty," } else { "1P,5230,45.5" }),
  )

  found = effects_of(ours)
  expect Set.of(found.map(effect => effect.label)).size == if starts_empty { 13 } else { 16 }
  for effect in found {
    lower = moved(ours.given, effect.label, -effect.step)
    higher = moved(ours.given, effect.label, effect.step)
    expect effect.lower == change_by_running_again(ours, lower)
    expect effect.higher == change_by_running_again(ours, higher)
  }
}

// The effect of a step in the opening depth of a tank that holds a tonne for each unit of depth,
// beside another that holds `other` tonnes.
fn depth_effect(depth: Figure, other: Figure) -> (Millionths?, Millionths?) {
  effect = effects_of(calculate_in_tonnes([(depth, depth), (other, other)]))[2]
  (effect.lower, effect.higher)
}

test "a step is refused if it takes the reading or the total to a million" {
  expect depth_effect(500_000, 499_998) == (some(-1), some(1))
  expect depth_effect(500_000, 499_999) == (some(-1), none)
  expect depth_effect(999_999, 0) == (some(-1), none)
}
