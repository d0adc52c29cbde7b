import ./readings
import ./samples { contract_text, readings_text, tables_text }

fn moved(given: Readings, label: Label, amount: Millionths) -> Readings {
  var changed = given
  edit gauging = if label.gauging == :opening { changed.opening } else { changed.closing }
  if label.item == :reading(:trim) { gauging.tilt.trim += amount }
  if label.item == :reading(:list) { gauging.tilt.list += amount }
  for edit one in gauging.tanks {
    if label.tank != one.name { continue }
    edit dip = one.dip else panic("an empty tank has no reading to step")
    if label.item == :reading(:depth) { dip.depth += amount }
    if label.item == :reading(:temperature) { dip.temperature += amount }
    if label.item == :reading(:density) { dip.density += amount }
  }

  changed
}

fn change_by_running_again(
  terms: Contract,
  barge: Tables,
  before: Readings,
  after: Readings,
) -> Millionths? {
  again = delivery.work_out(terms, barge, after) catch _ { return none }
  again.delivered() - delivery.work_out(terms, barge, before).delivered()
}

// These keep the corrected depth inside the example's tables, and reach the other readings' edges.
type Depth = Int where 120 <= it <= 5900
type Temperature = Int where 30 <= it <= 60
type Trim = Int where -1 <= it <= 2

test "each effect is what running again with that reading gives" (
  depth: Depth,
  temperature: Temperature,
  trim: Trim,
  mode: Round,
  starts_empty: Bool,
) {
  terms = contract.parse(contract_text.replace("half_up", mode.name))
  barge = tables.parse(tables_text)
  given = readings.parse(
    readings_text
      .replace("1412,44,", "{depth},{temperature},")
      .replace("0.75", "{trim}")
      .replace("1P,5230,45.5", if starts_empty { "1P,empty," } else { "1P,5230,45.5" })
  )

  found = of_each_reading(terms, barge, given, delivery.work_out(terms, barge, given))
  expect Set.of(found.map(effect => effect.label)).size == if starts_empty { 13 } else { 16 }
  for effect in found {
    lower = moved(given, effect.label, -effect.step)
    higher = moved(given, effect.label, effect.step)
    expect effect.lower == change_by_running_again(terms, barge, given, lower)
    expect effect.higher == change_by_running_again(terms, barge, given, higher)
  }
}

// The effect of a step in the opening depth of a tank that holds a tonne for each unit of depth,
// beside another that holds `other` tonnes.
fn depth_effect(depth: Figure, other: Figure) -> (Millionths?, Millionths?) {
  volumes = "depth,volume\n0,0\n999999.5,999999.5"
  barge =
    tables.parse("[volume A]\n{volumes}\n[volume B]\n{volumes}\n[vcf]\ntemperature,1001.1\n15,1")
  terms = contract.parse(contract_text)
  dips = "trim,0\nlist,0\ntank,depth,temperature,density\nA,{depth},15,1001.1\nB,{other},15,1001.1"
  given = readings.parse("[opening]\n{dips}\n[closing]\n{dips}")
  effect = of_each_reading(terms, barge, given, delivery.work_out(terms, barge, given))[2]
  (effect.lower, effect.higher)
}

test "a step is refused if it takes the reading or the total to a million" {
  expect depth_effect(500_000, 499_998) == (some(-1), some(1))
  expect depth_effect(500_000, 499_999) == (some(-1), none)
  expect depth_effect(999_999, 0) == (some(-1), none)
}
