import ./delivery { Readings }
import ./readings
import ./samples { contract_text, readings_text, tables_text }

fn moved(given: Readings, label: Label, amount: Millionths) -> Readings {
  var changed = given
  edit gauging = if label.gauging == :opening { changed.opening } else { changed.closing }
  if label.item == :reading(:trim) { gauging.tilt.trim += amount }
  if label.item == :reading(:list) { gauging.tilt.list += amount }
  for edit one in gauging.tanks {
    if label.tank != one.name { continue }
    if label.item == :reading(:depth) { one.dip.depth += amount }
    if label.item == :reading(:temperature) { one.dip.temperature += amount }
    if label.item == :reading(:density) { one.dip.density += amount }
  }

  changed
}

fn change_by_running_again(
  terms: Contract,
  barge: Tables,
  before: Readings,
  after: Readings,
) -> Millionths? {
  again = delivery.work_out(terms, barge, after) catch _ { return none }
  again.delivered() - delivery.work_out(terms, barge, before).delivered()
}

// These keep the corrected depth inside the example's tables, and reach the other readings' edges.
type Depth = Int where 120 <= it <= 5900
type Temperature = Int where 30 <= it <= 60
type Trim = Int where -1 <= it <= 2

test "each effect is what running again with that reading gives" (
  depth: Depth,
  temperature: Temperature,
  trim: Trim,
  mode: Round,
) {
  terms = contract.parse(contract_text.replace("half_up", mode.name))
  barge = tables.parse(tables_text)
  given = readings.parse(
    readings_text.replace("1412,44,", "{depth},{temperature},").replace("0.75", "{trim}")
  )

  found = of_each_reading(terms, barge, delivery.work_out(terms, barge, given))
  expect Set.of(found.map(effect => effect.label)).size == 16
  for effect in found {
    lower = moved(given, effect.label, -effect.step)
    higher = moved(given, effect.label, effect.step)
    expect effect.lower == change_by_running_again(terms, barge, given, lower)
    expect effect.higher == change_by_running_again(terms, barge, given, higher)
  }
}
