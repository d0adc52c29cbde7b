// Our own side of a delivery: what our three files say, and the sheet that's worked out from them.
import ./contract { Contract }
import ./delivery { Delivery, Readings }
import ./sheet { Line }
import ./tables { Tables }

pub type Calculation {
  pub readonly terms: Contract,
  pub readonly barge: Tables,
  pub readonly given: Readings,
  pub readonly worked: Delivery,
  pub readonly lines: List<Line>,
}
  claim has_each_tank_once(@given)
  claim delivery.is_delivery(@worked, @terms, @barge, @given)
  claim sheet.is_sheet_of(@lines, @worked) and @lines.all_distinct(line => line.label)

  // A tank is on the sheet just when it was gauged.
  claim every name: Text {
    sheet.has_tank(@lines, name) == any one in @worked.opening.tanks { one.name == name }
  }

// Whether both gaugings have the same tanks, in the same order, and neither has one twice.
spec fn has_each_tank_once(given: Readings) -> Bool {
  given.opening.tanks.all_distinct(one => one.name)
    and given.closing.tanks.all_distinct(one => one.name)
    and given.closing.tanks.map(one => one.name) == given.opening.tanks.map(one => one.name)
}

pub fn Calculation.new(
  take terms: Contract,
  take barge: Tables,
  take given: Readings,
) -> Calculation {
  proved require has_each_tank_once(given)

  worked = delivery.work_out(terms, barge, given)
  prove worked.opening.has_distinct_tanks() and worked.closing.has_distinct_tanks()
  lines = sheet.lines(terms, worked)
  Calculation { terms, barge, given, worked, lines }
}
