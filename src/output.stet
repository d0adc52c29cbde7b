// Which parts the output has, in what order, and what goes into each. report.stet words them.
import ./by_tank
import ./calculation { Calculation }
import ./customer { Worksheet }
import ./delivery
import ./effects
import ./reconcile
import ./report
import ./sheet

// The parts that come from our own three files.
pub fn our_parts(ours: Calculation, with_breakdown: Bool) -> List<Text> {
  // The sheet is that of our own delivery, and it has no label twice.
  claim report.worksheet(ours.lines) called
  claim before report.worksheet(shown) {
    sheet.is_sheet_of(shown, ours.worked) and shown.all_distinct(line => line.label)
  }

  // Every tank in the tables is either on the sheet or named as not gauged, and never both.
  claim report.not_gauged called
  claim before report.not_gauged(named) {
    last report.worksheet(shown) returned _
      and every name, _ in ours.barge.tanks { sheet.has_tank(shown, name) != named.has(name) }
  }

  // The tanks that gained in our own delivery are always named.
  claim report.gains called
  claim before report.gains(named, _) {
    last by_tank.gains(used_delivery) returned found
      and found == named
      and identical(used_delivery, ours.worked)
  }

  // What each tank gave is printed just when it's asked for. It's of our own delivery, has each
  // tank on the sheet once, and ends on the sheet's own delivered figure.
  claim (report.breakdown called) == with_breakdown
  claim before by_tank.break_down(used_terms, used_delivery) {
    identical((used_terms, used_delivery), (ours.terms, ours.worked))
  }

  claim before report.breakdown(worded, _) {
    last by_tank.break_down returned found
      and found == worded
      and last report.worksheet(shown) returned _
      and worded.shares.all_distinct(share => share.tank)
      and (every name: Text {
        sheet.has_tank(shown, name) == any share in worded.shares { share.tank == name }
      })
      and shown.last() is some(bottom)
      and bottom.value == :number(worded.delivered)
  }

  // The step effects are shown as they were worked out.
  claim before report.step_effects(shown, _) {
    last effects.of_each_reading returned found and found == shown
  }

  Calculation { terms, barge, given, worked, lines } = ours
  total_step = terms.rounding(:total).step
  not_gauged = delivery.not_gauged(barge, given.opening)  // Both gaugings have the same tanks.
  var parts: List<Text> = [
    report.worksheet(lines),
    report.not_gauged(not_gauged),
    report.gains(by_tank.gains(worked), terms.rounding(:mass).step),
  ]
  if with_breakdown {
    parts.push(report.breakdown(by_tank.break_down(terms, worked), total_step))
  }

  parts.push(report.step_effects(effects.of_each_reading(terms, barge, given, worked), total_step))
  parts
}

// What's said of the customer's worksheet. Its parts follow ours.
pub data Judgement { parts: List<Text>, is_disputed: Bool }

pub fn judge(ours: Calculation, theirs: Worksheet, with_reconciliation: Bool) -> Judgement {
  // Their whole worksheet is compared with our lines, and it's disputed unless it agrees.
  claim before customer.compare(compared, stated) {
    compared == ours.lines and identical(stated, theirs)
  }

  claim last customer.compare returned found and result.is_disputed == (found is not :agrees)

  // The verdict that's put into words is the one that was reached, on the same two sheets.
  claim before report.comparison(worded, shown, stated) {
    last customer.compare returned found
      and found == worded
      and shown == ours.lines
      and identical(stated, theirs)
  }

  // A reconciliation is printed just when it's asked for, and is of the same two sheets.
  claim (report.reconciliation called) == with_reconciliation
  claim before reconcile.line_by_line(used_terms, used_tables, used_delivery, shown, stated) {
    customer.compare returned _
      and shown == ours.lines
      and identical(stated, theirs)
      and identical((used_terms, used_tables, used_delivery), (ours.terms, ours.barge, ours.worked))
  }

  claim before report.reconciliation(worded, _) {
    last reconcile.line_by_line returned found and found == worded
  }

  verdict = customer.compare(ours.lines, theirs)
  var parts: List<Text> = [report.comparison(verdict, ours.lines, theirs)]
  if with_reconciliation {
    reconciled = reconcile.line_by_line(ours.terms, ours.barge, ours.worked, ours.lines, theirs)
    parts.push(report.reconciliation(reconciled, ours.terms.rounding(:total).step))
  }

  Judgement { parts, is_disputed: verdict is not :agrees }
}
