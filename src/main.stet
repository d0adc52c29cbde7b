// barge TABLES CONTRACT READINGS [--by-tank] [--customer FILE [--reconcile]]
must not panic

import cli
import io
import system
import ./by_tank
import ./contract
import ./customer
import ./delivery
import ./effects
import ./input { Mistake }
import ./readings
import ./reconcile
import ./report
import ./sheet
import ./tables

// Works out the mass of fuel that a barge delivered, from its tank dips.
data Options {
  tables: cli.File,     // the barge's volume, tilt and temperature tables
  contract: cli.File,   // the rounding for each stage, and the step for each reading
  readings: cli.File,   // the opening and closing dips, temperatures, densities and tilt
  by_tank: Bool,        // list how many tonnes each tank gave
  customer: cli.File?,  // the customer's worksheet, to compare with ours
  reconcile: Bool,      // list where that worksheet departs, and what each departure is worth
} where not reconcile or customer is not none, "--reconcile needs --customer"

Options is cli.Cli {
  tables as "TABLES", contract as "CONTRACT", readings as "READINGS"
}

const exit_disagreed: u8 = 1
const exit_refused: u8 = 2
const exit_output_lost: u8 = 3

type Refused { message: Text }
type Outcome { output: Text, is_disputed: Bool }

fn load<T: Owned>(file: cli.File, parse: fn(Str) -> T fails Mistake) -> T {
  text = io.read_text(file.path()) catch e { fail Refused { message: "{e.unquoted()}" } }
  parse(text) catch mistake {
    place = if mistake.line is some(line) { "{file.text()}:{line}" } else { "{file.text()}" }
    fail Refused { message: "{place}: {mistake.message}" }
  }
}

// Returns all that's to be printed, so that a refusal never follows part of a sheet.
fn run(options: Options) -> Outcome {
  // What's printed is the sheet of the readings that were read, and it has no label twice.
  claim before report.worksheet(shown) {
    last delivery.work_out returned our_delivery
      and sheet.is_sheet_of(shown, our_delivery)
      and shown.all_distinct(line => line.label)
  }

  // Every tank in the tables is either on the sheet or named as not gauged, and never both.
  claim if succeeds { report.not_gauged called }
  claim before report.not_gauged(named) {
    last tables.parse returned parsed
      and last report.worksheet(shown) returned _
      and every name, _ in parsed.tanks { sheet.has_tank(shown, name) != named.has(name) }
  }

  claim before delivery.work_out(_, _, entered) {
    last readings.parse returned parsed and parsed == entered
  }

  // The tanks that gained in our own delivery are named, whatever the options.
  claim if succeeds { report.gains called }
  claim before report.gains(named, _) {
    last by_tank.gains(used_delivery) returned found
      and found == named
      and last delivery.work_out returned our_delivery
      and identical(used_delivery, our_delivery)
  }

  // What each tank gave is printed just when it's asked for. It's of our own delivery, has each
  // tank on the sheet once, and ends on the sheet's own delivered figure.
  claim if succeeds { (report.breakdown called) == options.by_tank }
  claim before by_tank.break_down(used_terms, used_delivery) {
    last delivery.work_out(our_terms, _, _) returned our_delivery
      and identical((used_terms, used_delivery), (our_terms, our_delivery))
  }

  claim before report.breakdown(worded, _) {
    last by_tank.break_down returned found
      and found == worded
      and last report.worksheet(shown) returned _
      and worded.shares.all_distinct(share => share.tank)
      and (every name: Text {
        sheet.has_tank(shown, name) == any share in worded.shares { share.tank == name }
      })
      and shown.last() is some(bottom)
      and bottom.value == :number(worded.delivered)
  }

  claim before report.step_effects(shown, _) {
    last effects.of_each_reading returned found and found == shown
  }

  // The customer's whole worksheet is compared with the lines that are printed.
  claim before customer.compare(compared, stated) {
    report.worksheet(compared) called
      and last customer.parse returned parsed
      and identical(parsed, stated)
  }

  // The verdict that's put into words is the one that was reached, on the same two sheets.
  claim before report.comparison(worded, shown, stated) {
    last customer.compare(compared, parsed) returned found
      and found == worded
      and compared == shown
      and identical(parsed, stated)
  }

  // A reconciliation is printed just when it's asked for, and is of the two sheets that were
  // compared.
  claim if succeeds { (report.reconciliation called) == options.reconcile }
  claim before reconcile.line_by_line(used_terms, used_tables, used_delivery, shown, stated) {
    last customer.compare(compared, parsed) returned _
      and compared == shown
      and identical(parsed, stated)
      and last delivery.work_out(our_terms, our_tables, _) returned our_delivery
      and identical((used_terms, used_tables, used_delivery), (our_terms, our_tables, our_delivery))
  }

  claim before report.reconciliation(worded, _) {
    last reconcile.line_by_line returned found and found == worded
  }

  // A worksheet that's given is always compared, and it's disputed unless it agrees.
  claim if succeeds {
    if options.customer is none {
      not result.is_disputed
    } else {
      last customer.compare returned found and result.is_disputed == (found is not :agrees)
    }
  }

  barge = load(options.tables, text => tables.parse(text))
  terms = load(options.contract, text => contract.parse(text))
  given = load(options.readings, text => readings.parse(text))
  worked = delivery.work_out(terms, barge, given) catch why {
    fail Refused { message: report.refusal(why) }
  }

  prove given.opening.tanks.all_distinct(one => one.name)
  prove given.closing.tanks.all_distinct(one => one.name)
  prove worked.opening.has_distinct_tanks() and worked.closing.has_distinct_tanks()
  ours = sheet.lines(terms, worked)
  step_effects = effects.of_each_reading(terms, barge, given, worked)
  not_gauged = delivery.not_gauged(barge, given.opening)  // Both gaugings have the same tanks.
  total_step = terms.rounding(:total).step
  var parts: List<Text> = [
    report.worksheet(ours),
    report.not_gauged(not_gauged),
    report.gains(by_tank.gains(worked), terms.rounding(:mass).step),
  ]
  if options.by_tank {
    parts.push(report.breakdown(by_tank.break_down(terms, worked), total_step))
  }

  parts.push(report.step_effects(step_effects, total_step))

  file = options.customer
    else return Outcome { output: report.join_parts(parts), is_disputed: false }
  theirs = load(file, text => customer.parse(text, ours))
  verdict = customer.compare(ours, theirs)
  parts.push(report.comparison(verdict, ours, theirs))
  if options.reconcile {
    reconciled = reconcile.line_by_line(terms, barge, worked, ours, theirs)
    parts.push(report.reconciliation(reconciled, total_step))
  }

  Outcome { output: report.join_parts(parts), is_disputed: verdict is not :agrees }
}

fn main() -> u8 {
  // A refusal prints no figures.
  claim if run failed _ { result == 2 and io.with_stdout never called }

  // Otherwise the exit code gives the verdict, unless some of the output was lost.
  claim every run returned ran {
    if io.with_stdout failed _ {
      result == 3
    } else {
      io.printed() == ran.output.bytes and result == if ran.is_disputed { 1 } else { 0 }
    }
  }

  options = cli.read<Options>("barge", reject_repeats: true) catch e { return cli.report(e) }
  outcome = run(options) catch refused {
    return io.report(exit_refused, "barge: {system.unquoted_line(refused.message)}")
  }

  io.with_stdout(add => add(outcome.output)) catch e {
    return io.report(exit_output_lost, "barge: the output is incomplete: {e}")
  }

  if outcome.is_disputed { exit_disagreed } else { 0 }
}
