// barge TABLES CONTRACT READINGS [--by-tank] [--customer FILE [--reconcile]]
must not panic

import cli
import io
import system
import ./calculation { Calculation }
import ./contract
import ./customer
import ./delivery
import ./input { Mistake }
import ./output
import ./readings
import ./report
import ./tables

// Works out the mass of fuel that a barge delivered, from its tank dips.
data Options {
  tables: cli.File,     // the barge's volume, tilt and temperature tables
  contract: cli.File,   // the rounding for each stage, and the step for each reading
  readings: cli.File,   // the opening and closing dips, temperatures, densities and tilt
  by_tank: Bool,        // list how many tonnes each tank gave
  customer: cli.File?,  // the customer's worksheet, to compare with ours
  reconcile: Bool,      // list where that worksheet departs, and what each departure is worth
} where not reconcile or customer is not none, "--reconcile needs --customer"

Options is cli.Cli {
  tables as "TABLES", contract as "CONTRACT", readings as "READINGS"
}

const exit_disagreed: u8 = 1
const exit_refused: u8 = 2
const exit_output_lost: u8 = 3

type Refused { message: Text }
type Outcome { output: Text, is_disputed: Bool }

fn load<T: Owned>(file: cli.File, parse: fn(Str) -> T fails Mistake) -> T {
  text = io.read_text(file.path()) catch e { fail Refused { message: "{e.unquoted()}" } }
  parse(text) catch mistake {
    place = if mistake.line is some(line) { "{file.text()}:{line}" } else { "{file.text()}" }
    fail Refused { message: "{place}: {mistake.message}" }
  }
}

fn load_ours(options: Options) -> Calculation {
  // The delivery is worked out from the readings that were read.
  claim before delivery.work_out(_, _, entered) {
    last readings.parse returned parsed and parsed == entered
  }

  // The result has that delivery, with the terms that it used and the tables that were read.
  claim if succeeds {
    last delivery.work_out(used_terms, used_tables, _) returned our_delivery
      and identical((result.terms, result.barge), (used_terms, used_tables))
      and identical(result.worked, our_delivery)
      and last tables.parse returned parsed
      and identical(result.barge, parsed)
  }

  barge = load(options.tables, text => tables.parse(text))
  terms = load(options.contract, text => contract.parse(text))
  given = load(options.readings, text => readings.parse(text))
  prove given.opening.tanks.all_distinct(one => one.name)
  prove given.closing.tanks.all_distinct(one => one.name)
  Calculation.new(terms, barge, given) catch why { fail Refused { message: report.refusal(why) } }
}

// Returns all that's to be printed, so that a refusal never follows part of a sheet.
fn run(options: Options) -> Outcome {
  // Our own parts are always there. They're of the files that were loaded, as the options ask.
  claim if succeeds { output.our_parts called }
  claim before output.our_parts(used, with_breakdown) {
    last load_ours returned loaded and identical(used, loaded) and with_breakdown == options.by_tank
  }

  // The customer's whole worksheet is judged against the sheet that's printed, as the options ask.
  claim before output.judge(used, stated, with_reconciliation) {
    last load_ours returned loaded
      and last output.our_parts(shown, _) returned _
      and identical(used, loaded)
      and identical(used, shown)
      and last customer.parse returned parsed
      and identical(stated, parsed)
      and with_reconciliation == options.reconcile
  }

  // A worksheet that's given is always judged, and that decides whether there's a dispute.
  claim if succeeds {
    if options.customer is none {
      not result.is_disputed and not options.reconcile
    } else {
      last output.judge returned found and result.is_disputed == found.is_disputed
    }
  }

  ours = load_ours(options)
  parts = output.our_parts(ours, options.by_tank)
  file = options.customer
    else return Outcome { output: report.join_parts(parts), is_disputed: false }

  theirs = load(file, text => customer.parse(text, ours.lines))
  judgement = output.judge(ours, theirs, options.reconcile)
  Outcome { output: report.join_parts(parts + judgement.parts), is_disputed: judgement.is_disputed }
}

fn main() -> u8 {
  // A refusal prints no figures.
  claim if run failed _ { result == 2 and io.with_stdout never called }

  // Otherwise the exit code gives the verdict, unless some of the output was lost.
  claim every run returned ran {
    if io.with_stdout failed _ {
      result == 3
    } else {
      io.printed() == ran.output.bytes and result == if ran.is_disputed { 1 } else { 0 }
    }
  }

  options = cli.read<Options>("barge", reject_repeats: true) catch e { return cli.report(e) }
  outcome = run(options) catch refused {
    return io.report(exit_refused, "barge: {system.unquoted_line(refused.message)}")
  }

  io.with_stdout(add => add(outcome.output)) catch e {
    return io.report(exit_output_lost, "barge: the output is incomplete: {e}")
  }

  if outcome.is_disputed { exit_disagreed } else { 0 }
}
