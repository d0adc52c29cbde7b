// These tests run the real main on a simulated machine.
import server/scenarios { CommandResult, run_command, start_command, write_file }
import ./samples { contract_text, customer_text, readings_text, stripped_readings, tables_text }

const example_output: Str = embed "../example/output.txt"
const command = "tables contract readings"

fn with_example(scene: fn()) {
  files = [("tables", tables_text), ("contract", contract_text), ("readings", readings_text)]
  scenarios.run(main, autostart: false, files: files.map(x => (x.0, x.1.bytes)), scene)
}

fn refused(message: Str) -> CommandResult {
  CommandResult { exit_code: 2, stderr: "barge: {message}\n" }
}

// Runs the command on the example, with `from` changed to `to` in its readings.
fn run_with(from: Str, to: Str) -> CommandResult {
  write_file("readings", readings_text.replace(from, to))
  run_command(command)
}

test "the example's sheet" with scenarios {
  with_example(() => {
    expect run_command(command) == CommandResult { stdout: example_output }
  })
}

test "a refused reading is explained, and no figure is printed" with scenarios {
  with_example(() => {
    expect run_with("5185", "6001")
      == refused("opening 1S: depth 6001 is outside the [trim 1S] table, which runs from 0 to 6000")
    expect run_with("trim,1.6", "trim,2.05")
      == refused("closing 1P: trim 2.05 is outside the [trim 1P] table, which runs from -1 to 2")
    expect run_with("44.5", "60.5") == refused(
      "closing 1S: temperature 60.5 is outside the [vcf] table, which runs from 30 to 60"
    )
    expect run_with("1412", "0") == refused(
      "closing 1P: corrected_depth -54 is outside the [volume 1P] table, which runs from 0 to 6000"
    )
    expect run_with("991.2", "0.9912")
      == refused("opening 1P: density 0.9912 is no heavier than air: give it in kg/m3")
    expect run_with("1S", "2S") == refused("opening 2S: there's no [volume 2S] table")
  })
}

test "a mistake in a file is reported with the file's name" with scenarios {
  with_example(() => {
    expect run_with("list,0\n", "trim,0\n") == refused("readings:10: closing trim is given twice")
    expect run_with("list,0\n", "") == refused("readings: closing list is missing")
    expect run_command("tables nowhere readings") == refused("nowhere: no such file or folder")
    expect run_command("tables").exit_code == 2
  })
}

test "an entry that the contract rounds is printed unchanged as well" with scenarios {
  with_example(() => {
    write_file("contract", contract_text.replace("vcf,0.0001", "vcf,0.001"))
    expect run_with("45.5,991.2", "40,990").stdout.contains("table entry 0.9828, then rounded\n")
  })
}

test "a barge that gained fuel gets a negative figure and a warning" with scenarios {
  with_example(() => {
    swapped = run_with("1412,44,991.2\n1S,1367", "5900,44,991.2\n1S,5900")
    expect swapped.exit_code == 0
    expect swapped.stdout.contains("the barge gained fuel")
  })
}

test "a step past a table's edge is shown as refused, and the sheet is still printed"
    with scenarios {
  with_example(() => {
    result = run_with("trim,1.6", "trim,2")
    expect result.exit_code == 0
    expect result.stdout.lines()
      .any(line => line.starts_with("closing trim") and line.ends_with(" refused"))
  })
}

fn compare_with(worksheet: Str) -> CommandResult {
  write_file("customer", worksheet)
  run_command("{command} --customer customer")
}

// The sheet, and then this verdict.
fn judged(exit_code: u8, verdict: [Str], ours: Str = example_output) -> CommandResult {
  CommandResult { exit_code, stdout: "{ours}\n{verdict.join("\n")}\n" }
}

test "the first line that the customer disputes is named, with both figures" with scenarios {
  with_example(() => {
    expect compare_with(customer_text) == judged(1, [
      "The customer's worksheet first disagrees at line 10, opening 1P vcf:",
      "  ours    0.9791",
      "  theirs  0.9790  (line 6 of their file)",
      "It leaves out 2 earlier lines, which couldn't be compared.",
    ])

    expect compare_with("[opening]\ntrim,-0.75") == judged(1, [
      "The customer's worksheet first disagrees at line 1, opening trim:",
      "  ours     0.75",
      "  theirs  -0.75  (line 2 of their file)",
    ])

    expect compare_with("[closing]\ntank,mass\n2P,4") == judged(1, [
      "The customer's worksheet first disagrees at a tank that we didn't gauge.",
      "Line 3 of their file has closing 2P mass 4.",
    ])
  })
}

const no_quantity = "It gives no delivered figure, so the quantity isn't agreed yet."

test "an agreement says how much was compared" with scenarios {
  with_example(() => {
    expect compare_with(readings_text) == judged(0, [
      "The customer's worksheet agrees on all that it gives: 16 of 51 lines.",
      no_quantity,
    ])
    expect compare_with("") == refused("customer: there are no figures to compare")
  })
}

test "the quantity isn't agreed until they give the delivered figure" with scenarios {
  with_example(() => {
    agreement = "The customer's worksheet agrees on all that it gives: 2 of 51 lines."
    expect compare_with("[opening]\ntrim,0.75\nlist,-0.5\n") == judged(0, [agreement, no_quantity])
    expect compare_with("[opening]\ntotal,959.4\n[closing]\ntotal,232.25\n[delivery]")
      == judged(0, [agreement, no_quantity])
    expect compare_with("[opening]\ntrim,0.75\n[delivery]\ndelivered,727.15")
      == judged(0, [agreement])
  })
}

test "a figure that follows a comment and a lone CR isn't passed over" with scenarios {
  with_example(() => {
    expect compare_with("[opening]\ntrim,0.75\n# checked twice\rlist,9\n")
      == refused("customer:3: a CR isn't followed by an LF")
  })
}

test "a figure that follows a comment and a line separator isn't passed over" with scenarios {
  with_example(() => {
    expect compare_with("[opening]\ntrim,0.75\n# checked twice\u{2028}list,9\n")
      == refused("customer:3: a line has to end with LF or CR LF, but this one ends with U+2028")
  })
}

test "a second worksheet is refused, and doesn't take the place of the first" with scenarios {
  with_example(() => {
    write_file("customer", customer_text)
    expect run_command("{command} --customer customer --customer readings")
      == refused("--customer was given twice (see --help)")
  })
}

test "a reader that goes away ends the tool with 141" with scenarios {
  with_example(() => {
    process = start_command(command)
    process.close_output()
    expect process.wait_for_exit(1m) == 141
  })
}

const bare_tables = "[volume T]\ndepth,volume\n0,0\n900,90.125\n[vcf]\ntemperature,990\n40,0.98"

fn bare_readings(list: Str) -> Text {
  gauging = "trim,0\nlist,{list}\ntank,depth,temperature,density\nT,900,40,990"
  "[opening]\n{gauging}\n[closing]\n{gauging}"
}

test "a barge with no tilt tables is gauged level, and the sheet says where figures came from"
    with scenarios {
  with_example(() => {
    write_file("tables", bare_tables)
    write_file("readings", bare_readings("0"))
    lines = run_command(command).stdout.lines().map(line => line.words().list().join(" "))
    expect lines.has("7 opening T list_correction 0 no table")
    expect lines.has("9 opening T observed_volume 90.125 m3 table entry")
    expect lines.has("29 delivered 0.00 t")

    write_file("readings", bare_readings("0.5"))
    expect run_command(command)
      == refused("opening T: list 0.5 isn't 0, and there's no [list T] table")
  })
}

test "a dip outside the volume table is refused, though it would round to the table's end"
    with scenarios {
  with_example(() => {
    write_file("tables", bare_tables)
    write_file("contract", contract_text.replace("corrected_depth,1", "corrected_depth,5"))
    depth = each("902", "900.4", "-2")
    write_file("readings", bare_readings("0").replace("T,900", "T,{depth}"))
    expect run_command(command) == refused(
      "opening T: depth {depth} is outside the [volume T] table, which runs from 0 to 900"
    )
  })
}

test "the sheet says when the volume table allows for trim" with scenarios {
  with_example(() => {
    write_file("tables", bare_tables.replace("depth,volume", "depth,0"))
    write_file("readings", bare_readings("0"))
    lines = run_command(command).stdout.lines().map(line => line.words().list().join(" "))
    expect lines.has("6 opening T trim_correction 0 the volume table allows for trim")
  })
}

test "a stage or a total that reaches a million is refused by name" with scenarios {
  with_example(() => {
    write_file("tables", bare_tables.replace("90.125", "900000").replace("0.98", "1.5"))
    write_file("readings", bare_readings("0"))
    expect run_command(command)
      == refused("opening T: standard_volume reaches a million, which is too large")

    write_file("tables", tables_text.replace("575.960", "900000").replace("575.188", "900000"))
    expect run_with("5230,45.5,991.2\n1S,5185", "6000,45.5,991.2\n1S,6000")
      == refused("opening total reaches a million, which is too large")
  })
}

test "a delivered figure under a gauging is refused, and not passed over" with scenarios {
  with_example(() => {
    expect compare_with("[closing]\ntank,mass\n1P,118.427\ndelivered,1")
      == refused("customer:4: \"delivered\" can't be a tank's name")
  })
}

// The slop tank is named first, by its list table, though its volume table comes last.
const tables_with_slop: Text = "[list slop]\ndepth,-2,2\n0,5,-5\n1000,5,-5\n"
  + tables_text
  + "[volume slop]\ndepth,volume\n0,0\n1000,20\n"

const not_gauged_output: Str = embed "../test/expected/not_gauged.txt"

test "the tanks that weren't gauged are named, in the tables' order" with scenarios {
  with_example(() => {
    write_file("tables", tables_with_slop)
    expect run_with("1S", "# 1S") == CommandResult { stdout: not_gauged_output }
  })
}

const stripped_output: Str = embed "../test/expected/stripped.txt"
const empty_slop_output: Str = embed "../test/expected/empty_slop.txt"

test "a stripped tank has four lines and no step effects, whatever follows its depth"
    with scenarios {
  with_example(() => {
    write_file("readings", stripped_readings.replace("empty", "empty{each("", ",,", ",44,991.2")}"))
    expect run_command(command) == CommandResult { stdout: stripped_output }
  })
}

test "no tilt, temperature or density can refuse an empty tank" with scenarios {
  with_example(() => {
    write_file("tables", tables_with_slop)
    opening = readings_text.replace("1S,5185", "slop,empty\n1S,5185")
    write_file("readings", opening.replace("1412,44,991.2", "empty,25,991.2\nslop,empty,0,0"))
    expect run_command(command) == CommandResult { stdout: empty_slop_output }
  })
}

test "an empty tank still needs a volume table" with scenarios {
  with_example(() => {
    expect run_with("1S,", "2P,empty\n1S,") == refused("opening 2P: there's no [volume 2P] table")
  })
}

test "their other figures for an empty tank aren't counted" with scenarios {
  with_example(() => {
    write_file("readings", stripped_readings)
    theirs = "[closing]\ntank,depth,temperature,density,vcf,mass\n1P,empty,44,991.2,0.9801,0\n"
      + "1S,1367,44.5,991.2,0.9797,113.823\n[delivery]\ndelivered,845.58\n"
    agrees = "The customer's worksheet agrees on all that it gives:"
    expect compare_with(theirs) == judged(0, ["{agrees} 8 of 44 lines."], stripped_output)
    expect compare_with("[closing]\ntank,temperature{each("\n1P,44", ",vcf\n1P,44,0.9801")}")
      == refused("customer: there are no figures to compare")
  })
}

test "a tank that only one side has as empty is disputed at its depth" with scenarios {
  with_example(() => {
    expect compare_with("[closing]\ntank,depth\n1P,1412\n1S,empty\n") == judged(1, [
      "The customer's worksheet first disagrees at line 39, closing 1S depth:",
      "  ours     1367",
      "  theirs  empty  (line 4 of their file)",
      "It leaves out 37 earlier lines, which couldn't be compared.",
    ])

    write_file("readings", stripped_readings)
    theirs =
      "[closing]\ntank,depth,temperature,density\n1P,0,44,991.2\n[delivery]\ndelivered,845.58"
    verdict = [
      "The customer's worksheet first disagrees at line 28, closing 1P depth:",
      "  ours    empty",
      "  theirs      0  (line 3 of their file)",
      "It leaves out 27 earlier lines, which couldn't be compared.",
    ]
    expect compare_with(theirs) == judged(1, verdict, stripped_output)
  })
}

fn reconcile_with(worksheet: Str) -> CommandResult {
  write_file("customer", worksheet)
  run_command("{command} --customer customer --reconcile")
}

// All that the worksheet gets without the option, and then this reconciliation.
fn departing(worksheet: Str, lines: [Str]) -> CommandResult {
  title = "Where their worksheet departs, and what each departure is worth in tonnes delivered:"
  judged(1, [title] + lines, compare_with(worksheet).stdout)
}

test "there's nothing to reconcile without the customer's worksheet" with scenarios {
  with_example(() => {
    expect run_command("{command} --reconcile")
      == refused("--reconcile needs --customer (see --help)")
  })
}

test "nothing is added if no line departs, even for a tank that we didn't gauge" with scenarios {
  with_example(() => {
    theirs = each(readings_text, "[closing]\ntank,mass\n2P,4", "[opening]")
    expect reconcile_with(theirs) == compare_with(theirs)
  })
}

test "a slip that's only carried forward is listed once" with scenarios {
  with_example(() => {
    expect reconcile_with(customer_text) == departing(customer_text, [
      "line  figure          expected  theirs  worth",
      "  10  opening 1P vcf    0.9791  0.9790  -0.05",
      "Our 727.15 t becomes 727.10 t, a change of -0.05 t.",
    ])
  })
}

const several_slips: Str = embed "../example/several_slips.csv"

test "each slip is given its worth" with scenarios {
  with_example(() => {
    expect reconcile_with(several_slips) == departing(several_slips, [
      "line  figure                      expected  theirs  worth",
      "  10  opening 1P vcf                0.9791  0.9790  -0.05",
      "  15  opening 1S temperature          46.0      47  -0.34",
      "  34  closing 1P observed_volume   122.040  132.04  -9.70",
      "  51  delivered                     717.06  716.06  -1.00",
      "Our 727.15 t becomes 716.06 t, a change of -11.09 t.",
    ])
  })
}

test "a figure that's refused has no worth, and the rest are still compared" with scenarios {
  with_example(() => {
    theirs = """
      [opening]
      tank,density,mass
      1P,0.9912,482.84
      1S,,4765600

      [closing]
      trim,2.1
      tank,depth,corrected_depth
      1P,1412,1335
      1S,1367,-4
      """
    expect reconcile_with(theirs) == departing(theirs, [
      "line  figure                      expected   theirs    worth",
      "   5  opening 1P density             991.2   0.9912  refused",
      "  24  opening 1S mass              476.560  4765600  refused",
      "  26  closing trim                    1.60      2.1  refused",
      "  33  closing 1P corrected_depth      1353     1335    +1.65",
      "  44  closing 1S corrected_depth      1308       -4  refused",
      "Our 727.15 t becomes 728.80 t, a change of +1.65 t.",
    ])
  })
}

test "a tank that only one side has as empty is filled or emptied" with scenarios {
  with_example(() => {
    write_file("readings", stripped_readings)
    theirs = """
      [closing]
      trim,1.6
      list,0
      tank,depth,temperature,density,corrected_depth,observed_volume,vcf,standard_volume,wcf,mass
      1P,120,44,991.2,66,6.234,0.9800,6.109,0.9901,6.049
      1S,empty,44.5,991.2,,0,0.9797,0,0.9901,0
      total,6.05

      [delivery]
      delivered,953.35
      """
    expect reconcile_with(theirs) == departing(theirs, [
      "line  figure                      expected  theirs    worth",
      "  28  closing 1P depth               empty     120    -6.05",
      "  30  closing 1P standard_volume     6.110   6.109     0.00",
      "  32  closing 1S depth                1367   empty  +113.82",
      "Our 845.58 t becomes 953.35 t, a change of +107.77 t.",
    ])
  })
}

test "a dip alone can't fill an empty tank, and an ungauged one shows at the total" with scenarios {
  with_example(() => {
    write_file("readings", stripped_readings)
    theirs = """
      [closing]
      tank,depth,observed_volume,mass
      1P,120,6.234,6.049
      1S,1367,117.343,113.823
      2P,300,20,19.4
      total,139.27
      """
    expect reconcile_with(theirs) == departing(theirs, [
      "line  figure                      expected  theirs    worth",
      "  28  closing 1P depth               empty     120  refused",
      "  29  closing 1P observed_volume     0.000   6.234     0.00",
      "  31  closing 1P mass                0.000   6.049    -6.05",
      "  43  closing total                 119.87  139.27   -19.40",
      "Our 845.58 t becomes 820.13 t, a change of -25.45 t.",
    ])
  })
}

test "a long figure is compared as it's written, and put in with six places" with scenarios {
  with_example(() => {
    theirs = """
      [opening]
      tank,vcf,standard_volume,mass
      1P,0.97910000001,487.6681698,482.8402549
      1S,0.9787,481.325,476.56
      total,959.4002549

      [delivery]
      delivered,727.1502549
      """
    expect reconcile_with(theirs) == departing(theirs, [
      "line  figure                        expected         theirs      worth",
      "  10  opening 1P vcf                  0.9791  0.97910000001       0.00",
      "  11  opening 1P standard_volume     487.668    487.6681698       0.00",
      "  13  opening 1P mass                482.840    482.8402549       0.00",
      "  25  opening total                   959.40    959.4002549  +0.000255",
      "  51  delivered                   727.150255    727.1502549       0.00",
      "Our 727.15 t becomes 727.150255 t, a change of +0.000255 t.",
    ])
  })
}

test "a figure that equals ours departs, if the running sheet has moved" with scenarios {
  with_example(() => {
    theirs = "[opening]\ntank,vcf,mass\n1P,0.979,482.84"
    expect reconcile_with(theirs) == departing(theirs, [
      "line  figure           expected  theirs  worth",
      "  10  opening 1P vcf     0.9791   0.979  -0.05",
      "  13  opening 1P mass   482.791  482.84  +0.05",
      "Our 727.15 t becomes 727.15 t, a change of 0.00 t.",
    ])
  })
}

test "their reading is inside or outside a table as it's put in, at six places" with scenarios {
  with_example(() => {
    theirs = "[opening]\ntank,temperature\n1P,60.0000004\n1S,60.0000005\n"
    expect reconcile_with(theirs) == departing(theirs, [
      "line  figure                  expected      theirs    worth",
      "   4  opening 1P temperature      45.5  60.0000004    -4.98",
      "  15  opening 1S temperature      46.0  60.0000005  refused",
      "Our 727.15 t becomes 722.17 t, a change of -4.98 t.",
    ])
  })
}

// Expects --by-tank to add these rows above the step effects, and to change nothing else.
fn expect_by_tank(readings: Str, rows: [Str], options: Str = "") {
  write_file("readings", readings)
  without = run_command("{command}{options}")
  (above, some(below)) = without.stdout.cut_text("\nChange in") else panic("there's no sheet")
  stdout = "{above}\nWhat each tank gave, in tonnes:\n{rows.join("\n")}\n\nChange in{below}"
  expect run_command("{command}{options} --by-tank") == CommandResult { ..without, stdout }
}

test "what each tank gave is from our own figures, whatever the customer has" with scenarios {
  with_example(() => {
    write_file("customer", several_slips)
    options = each("", " --customer customer", " --customer customer --reconcile")
    rows = ["1P         364.41", "1S         362.74", "delivered  727.15"]
    expect_by_tank(readings_text, rows, options)
  })
}

// The example's readings, with 1S entered first, and deeper at the closing than at the opening.
const starboard_gained: Text = readings_text
  .replace("1S,5185,46,991.2\n", "")
  .replace("1P,5230", "1S,2100,46,991.2\n1P,5230")
  .replace("1367", "2300")

test "the tanks are in the sheet's order, and one that gained fuel is negative" with scenarios {
  with_example(() => {
    expect_by_tank(starboard_gained, [
      "1S         -16.47", "1P         364.41", "delivered  347.94",
    ])
  })
}

test "a stripped tank gave all that it had, and one that wasn't gauged has no row" with scenarios {
  with_example(() => {
    given = readings_text.replace("1P", "# 1P").replace("1367,44.5,991.2", "empty")
    expect_by_tank(given, ["1S         476.56", "delivered  476.56"])
  })
}

test "a tank whose mass didn't change is still listed" with scenarios {
  with_example(() => {
    same = "trim,1\nlist,0\ntank,depth,temperature,density"
    given = "[opening]\n{same}\n1P,5230,45.5,991.2\n1S,3000,46,991.2\n"
      + "[closing]\n{same}\n1P,1413,44,991.2\n1S,3000,46,991.2\n"
    expect_by_tank(given, ["1P         360.87", "1S           0.00", "delivered  360.87"])
  })
}

test "what a tank gave is rounded and printed like a total" with scenarios {
  with_example(() => {
    write_file("contract", contract_text.replace("total,0.01,half_up", "total,0.1,floor"))
    given = readings_text.replace("5185,46,991.2", "empty").replace("1367", "400")
    expect_by_tank(given, ["1P         364.4", "1S         -29.8", "delivered  334.6"])
  })
}

test "the column ends on the sheet's delivered figure, by a row for the rounding" with scenarios {
  with_example(() => {
    given = readings_text.replace("1412", "1411")
    expect_by_tank(given, [
      "1P          364.51",
      "1S          362.74",
      "[rounding]   -0.01",
      "delivered   727.24",
    ])
    expect run_command(command).stdout.contains("  51  delivered                    727.24  t\n")

    write_file("tables", tables_text.replace("1S", "rounding"))
    expect_by_tank(given.replace("1S", "rounding"), [
      "1P          364.51",
      "rounding    362.74",
      "[rounding]   -0.01",
      "delivered   727.24",
    ])
    write_file("tables", tables_text.replace("1S", "[rounding]"))
    expect run_command("{command} --by-tank")
      == refused("tables:25: \"[rounding]\" can't be a tank's name")
  })
}

test "what each tank gave is listed for readings that start with a long comment" with scenarios {
  with_example(() => {
    comment = "\"# Barge A\nVoyage 12\",,,\n"
    expect_by_tank(comment + readings_text.replace("1412", "1410"), [
      "1P          364.60",
      "1S          362.74",
      "[rounding]   -0.01",
      "delivered   727.33",
    ])
  })
}

test "a refusal prints no tank's figure" with scenarios {
  with_example(() => {
    expect run_command("{command} --by-tank --customer nowhere")
      == refused("nowhere: no such file or folder")

    write_file("readings", readings_text.replace("1412,44", "1412,61"))
    expect run_command("{command} --by-tank")
      == refused("closing 1P: temperature 61 is outside the [vcf] table, which runs from 30 to 60")
  })
}

test "a miscopied vcf is refused, wherever the readings fall" with scenarios {
  with_example(() => {
    write_file("tables", tables_text.replace("0.9759", "0.9579"))
    expect run_command(command) == refused(
      "tables:52: a volume correction factor can't rise with the temperature, "
        + "but 0.9690 is greater than the 0.9579 above it"
    )

    out_of_range = "a volume correction factor has to be from 0.5 to 1.5, but found"
    write_file("tables", tables_text.replace("0.9759", "9.759"))
    expect run_command(command) == refused("tables:51: {out_of_range} 9.759")
    write_file("tables", tables_text.replace("0.9896", "9.896"))
    expect run_command(command) == refused("tables:49: {out_of_range} 9.896")
  })
}

test "a count of places isn't taken as a rounding step" with scenarios {
  with_example(() => {
    advice = "It isn't a count of places: 0.001 keeps three places"
    write_file("contract", contract_text.replace("mass,0.001", "mass,3"))
    expect run_command(command)
      == refused("contract:9: the rounding step for mass has to be at most 1. {advice}")

    write_file("contract", contract_text.replace("vcf,0.0001", "vcf,4"))
    expect run_command(command)
      == refused("contract:6: the rounding step for vcf has to be below 1. {advice}")
  })
}

// All that's printed between the sheet's delivered line and the step effects.
fn below_sheet(result: CommandResult) -> Text {
  expect (result.exit_code, result.stderr) == (0, "")
  rest = result.stdout.cut_text("  delivered ").1 else panic("there's no sheet")
  below = rest.cut('\n').1 else panic("every line is ended")
  below.cut_text("Change in").0
}

test "a tank that gained fuel is named, between those not gauged and what each gave"
    with scenarios {
  with_example(() => {
    warning = "Gained 75.097 t, so check its readings: 1P"
    expect below_sheet(run_with("5230", "523")) == "\n{warning}\n\n"

    write_file("tables", tables_with_slop)
    expect below_sheet(run_command("{command} --by-tank")).lines() == [
      "",
      "Not gauged, so not counted: slop",
      "",
      warning,
      "",
      "What each tank gave, in tonnes:",
      "1P         -75.10",
      "1S         362.74",
      "delivered  287.64",
      "",
    ]
  })
}

test "each tank that gained is named in the sheet's order, even if the barge gained"
    with scenarios {
  with_example(() => {
    columns = "tank,depth,temperature,density"
    swapped = "[opening]\ntrim,1.6\nlist,0\n{columns}\n1S,empty\n1P,1412,44,991.2\n"
      + "[closing]\ntrim,0.75\nlist,-0.5\n{columns}\n1P,5230,45.5,991.2\n1S,5185,46,991.2\n"
    write_file("readings", swapped)
    expect below_sheet(run_command(command)).lines() == [
      "",
      "Gained 476.560 t, so check its readings: 1S",
      "Gained 364.413 t, so check its readings: 1P",
      "",
    ]
  })
}

test "a gain is the exact difference, however the totals are rounded" with scenarios {
  with_example(() => {
    write_file("readings", starboard_gained)
    expect below_sheet(run_command(command)) == "\nGained 16.469 t, so check its readings: 1S\n\n"

    write_file("contract", contract_text.replace("total,0.01,half_up", "total,0.1,floor"))
    write_file("readings", readings_text.replace("5185,46,991.2", "empty").replace("1367", "400"))
    expect below_sheet(run_command(command)) == "\nGained 29.778 t, so check its readings: 1S\n\n"
  })
}

test "a gain is named just when it shows in the printed masses" with scenarios {
  with_example(() => {
    write_file("tables", bare_tables.replace("90.125", "0.9"))
    write_file("readings", bare_readings("0").replace("900,40,990\n[", "899,40,990\n["))
    expect below_sheet(run_command(command)) == "\nGained 0.001 t, so check its readings: T\n\n"

    write_file("contract", contract_text.replace("mass,0.001", "mass,0.1"))
    expect below_sheet(run_command(command)) == "\n"
  })
}

test "a comment of several lines is passed over in every file" with scenarios {
  with_example(() => {
    comment = "\"# Barge A\nVoyage 12\",,,\n"
    write_file("tables", comment + tables_text)
    write_file("contract", comment + contract_text)
    write_file("readings", comment + readings_text)
    expect run_command(command) == CommandResult { stdout: example_output }

    offer = "\"# Their first offer:\n[delivery]\ndelivered,700\",,,\n"
    expect compare_with(offer + customer_text) == judged(1, [
      "The customer's worksheet first disagrees at line 10, opening 1P vcf:",
      "  ours    0.9791",
      "  theirs  0.9790  (line 9 of their file)",
      "It leaves out 2 earlier lines, which couldn't be compared.",
    ])
  })
}

test "a quantity inside a comment's later cell isn't taken as agreed" with scenarios {
  with_example(() => {
    remarks = "# Remarks,\"Their first offer:\n[delivery]\ndelivered,727.15\n# withdrawn\"\n"
    expect compare_with(remarks + readings_text) == refused("customer:1: a quote isn't closed")
  })
}

test "a no-break space doesn't make another tank" with scenarios {
  with_example(() => {
    plain = compare_with(customer_text)
    expect compare_with(customer_text.replace("1S", "1S\u{a0}")) == plain

    write_file("tables", tables_text.replace("volume 1S", "volume\u{a0}1S"))
    write_file("contract", contract_text.replace("in_air", "\u{a0}in_air"))
    write_file("readings", readings_text.replace("5230", "5230\u{a0}"))
    expect compare_with(customer_text) == plain
  })
}
