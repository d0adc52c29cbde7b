// Runs the real main on a simulated machine. command/ has a file of such tests for each subject,
// and these are the helpers that they share.
import server/scenarios { CommandResult, run_command, start_command, write_file }
import ./samples { contract_text, readings_text, tables_text }

pub const example_output: Str = embed "../example/output.txt"
pub const command = "tables contract readings"

// Plays `scene` on a machine that has the example's three files, under the names in `command`.
pub fn with_example(scene: fn()) {
  files = [("tables", tables_text), ("contract", contract_text), ("readings", readings_text)]
  scenarios.run(main, autostart: false, files: files.map(x => (x.0, x.1.bytes)), scene)
}

// Runs the command on the example, with `from` changed to `to` in its readings.
pub fn run_with(from: Str, to: Str) -> CommandResult {
  write_file("readings", readings_text.replace(from, to))
  run_command(command)
}

pub fn compare_with(worksheet: Str) -> CommandResult {
  write_file("customer", worksheet)
  run_command("{command} --customer customer")
}

pub fn refused(message: Str) -> CommandResult {
  CommandResult { exit_code: 2, stderr: "barge: {message}\n" }
}

// The sheet, and then this verdict.
pub fn judged(exit_code: u8, verdict: [Str], ours: Str = example_output) -> CommandResult {
  CommandResult { exit_code, stdout: "{ours}\n{verdict.join("\n")}\n" }
}

// A barge with one tank, T, and no tilt tables.
pub const bare_tables = "[volume T]\ndepth,volume\n0,0\n900,90.125\n[vcf]\ntemperature,990\n40,0.98"

pub fn bare_readings(list: Str) -> Text {
  gauging = "trim,0\nlist,{list}\ntank,depth,temperature,density\nT,900,40,990"
  "[opening]\n{gauging}\n[closing]\n{gauging}"
}

// A barge with one tank, 2C, whose volume table has trim columns. It has the example's vcf table.
pub const center_tables: Text = "[volume 2C]\ndepth,0,2\n0,1.2,0.4\n2000,201.5,196.3\n"
  + "4000,410.25,404.05\n\n[vcf]"
  + (tables_text.cut_text("[vcf]").1 else panic("it's in the example"))

pub const center_readings: Text =
  "[opening]\ntrim,0.5\nlist,0\ntank,depth,temperature,density\n2C,3500,42,987.5\n\n"
    + "[closing]\ntrim,2\nlist,0\ntank,depth,temperature,density\n2C,2000,40,985\n"

// The slop tank is named first, by its list table, though its volume table comes last.
pub const tables_with_slop: Text = "[list slop]\ndepth,-2,2\n0,5,-5\n1000,5,-5\n"
  + tables_text
  + "[volume slop]\ndepth,volume\n0,0\n1000,20\n"

// The example's readings, with 1S entered first, and deeper at the closing than at the opening.
pub const starboard_gained: Text = readings_text
  .replace("1S,5185,46,991.2\n", "")
  .replace("1P,5230", "1S,2100,46,991.2\n1P,5230")
  .replace("1367", "2300")

pub const several_slips: Str = embed "../example/several_slips.csv"

test "a reader that goes away ends the tool with 141" with scenarios {
  with_example(() => {
    process = start_command(command)
    process.close_output()
    expect process.wait_for_exit(1m) == 141
  })
}
