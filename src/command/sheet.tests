// The sheet, its notes and its step effects.
import server/scenarios { CommandResult, run_command, write_file }
import ../main {
  bare_readings, bare_tables, center_readings, center_tables, command, example_output, refused,
  run_with, with_example,
}
import ../samples { contract_text, readings_text }

const on_entries_output: Str = embed "../../test/expected/on_entries.txt"
const trim_columns_output: Str = embed "../../test/expected/trim_columns.txt"

test "the example's sheet" with scenarios {
  with_example(() => {
    expect run_command(command) == CommandResult { stdout: example_output }
  })
}

test "an entry that the contract rounds is printed unchanged as well" with scenarios {
  with_example(() => {
    write_file("contract", contract_text.replace("vcf,0.0001", "vcf,0.001"))
    expect run_with("45.5,991.2", "40,990").stdout.contains("table entry 0.9828, then rounded\n")
  })
}

test "the sheet for readings that are on entries, up to the tables' edges" with scenarios {
  with_example(() => {
    coarse = contract_text
      .replace("observed_volume,0.001", "observed_volume,0.1")
      .replace("vcf,0.0001", "vcf,0.001")
    on_entries = readings_text
      .replace("trim,0.75\nlist,-0.5", "trim,0\nlist,0")
      .replace("5230,45.5,991.2", "6000,40,990")
      .replace("5185,46,991.2", "5000,60,990")
    write_file("contract", coarse)
    write_file("readings", on_entries)
    expect run_command(command) == CommandResult { stdout: on_entries_output }
  })
}

test "a barge with no tilt tables is gauged level, and the sheet says where figures came from"
    with scenarios {
  with_example(() => {
    write_file("tables", bare_tables)
    write_file("readings", bare_readings("0"))
    lines = run_command(command).stdout.lines().map(line => line.words().list().join(" "))
    expect lines.has("7 opening T list_correction 0 no table")
    expect lines.has("9 opening T observed_volume 90.125 m3 table entry")
    expect lines.has("29 delivered 0.00 t")

    write_file("readings", bare_readings("0.5"))
    expect run_command(command)
      == refused("opening T: list 0.5 isn't 0, and there's no [list T] table")
  })
}

test "the sheet says when the volume table allows for trim" with scenarios {
  with_example(() => {
    write_file("tables", bare_tables.replace("depth,volume", "depth,0"))
    write_file("readings", bare_readings("0"))
    lines = run_command(command).stdout.lines().map(line => line.words().list().join(" "))
    expect lines.has("6 opening T trim_correction 0 the volume table allows for trim")
  })
}

test "the sheet for a volume table with trim columns, weighed in a vacuum" with scenarios {
  with_example(() => {
    terms = contract_text.replace("half_up", "half_even").replace("in_air", "in_vacuum")
    write_file("tables", center_tables)
    write_file("contract", terms)
    write_file("readings", center_readings)
    expect run_command(command) == CommandResult { stdout: trim_columns_output }
  })
}

test "a step past a table's edge is shown as refused, and the sheet is still printed"
    with scenarios {
  with_example(() => {
    result = run_with("trim,1.6", "trim,2")
    expect result.exit_code == 0
    expect result.stdout.lines()
      .any(line => line.starts_with("closing trim") and line.ends_with(" refused"))
  })
}
