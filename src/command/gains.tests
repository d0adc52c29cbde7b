// The warnings for a tank, or the whole barge, that gained fuel.
import server/scenarios { CommandResult, run_command, write_file }
import ../main {
  bare_readings, bare_tables, command, run_with, starboard_gained, tables_with_slop, with_example,
}
import ../samples { contract_text, readings_text }

const swapped_output: Str = embed "../../test/expected/swapped.txt"

// All that's printed between the sheet's delivered line and the step effects.
fn below_sheet(result: CommandResult) -> Text {
  expect (result.exit_code, result.stderr) == (0, "")
  rest = result.stdout.cut_text("  delivered ").1 else panic("there's no sheet")
  below = rest.cut('\n').1 else panic("every line is ended")
  below.cut_text("Change in").0
}

test "a barge that gained fuel gets a negative figure and a warning" with scenarios {
  with_example(() => {
    swapped = run_with("1412,44,991.2\n1S,1367", "5900,44,991.2\n1S,5900")
    expect swapped.exit_code == 0
    expect swapped.stdout.contains("the barge gained fuel")
  })
}

test "swapped gaugings get a warning for the barge, and one for each tank" with scenarios {
  with_example(() => {
    swapped = readings_text.replace("[opening]", "[closing]").replace("\n[closing]", "\n[opening]")
    write_file("readings", swapped)
    expect run_command("{command} --by-tank") == CommandResult { stdout: swapped_output }
  })
}

test "a tank that gained fuel is named, between those not gauged and what each gave"
    with scenarios {
  with_example(() => {
    warning = "Gained 75.097 t, so check its readings: 1P"
    expect below_sheet(run_with("5230", "523")) == "\n{warning}\n\n"

    write_file("tables", tables_with_slop)
    expect below_sheet(run_command("{command} --by-tank")).lines() == [
      "",
      "Not gauged, so not counted: slop",
      "",
      warning,
      "",
      "What each tank gave, in tonnes:",
      "1P         -75.10",
      "1S         362.74",
      "delivered  287.64",
      "",
    ]
  })
}

test "each tank that gained is named in the sheet's order, even if the barge gained"
    with scenarios {
  with_example(() => {
    columns = "tank,depth,temperature,density"
    swapped = "[opening]\ntrim,1.6\nlist,0\n{columns}\n1S,empty\n1P,1412,44,991.2\n"
      + "[closing]\ntrim,0.75\nlist,-0.5\n{columns}\n1P,5230,45.5,991.2\n1S,5185,46,991.2\n"
    write_file("readings", swapped)
    expect below_sheet(run_command(command)).lines() == [
      "",
      "Gained 476.560 t, so check its readings: 1S",
      "Gained 364.413 t, so check its readings: 1P",
      "",
    ]
  })
}

test "a gain is the exact difference, however the totals are rounded" with scenarios {
  with_example(() => {
    write_file("readings", starboard_gained)
    expect below_sheet(run_command(command)) == "\nGained 16.469 t, so check its readings: 1S\n\n"

    write_file("contract", contract_text.replace("total,0.01,half_up", "total,0.1,floor"))
    write_file("readings", readings_text.replace("5185,46,991.2", "empty").replace("1367", "400"))
    expect below_sheet(run_command(command)) == "\nGained 29.778 t, so check its readings: 1S\n\n"
  })
}

test "a gain is named just when it shows in the printed masses" with scenarios {
  with_example(() => {
    write_file("tables", bare_tables.replace("90.125", "0.9"))
    write_file("readings", bare_readings("0").replace("900,40,990\n[", "899,40,990\n["))
    expect below_sheet(run_command(command)) == "\nGained 0.001 t, so check its readings: T\n\n"

    write_file("contract", contract_text.replace("mass,0.001", "mass,0.1"))
    expect below_sheet(run_command(command)) == "\n"
  })
}
