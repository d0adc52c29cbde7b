// What each tank gave, which --by-tank adds.
import server/scenarios { CommandResult, run_command, write_file }
import ../main { command, refused, several_slips, starboard_gained, with_example }
import ../samples { contract_text, readings_text, tables_text }

// Expects --by-tank to add these rows above the step effects, and to change nothing else.
fn expect_by_tank(readings: Str, rows: [Str], options: Str = "") {
  write_file("readings", readings)
  without = run_command("{command}{options}")
  (above, some(below)) = without.stdout.cut_text("\nChange in") else panic("there's no sheet")
  stdout = "{above}\nWhat each tank gave, in tonnes:\n{rows.join("\n")}\n\nChange in{below}"
  expect run_command("{command}{options} --by-tank") == CommandResult { ..without, stdout }
}

test "what each tank gave is from our own figures, whatever the customer has" with scenarios {
  with_example(() => {
    write_file("customer", several_slips)
    options = each("", " --customer customer", " --customer customer --reconcile")
    rows = ["1P         364.41", "1S         362.74", "delivered  727.15"]
    expect_by_tank(readings_text, rows, options)
  })
}

test "the tanks are in the sheet's order, and one that gained fuel is negative" with scenarios {
  with_example(() => {
    expect_by_tank(starboard_gained, [
      "1S         -16.47", "1P         364.41", "delivered  347.94",
    ])
  })
}

test "a stripped tank gave all that it had, and one that wasn't gauged has no row" with scenarios {
  with_example(() => {
    given = readings_text.replace("1P", "# 1P").replace("1367,44.5,991.2", "empty")
    expect_by_tank(given, ["1S         476.56", "delivered  476.56"])
  })
}

test "a tank whose mass didn't change is still listed" with scenarios {
  with_example(() => {
    same = "trim,1\nlist,0\ntank,depth,temperature,density"
    given = "[opening]\n{same}\n1P,5230,45.5,991.2\n1S,3000,46,991.2\n"
      + "[closing]\n{same}\n1P,1413,44,991.2\n1S,3000,46,991.2\n"
    expect_by_tank(given, ["1P         360.87", "1S           0.00", "delivered  360.87"])
  })
}

test "what a tank gave is rounded and printed like a total" with scenarios {
  with_example(() => {
    write_file("contract", contract_text.replace("total,0.01,half_up", "total,0.1,floor"))
    given = readings_text.replace("5185,46,991.2", "empty").replace("1367", "400")
    expect_by_tank(given, ["1P         364.4", "1S         -29.8", "delivered  334.6"])
  })
}

test "the column ends on the sheet's delivered figure, by a row for the rounding" with scenarios {
  with_example(() => {
    given = readings_text.replace("1412", "1411")
    expect_by_tank(given, [
      "1P          364.51",
      "1S          362.74",
      "[rounding]   -0.01",
      "delivered   727.24",
    ])
    expect run_command(command).stdout.contains("  51  delivered                    727.24  t\n")

    write_file("tables", tables_text.replace("1S", "rounding"))
    expect_by_tank(given.replace("1S", "rounding"), [
      "1P          364.51",
      "rounding    362.74",
      "[rounding]   -0.01",
      "delivered   727.24",
    ])
    write_file("tables", tables_text.replace("1S", "[rounding]"))
    expect run_command("{command} --by-tank")
      == refused("tables:25: \"[rounding]\" can't be a tank's name")
  })
}

test "what each tank gave is listed for readings that start with a long comment" with scenarios {
  with_example(() => {
    comment = "\"# Barge A\nVoyage 12\",,,\n"
    expect_by_tank(comment + readings_text.replace("1412", "1410"), [
      "1P          364.60",
      "1S          362.74",
      "[rounding]   -0.01",
      "delivered   727.33",
    ])
  })
}

test "a refusal prints no tank's figure" with scenarios {
  with_example(() => {
    expect run_command("{command} --by-tank --customer nowhere")
      == refused("nowhere: no such file or folder")

    write_file("readings", readings_text.replace("1412,44", "1412,61"))
    expect run_command("{command} --by-tank")
      == refused("closing 1P: temperature 61 is outside the [vcf] table, which runs from 30 to 60")
  })
}
