// Files that are refused. Those with a bad comment are in comments_and_spaces.tests.
import server/scenarios { run_command, write_file }
import ../main { command, compare_with, refused, run_with, with_example }
import ../samples { contract_text, tables_text }

test "a mistake in a file is reported with the file's name" with scenarios {
  with_example(() => {
    expect run_with("list,0\n", "trim,0\n") == refused("readings:10: closing trim is given twice")
    expect run_with("list,0\n", "") == refused("readings: closing list is missing")
    expect run_command("tables nowhere readings") == refused("nowhere: no such file or folder")
    expect run_command("tables").exit_code == 2
  })
}

test "a miscopied vcf is refused, wherever the readings fall" with scenarios {
  with_example(() => {
    write_file("tables", tables_text.replace("0.9759", "0.9579"))
    expect run_command(command) == refused(
      "tables:52: a volume correction factor can't rise with the temperature, "
        + "but 0.9690 is greater than the 0.9579 above it"
    )

    out_of_range = "a volume correction factor has to be from 0.5 to 1.5, but found"
    write_file("tables", tables_text.replace("0.9759", "9.759"))
    expect run_command(command) == refused("tables:51: {out_of_range} 9.759")
    write_file("tables", tables_text.replace("0.9896", "9.896"))
    expect run_command(command) == refused("tables:49: {out_of_range} 9.896")
  })
}

test "a count of places isn't taken as a rounding step" with scenarios {
  with_example(() => {
    advice = "It isn't a count of places: 0.001 keeps three places"
    write_file("contract", contract_text.replace("mass,0.001", "mass,3"))
    expect run_command(command)
      == refused("contract:9: the rounding step for mass has to be at most 1. {advice}")

    write_file("contract", contract_text.replace("vcf,0.0001", "vcf,4"))
    expect run_command(command)
      == refused("contract:6: the rounding step for vcf has to be below 1. {advice}")
  })
}

test "a delivered figure under a gauging is refused, and not passed over" with scenarios {
  with_example(() => {
    expect compare_with("[closing]\ntank,mass\n1P,118.427\ndelivered,1")
      == refused("customer:4: \"delivered\" can't be a tank's name")
  })
}
