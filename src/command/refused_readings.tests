// Deliveries that are refused, though their files can be read.
import server/scenarios { run_command, write_file }
import ../main {
  bare_readings, bare_tables, center_readings, center_tables, command, refused, run_with,
  with_example,
}
import ../samples { contract_text, tables_text }

test "a refused reading is explained, and no figure is printed" with scenarios {
  with_example(() => {
    expect run_with("5185", "6001")
      == refused("opening 1S: depth 6001 is outside the [trim 1S] table, which runs from 0 to 6000")
    expect run_with("trim,1.6", "trim,2.05")
      == refused("closing 1P: trim 2.05 is outside the [trim 1P] table, which runs from -1 to 2")
    expect run_with("44.5", "60.5") == refused(
      "closing 1S: temperature 60.5 is outside the [vcf] table, which runs from 30 to 60"
    )
    expect run_with("1412", "0") == refused(
      "closing 1P: corrected_depth -54 is outside the [volume 1P] table, which runs from 0 to 6000"
    )
    expect run_with("991.2", "0.9912")
      == refused("opening 1P: density 0.9912 is no heavier than air: give it in kg/m3")
    expect run_with("1S", "2S") == refused("opening 2S: there's no [volume 2S] table")
  })
}

test "a dip outside the volume table is refused, though it would round to the table's end"
    with scenarios {
  with_example(() => {
    write_file("tables", bare_tables)
    write_file("contract", contract_text.replace("corrected_depth,1", "corrected_depth,5"))
    depth = each("902", "900.4", "-2")
    write_file("readings", bare_readings("0").replace("T,900", "T,{depth}"))
    expect run_command(command) == refused(
      "opening T: depth {depth} is outside the [volume T] table, which runs from 0 to 900"
    )
  })
}

test "a volume table's trim columns don't let in a list, or a dip past its end" with scenarios {
  with_example(() => {
    write_file("tables", center_tables)
    write_file("readings", center_readings.replace("0.5\nlist,0", "0.5\nlist,0.1"))
    expect run_command(command)
      == refused("opening 2C: list 0.1 isn't 0, and there's no [list 2C] table")

    write_file("contract", contract_text.replace("corrected_depth,1", "corrected_depth,5"))
    write_file("readings", center_readings.replace("3500", "4002"))
    expect run_command(command) == refused(
      "opening 2C: depth 4002 is outside the [volume 2C] table, which runs from 0 to 4000"
    )
  })
}

test "a stage or a total that reaches a million is refused by name" with scenarios {
  with_example(() => {
    write_file("tables", bare_tables.replace("90.125", "900000").replace("0.98", "1.5"))
    write_file("readings", bare_readings("0"))
    expect run_command(command)
      == refused("opening T: standard_volume reaches a million, which is too large")

    write_file("tables", tables_text.replace("575.960", "900000").replace("575.188", "900000"))
    expect run_with("5230,45.5,991.2\n1S,5185", "6000,45.5,991.2\n1S,6000")
      == refused("opening total reaches a million, which is too large")
  })
}
