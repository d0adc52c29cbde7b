// What's in a file besides its figures: comments, and characters that can't be seen.
import server/scenarios { CommandResult, run_command, write_file }
import ../main { command, compare_with, example_output, judged, refused, with_example }
import ../samples { contract_text, customer_text, readings_text, tables_text }

// The file as a spreadsheet saves it, with a byte-order mark, padded rows and CR LF.
fn as_saved(text: Str) -> Text {
  "\u{feff}" + text.lines().map(line => "{line},,\r\n").join("")
}

test "files that a spreadsheet saved agree in full, and leave nothing to reconcile" with scenarios {
  with_example(() => {
    header = "tank,mass,wcf,standard_volume,vcf,observed_volume,corrected_depth,"
      + "list_correction,trim_correction,density,temperature,depth"
    theirs = """
      [opening]
      trim,0.75
      list,-0.5
      total,959.4
      {header}
      1S,476.56,0.9901,481.325,0.9787,491.8,5147,-6,-32,991.2,46,5185
      1P,482.84,0.9901,487.668,0.9791,498.078,5204,6,-32,991.2,45.5,5230
      [closing]
      trim,1.6
      list,0
      total,232.25
      {header}
      1S,113.823,0.9901,114.961,0.9797,117.343,1308,0,-59,991.2,44.5,1367
      1P,118.427,0.9901,119.611,0.9801,122.04,1353,0,-59,991.2,44,1412
      [delivery]
      delivered,7.2715E2
      """
    write_file("tables", as_saved(tables_text))
    write_file("contract", as_saved(contract_text))
    write_file("readings", as_saved(readings_text))
    write_file("customer", as_saved(theirs))
    expect run_command("{command} --customer customer --reconcile")
      == judged(0, ["The customer's worksheet agrees on all that it gives: 51 of 51 lines."])
  })
}

test "a comment of several lines is passed over in every file" with scenarios {
  with_example(() => {
    comment = "\"# Barge A\nVoyage 12\",,,\n"
    write_file("tables", comment + tables_text)
    write_file("contract", comment + contract_text)
    write_file("readings", comment + readings_text)
    expect run_command(command) == CommandResult { stdout: example_output }

    offer = "\"# Their first offer:\n[delivery]\ndelivered,700\",,,\n"
    expect compare_with(offer + customer_text) == judged(1, [
      "The customer's worksheet first disagrees at line 10, opening 1P vcf:",
      "  ours    0.9791",
      "  theirs  0.9790  (line 9 of their file)",
      "It leaves out 2 earlier lines, which couldn't be compared.",
    ])
  })
}

test "a quantity inside a comment's later cell isn't taken as agreed" with scenarios {
  with_example(() => {
    remarks = "# Remarks,\"Their first offer:\n[delivery]\ndelivered,727.15\n# withdrawn\"\n"
    expect compare_with(remarks + readings_text) == refused("customer:1: a quote isn't closed")
  })
}

test "a comment that lacks its closing quote is refused if text follows the next one"
    with scenarios {
  with_example(() => {
    expect compare_with("[opening]\ntrim,0.75\n\"# checked twice\nlist,9\n# a 6\" pipe\n")
      == refused("customer:3: a quote isn't closed, since there's text after the one on line 5")
  })
}

test "a figure that follows a comment and a lone CR isn't passed over" with scenarios {
  with_example(() => {
    expect compare_with("[opening]\ntrim,0.75\n# checked twice\rlist,9\n")
      == refused("customer:3: a CR isn't followed by an LF")
  })
}

test "a figure that follows a comment and a line separator isn't passed over" with scenarios {
  with_example(() => {
    expect compare_with("[opening]\ntrim,0.75\n# checked twice\u{2028}list,9\n")
      == refused("customer:3: a line has to end with LF or CR LF, but this one ends with U+2028")
  })
}

test "a no-break space doesn't make another tank" with scenarios {
  with_example(() => {
    plain = compare_with(customer_text)
    expect compare_with(customer_text.replace("1S", "1S\u{a0}")) == plain

    write_file("tables", tables_text.replace("volume 1S", "volume\u{a0}1S"))
    write_file("contract", contract_text.replace("in_air", "\u{a0}in_air"))
    write_file("readings", readings_text.replace("5230", "5230\u{a0}"))
    expect compare_with(customer_text) == plain
  })
}
