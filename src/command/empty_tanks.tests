// Tanks that are entered as empty, on the sheet and in the verdict.
import server/scenarios { CommandResult, run_command, write_file }
import ../main { command, compare_with, judged, refused, run_with, tables_with_slop, with_example }
import ../samples { readings_text, stripped_readings }

const stripped_output: Str = embed "../../test/expected/stripped.txt"
const empty_slop_output: Str = embed "../../test/expected/empty_slop.txt"

test "a stripped tank has four lines and no step effects, whatever follows its depth"
    with scenarios {
  with_example(() => {
    write_file("readings", stripped_readings.replace("empty", "empty{each("", ",,", ",44,991.2")}"))
    expect run_command(command) == CommandResult { stdout: stripped_output }
  })
}

test "no tilt, temperature or density can refuse an empty tank" with scenarios {
  with_example(() => {
    write_file("tables", tables_with_slop)
    opening = readings_text.replace("1S,5185", "slop,empty\n1S,5185")
    write_file("readings", opening.replace("1412,44,991.2", "empty,25,991.2\nslop,empty,0,0"))
    expect run_command(command) == CommandResult { stdout: empty_slop_output }
  })
}

test "an empty tank still needs a volume table" with scenarios {
  with_example(() => {
    expect run_with("1S,", "2P,empty\n1S,") == refused("opening 2P: there's no [volume 2P] table")
  })
}

test "their other figures for an empty tank aren't counted" with scenarios {
  with_example(() => {
    write_file("readings", stripped_readings)
    theirs = "[closing]\ntank,depth,temperature,density,vcf,mass\n1P,empty,44,991.2,0.9801,0\n"
      + "1S,1367,44.5,991.2,0.9797,113.823\n[delivery]\ndelivered,845.58\n"
    agrees = "The customer's worksheet agrees on all that it gives:"
    expect compare_with(theirs) == judged(0, ["{agrees} 8 of 44 lines."], stripped_output)
    expect compare_with("[closing]\ntank,temperature{each("\n1P,44", ",vcf\n1P,44,0.9801")}")
      == refused("customer: there are no figures to compare")
  })
}

test "a tank that only one side has as empty is disputed at its depth" with scenarios {
  with_example(() => {
    expect compare_with("[closing]\ntank,depth\n1P,1412\n1S,empty\n") == judged(1, [
      "The customer's worksheet first disagrees at line 39, closing 1S depth:",
      "  ours     1367",
      "  theirs  empty  (line 4 of their file)",
      "It leaves out 37 earlier lines, which couldn't be compared.",
    ])

    write_file("readings", stripped_readings)
    theirs =
      "[closing]\ntank,depth,temperature,density\n1P,0,44,991.2\n[delivery]\ndelivered,845.58"
    verdict = [
      "The customer's worksheet first disagrees at line 28, closing 1P depth:",
      "  ours    empty",
      "  theirs      0  (line 3 of their file)",
      "It leaves out 27 earlier lines, which couldn't be compared.",
    ]
    expect compare_with(theirs) == judged(1, verdict, stripped_output)
  })
}
