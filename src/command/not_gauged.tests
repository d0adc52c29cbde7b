// Tanks that are in the tables, and in neither gauging.
import server/scenarios { CommandResult, write_file }
import ../main { run_with, tables_with_slop, with_example }

const not_gauged_output: Str = embed "../../test/expected/not_gauged.txt"

test "the tanks that weren't gauged are named, in the tables' order" with scenarios {
  with_example(() => {
    write_file("tables", tables_with_slop)
    expect run_with("1S", "# 1S") == CommandResult { stdout: not_gauged_output }
  })
}
