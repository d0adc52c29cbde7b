// The customer's departures and their worths, which --reconcile adds.
import server/scenarios { CommandResult, run_command, write_file }
import ../main { command, compare_with, judged, refused, several_slips, with_example }
import ../samples { customer_text, readings_text, stripped_readings }

fn reconcile_with(worksheet: Str) -> CommandResult {
  write_file("customer", worksheet)
  run_command("{command} --customer customer --reconcile")
}

// All that the worksheet gets without the option, and then this reconciliation.
fn departing(worksheet: Str, lines: [Str]) -> CommandResult {
  title = "Where their worksheet departs, and what each departure is worth in tonnes delivered:"
  judged(1, [title] + lines, compare_with(worksheet).stdout)
}

test "there's nothing to reconcile without the customer's worksheet" with scenarios {
  with_example(() => {
    expect run_command("{command} --reconcile")
      == refused("--reconcile needs --customer (see --help)")
  })
}

test "nothing is added if no line departs, even for a tank that we didn't gauge" with scenarios {
  with_example(() => {
    theirs = each(readings_text, "[closing]\ntank,mass\n2P,4", "[opening]")
    expect reconcile_with(theirs) == compare_with(theirs)
  })
}

test "a slip that's only carried forward is listed once" with scenarios {
  with_example(() => {
    expect reconcile_with(customer_text) == departing(customer_text, [
      "line  figure          expected  theirs  worth",
      "  10  opening 1P vcf    0.9791  0.9790  -0.05",
      "Our 727.15 t becomes 727.10 t, a change of -0.05 t.",
    ])
  })
}

test "each slip is given its worth" with scenarios {
  with_example(() => {
    expect reconcile_with(several_slips) == departing(several_slips, [
      "line  figure                      expected  theirs  worth",
      "  10  opening 1P vcf                0.9791  0.9790  -0.05",
      "  15  opening 1S temperature          46.0      47  -0.34",
      "  34  closing 1P observed_volume   122.040  132.04  -9.70",
      "  51  delivered                     717.06  716.06  -1.00",
      "Our 727.15 t becomes 716.06 t, a change of -11.09 t.",
    ])
  })
}

test "a figure that equals ours departs, if the running sheet has moved" with scenarios {
  with_example(() => {
    theirs = "[opening]\ntank,vcf,mass\n1P,0.979,482.84"
    expect reconcile_with(theirs) == departing(theirs, [
      "line  figure           expected  theirs  worth",
      "  10  opening 1P vcf     0.9791   0.979  -0.05",
      "  13  opening 1P mass   482.791  482.84  +0.05",
      "Our 727.15 t becomes 727.15 t, a change of 0.00 t.",
    ])
  })
}

test "a figure that's refused has no worth, and the rest are still compared" with scenarios {
  with_example(() => {
    theirs = """
      [opening]
      tank,density,mass
      1P,0.9912,482.84
      1S,,4765600

      [closing]
      trim,2.1
      tank,depth,corrected_depth
      1P,1412,1335
      1S,1367,-4
      """
    expect reconcile_with(theirs) == departing(theirs, [
      "line  figure                      expected   theirs    worth",
      "   5  opening 1P density             991.2   0.9912  refused",
      "  24  opening 1S mass              476.560  4765600  refused",
      "  26  closing trim                    1.60      2.1  refused",
      "  33  closing 1P corrected_depth      1353     1335    +1.65",
      "  44  closing 1S corrected_depth      1308       -4  refused",
      "Our 727.15 t becomes 728.80 t, a change of +1.65 t.",
    ])
  })
}

test "a long figure is compared as it's written, and put in with six places" with scenarios {
  with_example(() => {
    theirs = """
      [opening]
      tank,vcf,standard_volume,mass
      1P,0.97910000001,487.6681698,482.8402549
      1S,0.9787,481.325,476.56
      total,959.4002549

      [delivery]
      delivered,727.1502549
      """
    expect reconcile_with(theirs) == departing(theirs, [
      "line  figure                        expected         theirs      worth",
      "  10  opening 1P vcf                  0.9791  0.97910000001       0.00",
      "  11  opening 1P standard_volume     487.668    487.6681698       0.00",
      "  13  opening 1P mass                482.840    482.8402549       0.00",
      "  25  opening total                   959.40    959.4002549  +0.000255",
      "  51  delivered                   727.150255    727.1502549       0.00",
      "Our 727.15 t becomes 727.150255 t, a change of +0.000255 t.",
    ])
  })
}

test "their reading is inside or outside a table as it's put in, at six places" with scenarios {
  with_example(() => {
    theirs = "[opening]\ntank,temperature\n1P,60.0000004\n1S,60.0000005\n"
    expect reconcile_with(theirs) == departing(theirs, [
      "line  figure                  expected      theirs    worth",
      "   4  opening 1P temperature      45.5  60.0000004    -4.98",
      "  15  opening 1S temperature      46.0  60.0000005  refused",
      "Our 727.15 t becomes 722.17 t, a change of -4.98 t.",
    ])
  })
}

test "a tank that only one side has as empty is filled or emptied" with scenarios {
  with_example(() => {
    write_file("readings", stripped_readings)
    theirs = """
      [closing]
      trim,1.6
      list,0
      tank,depth,temperature,density,corrected_depth,observed_volume,vcf,standard_volume,wcf,mass
      1P,120,44,991.2,66,6.234,0.9800,6.109,0.9901,6.049
      1S,empty,44.5,991.2,,0,0.9797,0,0.9901,0
      total,6.05

      [delivery]
      delivered,953.35
      """
    expect reconcile_with(theirs) == departing(theirs, [
      "line  figure                      expected  theirs    worth",
      "  28  closing 1P depth               empty     120    -6.05",
      "  30  closing 1P standard_volume     6.110   6.109     0.00",
      "  32  closing 1S depth                1367   empty  +113.82",
      "Our 845.58 t becomes 953.35 t, a change of +107.77 t.",
    ])
  })
}

test "a dip alone can't fill an empty tank, and an ungauged one shows at the total" with scenarios {
  with_example(() => {
    write_file("readings", stripped_readings)
    theirs = """
      [closing]
      tank,depth,observed_volume,mass
      1P,120,6.234,6.049
      1S,1367,117.343,113.823
      2P,300,20,19.4
      total,139.27
      """
    expect reconcile_with(theirs) == departing(theirs, [
      "line  figure                      expected  theirs    worth",
      "  28  closing 1P depth               empty     120  refused",
      "  29  closing 1P observed_volume     0.000   6.234     0.00",
      "  31  closing 1P mass                0.000   6.049    -6.05",
      "  43  closing total                 119.87  139.27   -19.40",
      "Our 845.58 t becomes 820.13 t, a change of -25.45 t.",
    ])
  })
}
