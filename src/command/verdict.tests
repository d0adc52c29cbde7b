// The verdict on the customer's worksheet, which --customer adds.
import server/scenarios { run_command, write_file }
import ../main { command, compare_with, judged, refused, with_example }
import ../samples { customer_text, readings_text }

const no_quantity = "It gives no delivered figure, so the quantity isn't agreed yet."

test "the first line that the customer disputes is named, with both figures" with scenarios {
  with_example(() => {
    expect compare_with(customer_text) == judged(1, [
      "The customer's worksheet first disagrees at line 10, opening 1P vcf:",
      "  ours    0.9791",
      "  theirs  0.9790  (line 6 of their file)",
      "It leaves out 2 earlier lines, which couldn't be compared.",
    ])

    expect compare_with("[opening]\ntrim,-0.75") == judged(1, [
      "The customer's worksheet first disagrees at line 1, opening trim:",
      "  ours     0.75",
      "  theirs  -0.75  (line 2 of their file)",
    ])

    expect compare_with("[closing]\ntank,mass\n2P,4") == judged(1, [
      "The customer's worksheet first disagrees at a tank that we didn't gauge.",
      "Line 3 of their file has closing 2P mass 4.",
    ])
  })
}

test "a tank's name in another case is a tank that we didn't gauge, ahead of any line"
    with scenarios {
  with_example(() => {
    expect compare_with(customer_text.replace("1S", "1s")) == judged(1, [
      "The customer's worksheet first disagrees at a tank that we didn't gauge.",
      "Line 7 of their file has opening 1s depth 5185.",
    ])
  })
}

test "an agreement says how much was compared" with scenarios {
  with_example(() => {
    expect compare_with(readings_text) == judged(0, [
      "The customer's worksheet agrees on all that it gives: 16 of 51 lines.",
      no_quantity,
    ])
    expect compare_with("") == refused("customer: there are no figures to compare")
  })
}

test "the quantity isn't agreed until they give the delivered figure" with scenarios {
  with_example(() => {
    agreement = "The customer's worksheet agrees on all that it gives: 2 of 51 lines."
    expect compare_with("[opening]\ntrim,0.75\nlist,-0.5\n") == judged(0, [agreement, no_quantity])
    expect compare_with("[opening]\ntotal,959.4\n[closing]\ntotal,232.25\n[delivery]")
      == judged(0, [agreement, no_quantity])
    expect compare_with("[opening]\ntrim,0.75\n[delivery]\ndelivered,727.15")
      == judged(0, [agreement])
  })
}

test "a second worksheet is refused, and doesn't take the place of the first" with scenarios {
  with_example(() => {
    write_file("customer", customer_text)
    expect run_command("{command} --customer customer --customer readings")
      == refused("--customer was given twice (see --help)")
  })
}
