import ./samples { calculate, customer_text, readings_text, stripped_readings }

fn verdict(text: Str, entered: Str = readings_text) -> Verdict {
  ours = calculate(entered: entered).lines
  compare(ours, parse(text, ours))
}

test "the cause is named, and not the figures that follow from it" {
  expect verdict(customer_text)
    == :differs(9, Stated { written: "0.9790", value: :number(0.979), line: 6 })
}

test "the first line is the first to be worked out, wherever they wrote it" {
  text = "[delivery]\ndelivered,1\n[opening]\ntank,mass,depth\n1S,1,1\n1P,1,5231"
  expect verdict(text) is :differs(2, Stated { written: "5231", .. })
}

test "a figure agrees however it's spelled, and only if it's the same number" {
  expect verdict("[delivery]\ndelivered,{each("727.15", "+727.1500000", "7.2715E2")}") == :agrees
  expect verdict("[delivery]\ndelivered,{each("727.2", "727.150000001", "1e30")}")
    is :differs(50, _)
}

test "an equal figure with a long exponent is refused, and not called a disagreement" {
  expect verdict("[delivery]\ndelivered,7.2715E+002") == :agrees
  expect verdict("[delivery]\ndelivered,7.2715E+0002") fails Mistake { line: some(2), .. }
}

test "a tank that we didn't gauge is a disagreement, even where the totals match" {
  expect verdict("[opening]\ntank,mass\n2P,0\ntotal,959.4") is :not_on_our_sheet(_, _)
}

test "a worksheet with no figures, or one that isn't a number, is refused" {
  expect verdict("[opening]") fails Mistake { line: none, .. }
  expect verdict("[opening]\ntotal,{each("n/a", "NaN", "inf", "1e400")}") fails Mistake {
    line: some(2),
    ..,
  }
}

// The verdict when we have 1P as empty at the closing, which is lines 28 to 31.
fn stripped_verdict(text: Str) -> Verdict { verdict(text, stripped_readings) }

test "empty agrees with empty, and with no number, whichever side wrote it" {
  expect stripped_verdict("[closing]\ntank,depth\n1P,empty") == :agrees
  expect stripped_verdict("[closing]\ntank,depth\n1P,{each("0", "1e-30")}") is :differs(27, _)

  dip_of_zero = readings_text.replace("1412", "0").replace("trim,1.6", "trim,-1")
  expect verdict("[closing]\ntank,depth\n1P,empty", dip_of_zero) is :differs(27, _)
}

test "they may write empty only for a depth, and only in lower case" {
  rows = each(
    "tank,mass\n1P,empty",
    "tank,depth,vcf\n1P,empty,empty",
    "tank,depth\n1P,Empty",
    "list,0\ntrim,empty",
  )
  expect stripped_verdict("[closing]\n{rows}") fails Mistake { line: some(3), .. }
}

test "an empty tank's volumes and mass are compared" {
  (name, index) = each(("observed_volume", 28), ("standard_volume", 29), ("mass", 30))
  expect stripped_verdict("[closing]\ntank,vcf,{name}\n1P,1,0") == :agrees
  expect stripped_verdict("[closing]\ntank,vcf,{name}\n1P,1,0.412") is :differs(at, _)
    and at == index
}

test "figures are passed over only for the tank and the gauging that we have as empty" {
  expect stripped_verdict("[closing]\nlist,0\ntank,temperature\n1P,1") == :agrees
  expect stripped_verdict("[opening]\ntank,temperature\n1P,1") is :differs(3, _)
  expect stripped_verdict("[closing]\ntank,temperature\n1S,1") is :differs(32, _)
  expect stripped_verdict("[closing]\ntank,depth\n2P,empty") is :not_on_our_sheet(_, _)
}

test "a worksheet is refused if all of it is passed over, but not if any of it counts" {
  passed_over = "[closing]\ntank,temperature,vcf,mass\n1P,44,0.9801"
  expect stripped_verdict(passed_over) fails Mistake { line: none, .. }
  expect stripped_verdict("{passed_over},0") == :agrees
  expect stripped_verdict("{passed_over}\n2P,44") is :not_on_our_sheet(_, _)
}
