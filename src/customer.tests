import ./contract
import ./delivery
import ./readings
import ./samples { contract_text, customer_text, readings_text, tables_text }
import ./tables

fn verdict(text: Str) -> Verdict {
  terms = contract.parse(contract_text)
  worked = delivery.work_out(terms, tables.parse(tables_text), readings.parse(readings_text))
  compare(sheet.lines(terms, worked), parse(text))
}

test "the cause is named, and not the figures that follow from it" {
  expect verdict(customer_text)
    == :differs(9, Stated { written: "0.9790", value: :number(0.979), line: 6 })
}

test "the first line is the first to be worked out, wherever they wrote it" {
  text = "[delivery]\ndelivered,1\n[opening]\ntank,mass,depth\n1S,1,1\n1P,1,5231"
  expect verdict(text) is :differs(2, Stated { written: "5231", .. })
}

test "a figure agrees however it's spelled, and only if it's the same number" {
  expect verdict("[delivery]\ndelivered,{each("727.15", "+727.1500000", "7.2715E2")}") == :agrees
  expect verdict("[delivery]\ndelivered,{each("727.2", "727.150000001", "1e30")}")
    is :differs(50, _)
}

test "an equal figure with a long exponent is refused, and not called a disagreement" {
  expect verdict("[delivery]\ndelivered,7.2715E+002") == :agrees
  expect verdict("[delivery]\ndelivered,7.2715E+0002") fails Mistake { line: some(2), .. }
}

test "a tank that we didn't gauge is a disagreement, even where the totals match" {
  expect verdict("[opening]\ntank,mass\n2P,0\ntotal,959.4") is :not_on_our_sheet(_, _)
}

test "a worksheet with no figures, or one that isn't a number, is refused" {
  expect parse("[opening]") fails Mistake { line: none, .. }
  expect parse("[opening]\ntotal,{each("n/a", "NaN", "inf", "1e400")}") fails Mistake {
    line: some(2),
    ..,
  }
}
