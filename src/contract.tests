import ./mistakes { refusal_from }
import ./samples { contract_text }

test "each term is read into its own place" {
  terms = parse(contract_text.replace("round,vcf,0.0001,half_up", "round,vcf,0.00005,half_even"))
  expect terms.rounding(:vcf) == Rounding { step: 0.00005, mode: :half_even }
  expect terms.rounding(:total) == Rounding { step: 0.01, mode: :half_up }
  expect terms.step(:temperature) == 0.5
  expect terms.weighing == :in_air
}

// What's said of the example once `from` is changed to `to`.
fn refusal(from: Str, to: Str) -> Text {
  refusal_from(() => parse(contract_text.replace(from, to)))
}

test refusal {
  "round,mass", "# "               => "0: there's no row that starts with round,mass"
  "step,list", "# "                => "0: there's no row that starts with step,list"
  "weigh,", "# "                   => "0: there's no row that starts with weigh"
  "round,wcf", "round,vcf"         => "8: vcf already has a rounding"
  "step,list", "step,trim"         => "14: trim already has a step"
  "in_air", "in_air\nweigh,in_air" => "20: there's already a weigh row"
  "in_air", "wet"                  => "19: found \"wet\", but expected one of in_air, in_vacuum"
  "total,0.01", "total,0"          => "10: a step has to be above 0, as 0.001 is"
  "0.01,half_up", "0.01"           => "10: expected round,STAGE,STEP,MODE or step,READING,STEP or weigh,HOW"
}

test "an unknown stage, mode or reading is refused" {
  expect refusal("round,mass", "round,depth").starts_with("9: found \"depth\"")
  expect refusal("0.01,half_up", "0.01,nearest").starts_with("10: found \"nearest\"")
  expect refusal("step,list", "step,heel").starts_with("14: found \"heel\"")
}

test "a volume or a mass may be rounded to whole units, and no further" {
  row = each("observed_volume,0.001", "standard_volume,0.001", "mass,0.001", "total,0.01")
  stage = row.cut(',').0
  expect refusal(row, "{stage},1") == "accepted"
  expect refusal(row, "{stage},1.000001").contains("step for {stage} has to be at most 1.")
}

test "a factor can't be rounded to whole units" {
  stage = each("vcf", "wcf")
  expect refusal("{stage},0.0001", "{stage},0.999999") == "accepted"
  expect refusal("{stage},0.0001", "{stage},1").contains("step for {stage} has to be below 1.")
}

test "a depth's rounding and a reading's step may be above 1" {
  row = each("trim_correction,1", "list_correction,1", "corrected_depth,1", "step,depth,1")
  expect refusal(row, "{row}0") == "accepted"
}
