import ./mistakes { refusal_from }
import ./samples { tables_text }

test "each table is filed under its tank" {
  barge = parse(tables_text)
  expect barge.tanks.keys() == ["1P", "1S"]
  starboard = barge.tanks.get("1S") else panic("it's in the example")
  expect starboard.volume.look_up(2000, 0).entry == 182.79
  expect starboard.trim is :corrects_depth(trim) and trim.columns == [-1, 0, 1, 2]
  expect starboard.list?.entries == [[-20, 0, 22], [-26, 0, 26]]
  expect barge.vcf.look_up(50, 985).entry == 0.9758
}

// What's said of the example once `from` is changed to `to`.
fn refusal(from: Str, to: Str) -> Text { refusal_from(() => parse(tables_text.replace(from, to))) }

test refusal {
  "[list 1S]", "[list 1P]"            => "41: [list 1P] is given twice"
  "[list 1S]", "[list 2S]"            => "0: there's no [volume 2S] table"
  "[list 1S]", "[heel 1S]"            => "41: expected [volume TANK], [trim TANK], [list TANK] or [vcf]"
  "[list 1S]", "[list 1S]\n[list 2S]" => "41: [list 1S] has no entries"
  "2000,183.275", "2,000,183.275"     => "8: expected 2 cells, but found 3"
  "2000,183.275", "1000,183.275"      => "8: each depth has to be above the one before it"
  "183.275", "18.3275"                => "8: a volume can't be less than the one at the depth before it"
  "0.412", "-0.412"                   => "6: a volume can't be negative"
  "0.9830", "0"                       => "50: a volume correction factor has to be from 0.5 to 1.5, but found 0"
  "980,985", "985,980"                => "48: each density has to be above the one before it"
  "temperature,", "density,"          => "48: expected the word temperature, and then each column's density"
}

test "a blank entry isn't taken as 0" {
  expect refusal("0,22,0,-20", "0,22,,-20").starts_with("22: expected a number")
}

test "the vcf table is required" {
  expect parse("") fails Mistake { message: "there's no [vcf] table", .. }
}

test "trim can't be corrected for twice" {
  expect refusal("depth,volume", "depth,0")
    == "0: [volume 1P] has trim columns, so [trim 1P] would correct for trim twice"
}

test "a volume table's header names both of its forms when it's neither" {
  expect refusal("depth,volume", each("depth,m3", "depth"))
    .starts_with("5: expected depth,volume or")
}

test "a vcf may be 0.5 or 1.5, or equal the one above it, but no more than that" {
  expect refusal("0.9896", "1.5") == "accepted"
  expect refusal("0.9692", each("0.5", "0.9761")) == "accepted"
  expect refusal("0.9896", "1.500001").ends_with("from 0.5 to 1.5, but found 1.500001")
  expect refusal("0.9692", "0.499999").ends_with("from 0.5 to 1.5, but found 0.499999")
  expect refusal("0.9692", "0.976101").ends_with("0.976101 is greater than the 0.9761 above it")
  expect refusal("0.9826", "0.9897").ends_with("0.9897 is greater than the 0.9896 above it")
}
