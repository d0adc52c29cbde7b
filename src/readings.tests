import ./mistakes { refusal_from }
import ./samples { readings_text }

test "each reading is read into its own place" {
  given = parse(readings_text)
  expect given.opening.tilt == Tilt { trim: 0.75, list: -0.5 }
  expect given.closing.tanks == [
    TankDip { name: "1P", dip: Dip { depth: 1412, temperature: 44, density: 991.2 } },
    TankDip { name: "1S", dip: Dip { depth: 1367, temperature: 44.5, density: 991.2 } },
  ]
}

// What's said of the example once `from` is changed to `to`.
fn refusal(from: Str, to: Str) -> Text {
  refusal_from(() => parse(readings_text.replace(from, to)))
}

test refusal {
  "1S,1367", "# "         => "0: closing 1S depth is missing"
  "1S,5185", "# "         => "0: opening 1S depth is missing"
  "1412,44,", "1412,,"    => "0: closing 1P temperature is missing"
  "list,0\n", ""          => "0: closing list is missing"
  "list,0\n", "total,5\n" => "10: closing total is worked out, so it can't be entered"
}

test "a reading has to be a number" {
  expect refusal("5230", "523O").starts_with("5: expected a number")
}

test "an empty form is refused" {
  expect parse("") fails Mistake { message: "no tank is gauged", .. }
}

test "an empty tank's temperature and density are optional, and aren't kept" {
  row = each("empty", "empty,,", "empty,44", "empty,,991.2", "empty,-300,0")
  given = parse(readings_text.replace("1412,44,991.2", row))
  expect given.closing.tanks[0] == TankDip { name: "1P", dip: none }
  expect given.opening == parse(readings_text).opening
}

test "what's given for an empty tank has to be a number" {
  cell = each("warm", "empty", "1000000", "0.1234567")
  expect refusal("1412,44,991.2", each("empty,{cell}", "empty,,{cell}"))
    .starts_with("12: expected a number")
}

test "only a depth may be empty, and only in lower case" {
  expect refusal("1412", each("Empty", "EMPTY")).starts_with("12: expected a number")
  expect refusal("1412,44", "1412,empty").starts_with("12: expected a number")
  expect refusal("1.6", "empty").starts_with("9: expected a number")
}

test "an empty tank still needs a row in the other gauging, and the barge's tilt" {
  expect refusal("1S,1367", "2P,empty\n1S,1367") == "0: opening 2P depth is missing"
  expect parse("[opening]\ntank,depth\n1P,empty\n[closing]\ntank,depth\n1P,empty") fails Mistake {
    message: "opening trim is missing",
    ..,
  }
}
