import ./samples { readings_text }

test "each reading is read into its own place" {
  given = parse(readings_text)
  expect given.opening.tilt == Tilt { trim: 0.75, list: -0.5 }
  expect given.closing.tanks == [
    TankDip { name: "1P", dip: Dip { depth: 1412, temperature: 44, density: 991.2 } },
    TankDip { name: "1S", dip: Dip { depth: 1367, temperature: 44.5, density: 991.2 } },
  ]
}

// What's said of the example once `from` is changed to `to`.
fn refusal(from: Str, to: Str) -> Text {
  _ = parse(readings_text.replace(from, to)) catch e { return "{e.line else 0}: {e.message}" }
  "accepted"
}

test refusal {
  "1S,1367", "# "         => "0: closing 1S depth is missing"
  "1S,5185", "# "         => "0: opening 1S depth is missing"
  "1412,44,", "1412,,"    => "0: closing 1P temperature is missing"
  "list,0\n", ""          => "0: closing list is missing"
  "list,0\n", "total,5\n" => "10: closing total is worked out, so it can't be entered"
}

test "a reading has to be a number" {
  expect refusal("5230", "523O").starts_with("5: expected a number")
}

test "an empty form is refused" {
  expect parse("") fails Mistake { message: "no tank is gauged", .. }
}
