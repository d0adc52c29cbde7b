import ./samples { calculate, readings_text, stripped_readings }

fn with_running_sheet(scene: fn(edit Running), entered: Str = readings_text) {
  ours = calculate(entered: entered)
  var running = Running.new(ours.terms, ours.barge, ours.worked)
  scene(edit running)
}

// The label that's printed as `text`.
fn at(text: Str) -> Label {
  words = text.words().list()
  Label {
    gauging: Gauging.from_name(words[0]),
    tank: if words.size == 3 { words[1] } else { none },
    item: Item.named(words[words.size - 1]) else panic("the test names a figure"),
  }
}

// Whether every line is as it is on our sheet for these readings.
fn Running.is_sheet_for(self, entered: Str) -> Bool {
  calculate(entered: entered).lines.all(line => @figure(line.label) == line.value)
}

test "putting a reading in gives the sheet that entering it would" {
  (label, amendment, from, to) = each(
    ("opening trim", Amendment.number(-1), "0.75", "-1"),
    ("closing list", Amendment.number(2), "list,0\n", "list,2\n"),
    ("opening 1S depth", Amendment.number(4000), "5185", "4000"),
    ("closing 1S temperature", Amendment.number(60), "44.5", "60"),
    ("opening 1S density", Amendment.number(980), "46,991.2", "46,980"),
    ("closing 1P depth", Amendment.empty, "1412", "empty"),
  )

  with_running_sheet((edit running) => {
    expect running.put_in(at(label), amendment) == running.delivered - 727.15
    expect running.is_sheet_for(readings_text.replace(from, to))
  })
}

test "a figure that's refused changes nothing" {
  (label, value) = each(
    ("closing trim", Figure(2.1)),
    ("opening 1P depth", Figure(6001)),
    ("opening 1P density", Figure(0.9912)),
    ("closing 1S corrected_depth", Figure(-4)),
    ("opening 1P vcf", Figure(999_999)),
    ("opening 1P mass", Figure(999_999)),
  )

  with_running_sheet((edit running) => {
    expect running.put_in(at(label), :number(value)) is none
    expect running.is_sheet_for(readings_text)
    expect running.put_in(at("opening 1P wcf"), :number(1)) == 4.83
  })
}

test "a figure that's put in stays when a later one is" {
  with_running_sheet((edit running) => {
    expect running.put_in(at("opening 1P observed_volume"), :number(500)) == 1.86
    expect running.put_in(at("opening 1P vcf"), :number(1)) == 10.35
    expect running.put_in(at("opening total"), :number(1000.001)) == 28.391
    expect running.put_in(at("closing 1P mass"), :number(0)) == 118.43
    expect running.delivered == 886.181
  })
}

test "an empty tank takes a dip, and is then worked out like any other" {
  with_running_sheet(entered: stripped_readings, (edit running) => {
    dip = Dip { depth: 1412, temperature: 44, density: 991.2 }
    expect running.put_in(at("closing 1P depth"), :dip(Dip { ..dip, temperature: 61 })) is none
    expect running.put_in(at("closing 1P depth"), :dip(dip)) == -118.43
    expect running.is_sheet_for(readings_text)
  })
}

test "an empty tank's figures don't follow from each other, and only its mass counts" {
  with_running_sheet(entered: stripped_readings, (edit running) => {
    expect running.figure(at("closing 1P vcf")) is none
    expect running.put_in(at("closing 1P observed_volume"), :number(7)) == 0
    expect running.figure(at("closing 1P standard_volume")) == :number(0)
    expect running.put_in(at("closing 1P standard_volume"), :number(6)) == 0
    expect running.put_in(at("closing 1P mass"), :number(5)) == -5
  })
}

test "the delivered figure may pass a million" {
  with_running_sheet((edit running) => {
    expect running.put_in(at("opening total"), :number(999_999)) == 999_039.6
    expect running.put_in(at("closing total"), :number(-999_999)) == 1_000_231.25
    expect running.figure(at("delivered")) == :number(1_999_998)
  })
}
