// The cargo officer's readings: a form that has every reading, and nothing that's worked out.
import ./delivery { GaugingReadings, Readings, TankDip }
import ./figure { Figure }
import ./form
import ./input { Mistake }
import ./item { Gauging, Label, Reading }
import ./tank { Dip, Tilt }

spec fn names_of(given: GaugingReadings) -> [Text] { given.tanks.map(one => one.name) }

pub fn parse(text: Str) -> Readings {
  // No tank is counted twice, or gauged only once.
  claim if succeeds {
    result.opening.tanks.all_distinct(one => one.name)
      and result.closing.tanks.all_distinct(one => one.name)
      and names_of(result.closing) == names_of(result.opening)
  }

  // No tank on the form is left out.
  claim if succeeds and form.parse(text) returns entries {
    every entry in entries {
      if entry.label.tank is some(name) { names_of(result.opening).has(name) }
    }
  }

  var values = Map<Label, Figure>(), tanks = Set<Text>()
  written = form.parse(text)
  for done, entry in written {
    invariant every before in written[..done] {
      if before.label.tank is some(name) { tanks.has(name) }
    }

    if entry.label.item is not :reading(_) {
      fail entry.mistake("{entry.label.text()} is worked out, so it can't be entered")
    }

    values[entry.label] = input.number(entry.written, entry.line)
    if entry.label.tank is some(name) { tanks.add(name) }
  }

  if tanks.is_empty() { fail Mistake { line: none, message: "no tank is gauged" } }

  // Both gaugings need every tank, or all the fuel in one would count as delivered.
  names = tanks.keys()
  Readings { opening: gather(values, :opening, names), closing: gather(values, :closing, names) }
}

fn gather(values: Map<Label, Figure>, gauging: Gauging, tanks: [Text]) -> GaugingReadings {
  claim if succeeds { names_of(result) == tanks }

  GaugingReadings {
    tilt: Tilt {
      trim: required(values, gauging, none, :trim),
      list: required(values, gauging, none, :list),
    },
    tanks: tanks.map(name => {
      dip = Dip {
        depth: required(values, gauging, name, :depth),
        temperature: required(values, gauging, name, :temperature),
        density: required(values, gauging, name, :density),
      }

      TankDip { name, dip }
    }),
  }
}

fn required(values: Map<Label, Figure>, gauging: Gauging, tank: Str?, reading: Reading) -> Figure {
  label = Label { gauging, tank, item: :reading(reading) }
  values.get(label) else fail Mistake { line: none, message: "{label.text()} is missing" }
}
