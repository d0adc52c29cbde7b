// The cargo officer's readings: a form that has every reading, and nothing that's worked out.
import ./delivery { GaugingReadings, Readings, TankDip }
import ./figure { Figure }
import ./form { Entry }
import ./input { Mistake }
import ./item { Gauging, Label, Reading }
import ./tank { Dip, Tilt }

spec fn names_of(given: GaugingReadings) -> [Text] { given.tanks.map(one => one.name) }

// Whether the form has `value` written under this reading's label.
spec fn is_written(entries: [Entry], label: Label, value: Figure) -> Bool {
  any entry in entries { entry.label == label and figure.read(entry.written) == value }
}

spec fn is_written_empty(entries: [Entry], label: Label) -> Bool {
  any entry in entries { entry.label == label and entry.written == "empty" }
}

spec fn label_of(gauging: Gauging, tank: Text?, reading: Reading) -> Label {
  Label { gauging, tank, item: :reading(reading) }
}

spec fn are_written(entries: [Entry], gauging: Gauging, given: GaugingReadings) -> Bool {
  is_written(entries, label_of(gauging, none, :trim), given.tilt.trim)
    and is_written(entries, label_of(gauging, none, :list), given.tilt.list)
    and every one in given.tanks {
      if one.dip is some(dip) {
        is_written(entries, label_of(gauging, one.name, :depth), dip.depth)
          and is_written(entries, label_of(gauging, one.name, :temperature), dip.temperature)
          and is_written(entries, label_of(gauging, one.name, :density), dip.density)
      } else {
        is_written_empty(entries, label_of(gauging, one.name, :depth))
      }
    }
}

pub fn parse(text: Str) -> Readings {
  // No tank is counted twice, or gauged only once.
  claim if succeeds {
    result.opening.tanks.all_distinct(one => one.name)
      and result.closing.tanks.all_distinct(one => one.name)
      and names_of(result.closing) == names_of(result.opening)
  }

  // No tank on the form is left out.
  claim if succeeds and form.parse(text) returns entries {
    every entry in entries {
      if entry.label.tank is some(name) { names_of(result.opening).has(name) }
    }
  }

  // Each reading is the one that's written for that gauging and tank.
  claim if succeeds and form.parse(text) returns entries {
    are_written(entries, :opening, result.opening)
      and are_written(entries, :closing, result.closing)
  }

  var values = Map<Label, Figure>(), empty_depths = Set<Label>(), tanks = Set<Text>()
  written = form.parse(text)
  for done, entry in written {
    invariant every before in written[..done] {
      if before.label.tank is some(name) { tanks.has(name) }
    }

    invariant every label: Label {
      if values.get(label) is some(value) { is_written(written, label, value) }
    }

    invariant every label in empty_depths { is_written_empty(written, label) }

    if entry.label.item is not :reading(_) {
      fail entry.mistake("{entry.label.text()} is worked out, so it can't be entered")
    }

    if entry.says_empty() {
      empty_depths.add(entry.label)
    } else {
      values[entry.label] = input.number(entry.written, entry.line)
    }

    if entry.label.tank is some(name) { tanks.add(name) }
  }

  if tanks.is_empty() { fail Mistake { line: none, message: "no tank is gauged" } }

  // Both gaugings need every tank, or all the fuel in one would count as delivered.
  names = tanks.keys()
  Readings {
    opening: gather(values, empty_depths, :opening, names),
    closing: gather(values, empty_depths, :closing, names),
  }
}

fn gather(
  values: Map<Label, Figure>,
  empty_depths: Set<Label>,
  gauging: Gauging,
  tanks: [Text],
) -> GaugingReadings {
  claim if succeeds { names_of(result) == tanks }
  claim if succeeds {
    values.get(label_of(gauging, none, :trim)) == result.tilt.trim
      and values.get(label_of(gauging, none, :list)) == result.tilt.list
      and every one in result.tanks {
        if one.dip is some(dip) {
          values.get(label_of(gauging, one.name, :depth)) == dip.depth
            and values.get(label_of(gauging, one.name, :temperature)) == dip.temperature
            and values.get(label_of(gauging, one.name, :density)) == dip.density
        } else {
          empty_depths.has(label_of(gauging, one.name, :depth))
        }
      }
  }

  GaugingReadings {
    tilt: Tilt {
      trim: required(values, gauging, none, :trim),
      list: required(values, gauging, none, :list),
    },
    tanks: tanks.map(name => {
      if empty_depths.has(Label { gauging, tank: name, item: :reading(:depth) }) {
        return TankDip { name, dip: none }
      }

      dip = Dip {
        depth: required(values, gauging, name, :depth),
        temperature: required(values, gauging, name, :temperature),
        density: required(values, gauging, name, :density),
      }

      TankDip { name, dip }
    }),
  }
}

fn required(values: Map<Label, Figure>, gauging: Gauging, tank: Str?, reading: Reading) -> Figure {
  label = Label { gauging, tank, item: :reading(reading) }
  values.get(label) else fail Mistake { line: none, message: "{label.text()} is missing" }
}
