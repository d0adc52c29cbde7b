// The cargo officer's readings: a form that has every reading, and nothing that's worked out.
import ./delivery { GaugingReadings, Readings, TankDip }
import ./figure { Figure }
import ./form { Entry }
import ./input { Mistake }
import ./item { Gauging, Label, Reading }
import ./tank { Dip, Tilt }

spec fn names_of(given: GaugingReadings) -> [Text] { given.tanks.map(one => one.name) }

// Whether the form has `value` written under this reading's label.
spec fn is_written(entries: [Entry], label: Label, value: Figure) -> Bool {
  any entry in entries { entry.label == label and figure.read(entry.written) == value }
}

spec fn is_written_empty(entries: [Entry], label: Label) -> Bool {
  any entry in entries { entry.label == label and entry.written == "empty" }
}

spec fn label_of(gauging: Gauging, tank: Text?, reading: Reading) -> Label {
  Label { gauging, tank, item: :reading(reading) }
}

spec fn are_written(entries: [Entry], gauging: Gauging, given: GaugingReadings) -> Bool {
  is_written(entries, label_of(gauging, none, :trim), given.tilt.trim)
    and is_written(entries, label_of(gauging, none, :list), given.tilt.list)
    and every one in given.tanks {
      if one.dip is some(dip) {
        is_written(entries, label_of(gauging, one.name, :depth), dip.depth)
          and is_written(entries, label_of(gauging, one.name, :temperature), dip.temperature)
          and is_written(entries, label_of(gauging, one.name, :density), dip.density)
      } else {
        is_written_empty(entries, label_of(gauging, one.name, :depth))
      }
    }
}

// What's entered for one reading. Only a depth can be `empty`.
type Entered = number(Figure) | empty

pub fn parse(text: Str) -> Readings {
  // No tank is counted twice, or gauged only once.
  claim if succeeds {
    result.opening.tanks.all_distinct(one => one.name)
      and result.closing.tanks.all_distinct(one => one.name)
      and names_of(result.closing) == names_of(result.opening)
  }

  // No tank on the form is left out.
  claim if succeeds and form.parse(text) returns entries {
    every entry in entries {
      if entry.label.tank is some(name) { names_of(result.opening).has(name) }
    }
  }

  // Each reading is the one that's written for that gauging and tank.
  claim if succeeds and form.parse(text) returns entries {
    are_written(entries, :opening, result.opening)
      and are_written(entries, :closing, result.closing)
  }

  var values = Map<Label, Entered>(), tanks = Set<Text>()
  written = form.parse(text)
  for done, entry in written {
    invariant every before in written[..done] {
      if before.label.tank is some(name) { tanks.has(name) }
    }

    invariant every label: Label {
      match values.get(label) {
        some(:number(value)) => is_written(written, label, value)
        some(:empty) => is_written_empty(written, label)
        none => true
      }
    }

    if entry.label.item is not :reading(_) {
      fail entry.mistake("{entry.label.text()} is worked out, so it can't be entered")
    }

    values[entry.label] = parse_value(entry)
    if entry.label.tank is some(name) { tanks.add(name) }
  }

  if tanks.is_empty() { fail Mistake { line: none, message: "no tank is gauged" } }

  // Both gaugings need every tank, or all the fuel in one would count as delivered.
  names = tanks.keys()
  Readings { opening: gather(values, :opening, names), closing: gather(values, :closing, names) }
}

fn parse_value(entry: Entry) -> Entered {
  if entry.says_empty() { :empty } else { :number(input.number(entry.written, entry.line)) }
}

fn gather(values: Map<Label, Entered>, gauging: Gauging, tanks: [Text]) -> GaugingReadings {
  claim if succeeds { names_of(result) == tanks }
  claim if succeeds {
    values.get(label_of(gauging, none, :trim)) == :number(result.tilt.trim)
      and values.get(label_of(gauging, none, :list)) == :number(result.tilt.list)
      and every one in result.tanks {
        if one.dip is some(dip) {
          values.get(label_of(gauging, one.name, :depth)) == :number(dip.depth)
            and values.get(label_of(gauging, one.name, :temperature)) == :number(dip.temperature)
            and values.get(label_of(gauging, one.name, :density)) == :number(dip.density)
        } else {
          values.get(label_of(gauging, one.name, :depth)) == :empty
        }
      }
  }

  GaugingReadings {
    tilt: Tilt {
      trim: required(values, reading_label(gauging, none, :trim)),
      list: required(values, reading_label(gauging, none, :list)),
    },
    tanks: tanks.map(name => TankDip { name, dip: gather_dip(values, gauging, name) }),
  }
}

// Returns none for an empty tank, which needs no temperature or density.
fn gather_dip(values: Map<Label, Entered>, gauging: Gauging, tank: Str) -> Dip? {
  depth = reading_label(gauging, tank, :depth)
  if values.get(depth) == :empty { return none }

  Dip {
    depth: required(values, depth),
    temperature: required(values, reading_label(gauging, tank, :temperature)),
    density: required(values, reading_label(gauging, tank, :density)),
  }
}

fn reading_label(gauging: Gauging, tank: Str?, reading: Reading) -> Label {
  Label { gauging, tank, item: :reading(reading) }
}

fn required(values: Map<Label, Entered>, label: Label) -> Figure {
  if values.get(label) is some(:number(value)) { return value }
  fail Mistake { line: none, message: "{label.text()} is missing" }
}
