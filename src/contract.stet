// The contract's terms: how each stage is rounded, how finely each reading is taken, and how the
// fuel is weighed. Nothing has a default, since a guess would change the figure unnoticed.
import ./figure { Figure, Rounding, Step }
import ./input { Mistake, Row }
import ./item { Reading, Stage }

// `buoyancy` is taken off the density, in kg/m3.
pub table Weighing | buoyancy: Figure {
  in_air           | 1.1
  in_vacuum        | 0
}

pub type Contract { roundings: List<Rounding>, steps: List<Step>, pub readonly weighing: Weighing }
  where roundings.size == Stage.all.size and steps.size == Reading.all.size
  claim every stage: Stage { is_fine_enough(stage, @roundings[Int(stage)].step) }

// Only a depth may be rounded to more than a whole unit, and a factor always keeps a fraction.
spec fn is_fine_enough(stage: Stage, step: Step) -> Bool {
  (if step > 1 {
    stage is :trim_correction | :list_correction | :corrected_depth
  }) and (if stage is :vcf | :wcf { step < 1 })
}

pub fn Contract.rounding(self, stage: Stage) -> Rounding { @roundings[Int(stage)] }

pub fn Contract.step(self, reading: Reading) -> Step { @steps[Int(reading)] }

pub fn parse(text: Str) -> Contract {
  var roundings = Map<Stage, Rounding>(), steps = Map<Reading, Step>()
  var weighing: Weighing? = none
  for row in input.rows(text) {
    invariant every stage, rounding in roundings { is_fine_enough(stage, rounding.step) }

    match row.cells {
      ["round", name, step, mode] => {
        stage = Stage.from_name(name) else fail unknown(row, name, Stage.all.map(it => it.name))
        if roundings.has(stage) { fail row.mistake("{name} already has a rounding") }
        roundings[stage] = Rounding {
          step: parse_rounding_step(row, stage, step),
          mode: parse_mode(row, mode),
        }
      }
      ["step", name, step] => {
        reading =
          Reading.from_name(name) else fail unknown(row, name, Reading.all.map(it => it.name))
        if steps.has(reading) { fail row.mistake("{name} already has a step") }
        steps[reading] = parse_step(row, step)
      }
      ["weigh", name] => {
        if weighing is not none { fail row.mistake("there's already a weigh row") }
        weighing =
          Weighing.from_name(name) else fail unknown(row, name, Weighing.all.map(it => it.name))
      }
      else => fail row.mistake("expected round,STAGE,STEP,MODE or step,READING,STEP or weigh,HOW")
    }
  }

  Contract {
    roundings: Stage.all.map(stage => roundings.get(stage) else fail missing("round,{stage.name}")),
    steps: Reading.all.map(reading => steps.get(reading) else fail missing("step,{reading.name}")),
    weighing: weighing else fail missing("weigh"),
  }
}

fn parse_step(row: Row, cell: Str) -> Step {
  Step.of(row.number(cell)) else fail row.mistake("a step has to be above 0, as 0.001 is")
}

// A step that's too coarse for its stage was probably meant as a count of places.
fn parse_rounding_step(row: Row, stage: Stage, cell: Str) -> Step {
  step = parse_step(row, cell)
  limit = match stage {
    :observed_volume | :standard_volume | :mass | :total if step > 1 => "at most 1"
    :vcf | :wcf if step >= 1 => "below 1"
    else => return step
  }

  fail row.mistake(
    "the rounding step for {stage.name} has to be {limit}. "
      + "It isn't a count of places: 0.001 keeps three places"
  )
}

fn parse_mode(row: Row, cell: Str) -> Round {
  Round.from_name(cell) else fail unknown(row, cell, Round.all.map(it => it.name))
}

fn unknown(row: Row, found: Str, choices: [Str]) -> Mistake {
  row.mistake("found \"{found}\", but expected one of {choices.join(", ")}")
}

fn missing(start: Str) -> Mistake {
  Mistake { line: none, message: "there's no row that starts with {start}" }
}
