// Exact numbers, and the one place where they're rounded.

pub type Millionths = Decimal(6)

// Any number on a sheet or in a table. The range keeps an interpolation within an i128.
pub type Figure = Millionths where -1_000_000 < it < 1_000_000
pub type Step = Figure where it > 0

pub const units_in_one = 1_000_000

pub fn read(text: Str) -> Figure? { Figure.of(try Millionths.read(text)) }

const to_six_places = Rounding { step: 0.000001, mode: :half_up }

// Reads a number that may have any number of places, and rounds it to six, half_up. Returns none if
// it then reaches a million.
pub fn read_rounded(text: Str) -> Figure? {
  lower = text.lower_ascii()
  (mantissa, exponent) = lower.cut('e')
  power = try i16.of(try (exponent else "0").to_int())
  (whole, fraction) = mantissa.trim_chars(ascii_set("+-")).cut('.')
  digits = whole + (fraction else "")

  // No digit after the seventh place can change which way it rounds.
  var tenths_of_unit = 0
  for at in 0..whole.size + power + 7 {
    digit = try (digits.get(at) else '0').to_digit(10)
    tenths_of_unit = try (try tenths_of_unit.checked_mul(10)).checked_add(digit)
  }

  sign: i128 = if mantissa.starts_with("-") { -1 } else { 1 }
  to_six_places.apply(Unrounded { numerator: sign * tenths_of_unit, denominator: 10 })
}

// Writes `value` with as many places as `step` has. It adds places rather than drop a digit.
pub fn show(value: Millionths, step: Step = 1) -> Text {
  (whole, fraction) = split_at_point(value)
  places = split_at_point(step).1.size
  digits = fraction.pad_end(places, '0')
  if digits.is_empty() { whole } else { "{whole}.{digits}" }
}

// Like `show`, for a sum of any number of figures, which may not fit in Millionths.
pub fn show_units(units: i128, step: Step) -> Text {
  sign = if units < 0 { "-" } else { "" }
  fraction = Millionths.units(Int(units % units_in_one).abs())
  "{sign}{(units / units_in_one).abs()}{show(fraction, step).trim_prefix("0")}"
}

fn split_at_point(value: Millionths) -> (Text, Text) {
  shortest = value.text().without_trailing_zeros()
  (whole, fraction) = shortest.cut('.')
  (whole, fraction else "")
}

const max_denominator: i128 = 4_000_000_000_000_000_000_000_000

// A value before it's rounded, as a fraction of a Figure's units.
pub data Unrounded { numerator: i128, denominator: i128 } where 1 <= denominator <= max_denominator

pub fn Unrounded.of_units(units: i128) -> Unrounded {
  Unrounded { numerator: units, denominator: 1 }
}

pub fn Unrounded.product(a: Figure, b: Figure) -> Unrounded {
  Unrounded { numerator: i128(a.units) * b.units, denominator: units_in_one }
}

// Rounds to a multiple of `step`, such as 0.001 for three places.
pub data Rounding { step: Step, mode: Round }

// Whether `units` is the multiple of the step that the mode picks for numerator / denominator.
pub spec fn Rounding.gives(self, numerator: Int, denominator: Int, units: Int) -> Bool {
  excess = units * denominator - numerator
  width = @step.units * denominator
  is_away_from_zero = if numerator >= 0 { excess >= 0 } else { excess <= 0 }
  is_toward_zero = if numerator >= 0 { excess <= 0 } else { excess >= 0 }
  is_nearest = -width < 2 * excess < width
  is_tie = 2 * excess == width or 2 * excess == -width

  units % @step.units == 0 and -width < excess < width and match @mode {
    :up => is_away_from_zero
    :down => is_toward_zero
    :ceiling => excess >= 0
    :floor => excess <= 0
    :half_up => is_nearest or (is_tie and is_away_from_zero)
    :half_down => is_nearest or (is_tie and is_toward_zero)
    :half_even => is_nearest or (is_tie and (units / @step.units) % 2 == 0)
  }
}

// Returns none if the rounded value is too large for a Figure.
pub fn Rounding.apply(self, value: Unrounded) -> Figure? {
  claim if result is some(rounded) { @gives(value.numerator, value.denominator, rounded.units) }

  // Only one figure is the right rounding, and it's never refused.
  claim every rounded: Figure {
    if @gives(value.numerator, value.denominator, rounded.units) { result == rounded }
  }

  // A value that needs no rounding is left alone, whatever the mode.
  claim every exact: Figure {
    if value.numerator == exact.units * value.denominator and exact.units % @step.units == 0 {
      result == exact
    }
  }

  // Only a value within a step of the limit, or beyond it, is too large.
  spec room = (1_000_000 * units_in_one - @step.units) * value.denominator
  claim if -room < value.numerator < room { result is not none }

  steps = value.numerator.div_round(value.denominator * @step.units, @mode) else never
  spec excess = steps * @step.units * value.denominator - value.numerator
  prove -@step.units * value.denominator < excess < @step.units * value.denominator
  prove if -room < value.numerator < room {
    -1_000_000 * units_in_one < steps * @step.units < 1_000_000 * units_in_one
  }

  units = try Int.of(try steps.checked_mul(@step.units))
  Figure.of(Millionths.units(units))
}

// Rounds `a - b`. It's never refused, so it may reach a million.
pub fn Rounding.difference(self, a: Figure, b: Figure) -> Millionths {
  claim @gives(a.units - b.units, 1, result.units)

  steps = i128((a - b).units).div_round(@step.units, @mode) else never
  Millionths.units(Int(steps * @step.units))
}
