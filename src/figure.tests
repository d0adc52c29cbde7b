test read {
  "991.2"     => 991.2
  "-0.000001" => -0.000001
  "1.2300000" => 1.23
  "0.0000001" => none
  "1000000"   => none
  "5,230"     => none
  ""          => none
}

test read_rounded {
  "482.8402549"                  => 482.840255
  "0.0000005"                    => 0.000001
  "-0.0000005"                   => -0.000001
  "0.00000049999999999999999999" => 0
  "+.97910000001"                => 0.9791
  "4828402545E-7"                => 482.840255
  "0.00000000012345675e9"        => 0.123457
  "5.e2"                         => 500
  "9e-999"                       => 0
  "0e999"                        => 0
  "999999.99999949"              => 999_999.999999
  "999999.9999995"               => none
  "-1000000"                     => none
  "1e300"                        => none
}

type TwelvePlaces = Decimal(12)

test "a long number is rounded the same wherever its point is" (value: TwelvePlaces) {
  expected = Figure.of(Millionths.from_decimal(value, :half_up) else panic("it has fewer digits"))
  expect read_rounded(each(value.text(), "{value.units}e-12", "{value.units}000E-15")) == expected
}

test show {
  12.5, 0.001  => "12.500"
  -0.25, 0.1   => "-0.25"
  1200, 5      => "1200"
  0, 0.01      => "0.00"
  0.000001, 10 => "0.000001"
}

test "a printed figure reads back as the same figure" (value: Millionths, step: Step) {
  expect Millionths.read(show(value, step)) == value
}

test "a sum is printed like any figure, however large it is" (value: Millionths, step: Step) {
  expect show_units(value.units, step) == show(value, step)
  expect show_units(-10_000_000_000_000_000_500_000, 0.01) == "-10000000000000000.50"
}

fn rounded(value: Figure, step: Step, mode: Round) -> Figure? {
  Rounding { step, mode }.apply(Unrounded.of_units(value.units))
}

test rounded {
  2.0025, 0.001, :half_up   => 2.003
  2.0025, 0.001, :half_down => 2.002
  2.0025, 0.001, :half_even => 2.002
  2.0035, 0.001, :half_even => 2.004
  -2.5, 1, :half_up         => -3
  -2.1, 1, :up              => -3
  -2.9, 1, :down            => -2
  -2.9, 1, :ceiling         => -2
  -2.1, 1, :floor           => -3
  1232.5, 5, :half_up       => 1235
  999_999.5, 1, :half_up    => none
}

test "a product is rounded once, from all of its digits" {
  // This is 0.00049999995, which would go up if it were first rounded to six places.
  product = Unrounded.product(0.000505, 0.990099)
  expect Rounding { step: 0.001, mode: :half_up }.apply(product) == 0
}

test "a difference is rounded like any figure" (value: Figure, rounding: Rounding) {
  expected = rounding.apply(Unrounded.of_units(value.units))
  expect Figure.of(rounding.difference(value, 0)) == expected
  expect Figure.of(rounding.difference(0, -value)) == expected
}
