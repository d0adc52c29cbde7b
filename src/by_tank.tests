import ./figure { Figure }
import ./samples { calculate_in_tonnes, contract_text }

// Takes each tank's opening and closing mass, and returns the shares, the rounding and the
// delivered figure.
fn column(
  masses: [(Figure, Figure)],
  total_rounding: Str,
) -> (List<Millionths>, Millionths, Millionths) {
  terms = contract_text
    .replace("corrected_depth,1", "corrected_depth,0.001")
    .replace("total,0.01,half_up", "total,{total_rounding}")
  ours = calculate_in_tonnes(masses, terms)
  found = break_down(ours.terms, ours.worked)
  rounding = Millionths.units(Int(found.rounding_units))
  (found.shares.map(share => share.tonnes), rounding, found.delivered)
}

test "a tank's two masses are subtracted, and then rounded once with their sign" {
  expect column([(10.004, 0.005), (0.004, 0.003)], "0.01,half_up") == ([10, 0], 0, 10)
  expect column([(50, 0), (0, 29.71)], "0.1,floor") == ([50, -29.8], 0.1, 20.3)
  expect column([(0.025, 0), (0, 0.025)], "0.01,half_even") == ([0.02, -0.02], 0, 0)
}

test "what the shares leave over never changes a share or the delivered figure" {
  expect column([(1.005, 0), (1.005, 0)], "0.01,half_up") == ([1.01, 1.01], -0.01, 2.01)
  expect column([(1.4, 0), (1.4, 0), (1.4, 0), (1.4, 0)], "1,half_up") == ([1, 1, 1, 1], 2, 6)
  expect column([(368.835, 0.401)], "1,half_up") == ([368], 1, 369)
  expect column([(0.001, 0), (0.001, 0), (0.001, 0)], "1,up") == ([1, 1, 1], -2, 1)
}

test "fuel that only moves between tanks isn't delivered" {
  expect column([(5.5, 0), (0, 5.5)], "1,ceiling") == ([6, -5], -1, 0)
}

test "a share may reach a million" {
  expect column([(0, 999_999.9)], "1,floor") == ([-1_000_000], 1, -999_999)
}
