// What each tank gave, as a column that adds up to the delivered figure.
import ./contract { Contract }
import ./delivery { Delivery }
import ./figure { Millionths }

// `tonnes` is negative for a tank that gained fuel.
pub data Share { tank: Text, tonnes: Millionths }

// Each share is rounded alone, while `delivered` comes from the two rounded totals. So the shares
// may not add up to it, and `rounding_units` is what's left over, in a Figure's units.
pub data Breakdown { shares: List<Share>, rounding_units: i128, delivered: Millionths }

pub fn break_down(terms: Contract, worked: Delivery) -> Breakdown {
  var shares = List<Share>()
  for at, opening in worked.opening.tanks {
    closing = worked.closing.tanks[at]
    tonnes = terms.rounding(:total).difference(opening.mass(), closing.mass())
    shares.push(Share { tank: opening.name, tonnes })
  }

  delivered = worked.delivered()
  rounding_units = i128(delivered.units) - shares.sum(share => i128(share.tonnes.units))
  Breakdown { shares, rounding_units, delivered }
}
