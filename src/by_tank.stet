// What each tank gave, as a column that adds up to the delivered figure, and which tanks gained.
import ./contract { Contract }
import ./delivery { Delivery, GaugedTank }
import ./figure { Millionths }

// `tonnes` is negative for a tank that gained fuel.
pub data Share { tank: Text, tonnes: Millionths }

// Each share is rounded alone, while `delivered` comes from the two rounded totals. So the shares
// may not add up to it, and `rounding_units` is what's left over, in a Figure's units.
pub data Breakdown { shares: List<Share>, rounding_units: i128, delivered: Millionths }

// Whether `share` is this tank's opening mass minus its closing mass, rounded once like a total.
spec fn is_share(share: Share, terms: Contract, opening: GaugedTank, closing: GaugedTank) -> Bool {
  gave = opening.mass().units - closing.mass().units

  share.tank == opening.name
    and share.tank == closing.name
    and terms.rounding(:total).gives(gave, 1, share.tonnes.units)
}

pub fn break_down(terms: Contract, worked: Delivery) -> Breakdown {
  spec before = worked.opening.tanks
  spec after = worked.closing.tanks

  proved require before.size == after.size and every i, one in before { one.name == after[i].name }

  // Each tank has one share, in the sheet's order, and it comes from its own two masses alone.
  claim result.shares.size == before.size
    and every i, share in result.shares { is_share(share, terms, before[i], after[i]) }

  // The column adds up exactly, to the opening total minus the closing total.
  claim result.shares.sum(share => share.tonnes.units) + result.rounding_units
    == result.delivered.units
  claim result.delivered.units == worked.opening.total.units - worked.closing.total.units

  // No tank is booked as giving fuel unless its mass fell, or as gaining any unless it rose.
  claim every i, share in result.shares {
    (if share.tonnes > 0 { before[i].mass() > after[i].mass() })
      and (if share.tonnes < 0 { before[i].mass() < after[i].mass() })
  }

  var shares = List<Share>()
  for at, opening in worked.opening.tanks {
    closing = worked.closing.tanks[at]
    tonnes = terms.rounding(:total).difference(opening.mass(), closing.mass())
    shares.push(Share { tank: opening.name, tonnes })
  }

  delivered = worked.delivered()
  rounding_units = i128(delivered.units) - shares.sum(share => i128(share.tonnes.units))
  Breakdown { shares, rounding_units, delivered }
}

// `tonnes` is the closing mass minus the opening mass. Unlike a share, it isn't rounded.
pub data Gain { tank: Text, tonnes: Millionths }

// In the sheet's order.
pub fn gains(worked: Delivery) -> List<Gain> {
  spec before = worked.opening.tanks
  spec after = worked.closing.tanks

  proved require before.size == after.size and every i, one in before { one.name == after[i].name }

  // Every tank whose mass rose is named, whatever the other tanks did.
  claim every i, one in before {
    if after[i].mass() > one.mass() {
      any gain in result { gain.tank == one.name }
    }
  }

  // No other tank is, and each figure is exactly what that tank's mass rose by.
  claim every gain in result {
    gain.tonnes > 0 and any i, one in before {
      gain.tank == one.name and one.mass().units + gain.tonnes.units == after[i].mass().units
    }
  }

  var found = List<Gain>()
  for at, opening in worked.opening.tanks {
    tonnes = worked.closing.tanks[at].mass() - opening.mass()
    if tonnes > 0 { found.push(Gain { tank: opening.name, tonnes }) }
  }

  found
}
