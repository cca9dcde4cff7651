// Leaves out the lots whose nickel is below the contract's limit.
import ./blend { Blend, Ore, is_blend_of }
import ./contract { Contract }
import ./mistakes { Mistake }
import ./units { Grade, TooLarge, fits, to_grade }

// The rule, which sets each lot's `is_left_out`. The figure is in a Grade's units, which are a
// tenth of a Percent's.
pub spec fn is_below_limit(nickel: Int, contract: Contract) -> Bool {
  contract.nickel.reject_below is some(limit) and nickel < 10 * limit.units
}

// The same rule, as the program runs it.
internal fn is_grade_below_limit(nickel: Grade, contract: Contract) -> Bool {
  claim result == is_below_limit(nickel.units, contract)

  limit = contract.nickel.reject_below else return false
  nickel < to_grade(limit)
}

pub spec fn accepted(lots: [Ore]) -> [Ore] { lots.filter(lot => not lot.is_left_out) }

pub spec fn accepted_kg(lots: [Ore]) -> Int { accepted(lots).sum(lot => lot.mass.wet_kg) }

// Whether the accepted lots have no dry ore, and this refusal gives the right reason for that.
pub spec fn lacks_ore_by(mistake: Mistake, lots: [Ore], contract: Contract) -> Bool {
  (every lot in lots { lot.is_left_out or lot.mass.dry_kg == 0 })
    and if any lot in lots { lot.is_left_out } {
      mistake is :below_limit(limit) and contract.nickel.reject_below == limit
    } else {
      mistake == :no_dry_ore
    }
}

internal fn blend_accepted(lots: [Ore], contract: Contract) -> Blend {
  proved require every lot in lots {
    lot.impurities.size == contract.impurities.size
      and lot.is_left_out == is_below_limit(lot.nickel.units, contract)
  }

  claim if succeeds {
    is_blend_of(result, accepted(lots), contract.impurities.size)
  }

  claim if succeeds {
    any lot in lots { not lot.is_left_out and lot.mass.dry_kg > 0 }
  }

  claim if fails TooLarge(_) { not fits(accepted_kg(lots)) }
  claim if fails Mistake(mistake) { lacks_ore_by(mistake, lots, contract) }

  kept = lots.filter(lot => not lot.is_left_out)
  if contract.nickel.reject_below is some(limit)
      and lots.any(lot => lot.is_left_out)
      and kept.all(lot => lot.mass.dry_kg == 0) {
    fail Mistake.below_limit(limit)
  }

  Blend.of(kept, contract.impurities.size)
}

// An i128 holds any such weight, so lots that count for nothing can't make a cargo too large.
internal fn weigh_left_out(lots: [Ore]) -> i128 {
  claim result >= 0 and result + accepted_kg(lots) == lots.sum(lot => lot.mass.wet_kg)

  lots.sum(lot => if lot.is_left_out { i128(lot.mass.wet_kg) } else { 0 })
}
