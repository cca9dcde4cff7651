// Combines the lots into figures for the whole cargo.
import ./mass { Mass }
import ./mistakes { Mistake }
import ./units { FivePlaces, Grade, TooLarge, fits, is_rounded, whole_grade }

// One lot's mass and grades, wherever they came from. The impurities are in the contract's order.
pub data Ore { mass: Mass, nickel: Grade, impurities: List<Grade>, is_left_out: Bool }

// The impurities are in the contract's order.
pub data Blend { mass: Mass, moisture: Grade, nickel: Grade, impurities: List<Grade> }

pub spec fn dry_total(lots: [Ore]) -> Int { lots.sum(lot => lot.mass.dry_kg) }

pub spec fn nickel_total(lots: [Ore]) -> Int { lots.sum(lot => lot.mass.dry_kg * lot.nickel.units) }

pub spec fn impurity_total(lots: [Ore], index: Int) -> Int {
  lots.sum(lot => lot.mass.dry_kg * (lot.impurities.get(index)?.units else 0))
}

pub spec fn is_blend_of(blend: Blend, lots: [Ore], impurity_count: Int) -> Bool {
  blend.mass.wet_kg == lots.sum(lot => lot.mass.wet_kg)
    and blend.mass.dry_kg == dry_total(lots)
    and is_rounded(blend.moisture.units, blend.mass.water_kg * 10_000_000, blend.mass.wet_kg)
    and is_rounded(blend.nickel.units, nickel_total(lots), dry_total(lots))
    and blend.impurities.size == impurity_count
    and every i, grade in blend.impurities {
      is_rounded(grade.units, impurity_total(lots, i), dry_total(lots))
    }
}

internal fn Blend.of(lots: [Ore], impurity_count: Size) -> Blend {
  proved require every lot in lots { lot.impurities.size == impurity_count }
  claim if succeeds { is_blend_of(result, lots, impurity_count) }
  claim (fails TooLarge(_)) == not fits(lots.sum(lot => lot.mass.wet_kg))
  claim if fails Mistake(mistake) {
    mistake == :no_dry_ore and every lot in lots { lot.mass.dry_kg == 0 }
  }

  var mass = Mass.zero()
  for lot in lots { mass = mass.plus(lot.mass) }
  if mass.dry_kg == 0 { fail Mistake.no_dry_ore }

  // Moisture is a share of the wet mass, so weighting it by dry mass would understate it.
  moisture = mass.water_kg.mul_div(whole_grade, mass.wet_kg, :half_up) else never
  nickel = weighted_grade(lots, mass.dry_kg, lot => lot.nickel)
  var impurities = List<Grade>()
  for i in 0..impurity_count {
    invariant impurities.size == i

    impurities.push(weighted_grade(lots, mass.dry_kg, lot => lot.impurities[i]))
  }

  Blend { mass, moisture: FivePlaces.units(moisture), nickel, impurities }
}

// `Blend.of` claims what this returns. A claim here would have to assume that `grade_of` returns,
// since only the caller knows that an impurity's index is in range.
fn weighted_grade(lots: [Ore], dry_kg: Int, grade_of: pure fn(Ore) -> Grade) -> Grade {
  proved require dry_kg == dry_total(lots) and dry_kg > 0

  var total: i128 = 0
  for at, lot in lots {
    invariant total == lots[..at].sum(done => done.mass.dry_kg * grade_of(done).units)
    invariant 0 <= total <= dry_total(lots[..at]) * whole_grade

    total += i128(lot.mass.dry_kg) * grade_of(lot).units
  }

  FivePlaces.units(Int(total.div_round(dry_kg, :half_up) else never))
}
