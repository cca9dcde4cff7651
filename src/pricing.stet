// Prices a cargo from its dry mass and its grades. Each figure is rounded once, from figures that
// the invoice shows, so that either party can check it by hand.
part shipload

import ./blend { Blend }
import ./contract { Analyte, Contract, ImpurityTerms, NickelTerms, Rate }
import ./payments { Payment, paid_cents }
import ./units {
  Amount, Grade, Kilograms, TooLarge, Usd, fits, is_nearest, is_rounded, nearest, to_grade, to_usd,
  whole_grade,
}

const kg_per_tonne = 1000

// A bonus or a penalty. Its amount is zero if the grade isn't above the rate's threshold.
pub data Adjustment { analyte: Analyte, grade: Grade, rate: Rate, amount: Amount }

// The total is negative if the penalties are more than the cargo is worth.
pub data Pricing {
  nickel_kg: Kilograms,
  metal_value: Amount,
  bonuses: List<Adjustment>,
  penalties: List<Adjustment>,
  total: Usd,
}

// Cents = tonnes × (excess / step) × cents per tonne. A Grade's unit is a tenth of a Percent's.
pub spec fn is_charged_at(line: Adjustment, rate: Rate, grade: Grade, dry_kg: Int) -> Bool {
  excess = max(grade.units - 10 * rate.above.units, 0)
  line.rate == rate
    and line.grade == grade
    and is_rounded(
      line.amount.units,
      dry_kg * excess * rate.usd_per_dry_tonne.units,
      1000 * 10 * rate.step.units,
    )
}

pub spec fn are_bonuses(lines: [Adjustment], blend: Blend, rates: [Rate]) -> Bool {
  lines.size == rates.size and every i, line in lines {
    line.analyte == :nickel and is_charged_at(line, rates[i], blend.nickel, blend.mass.dry_kg)
  }
}

pub spec fn are_penalties(lines: [Adjustment], blend: Blend, impurities: [ImpurityTerms]) -> Bool {
  lines.size == impurities.size and lines.size <= blend.impurities.size and every i, line in lines {
    line.analyte == :impurity(impurities[i].name)
      and is_charged_at(line, impurities[i].penalty, blend.impurities[i], blend.mass.dry_kg)
  }
}

pub spec fn is_pricing_of(pricing: Pricing, blend: Blend, contract: Contract) -> Bool {
  terms = contract.nickel
  is_rounded(pricing.nickel_kg, blend.mass.dry_kg * blend.nickel.units, 10_000_000)
    and is_rounded(
      pricing.metal_value.units,
      pricing.nickel_kg * terms.payable.units * terms.usd_per_tonne.units,
      1000 * 1_000_000,
    )
    and are_bonuses(pricing.bonuses, blend, terms.bonuses)
    and are_penalties(pricing.penalties, blend, contract.impurities)
    and pricing.total.units
      == pricing.metal_value.units
        + pricing.bonuses.sum(line => line.amount.units)
        - pricing.penalties.sum(line => line.amount.units)
}

// The same amounts as exact numbers, which can say when one is too large for a Pricing to hold.
spec fn metal_cents(nickel_kg: Int, terms: NickelTerms) -> Int {
  nearest(nickel_kg * terms.payable.units * terms.usd_per_tonne.units, 1000 * 1_000_000)
}

spec fn cents_at(rate: Rate, grade: Grade, dry_kg: Int) -> Int {
  excess = max(grade.units - 10 * rate.above.units, 0)
  nearest(dry_kg * excess * rate.usd_per_dry_tonne.units, 1000 * 10 * rate.step.units)
}

spec fn bonus_cents(blend: Blend, rates: [Rate]) -> [Int] {
  rates.map(rate => cents_at(rate, blend.nickel, blend.mass.dry_kg))
}

spec fn penalty_cents(blend: Blend, impurities: [ImpurityTerms]) -> [Int] {
  range_list(0, impurities.size)
    .map(i => cents_at(impurities[i].penalty, blend.impurities.get(i) else 0, blend.mass.dry_kg))
}

pub spec fn total_cents(blend: Blend, contract: Contract) -> Int {
  metal_cents(nearest(blend.mass.dry_kg * blend.nickel.units, 10_000_000), contract.nickel)
    + bonus_cents(blend, contract.nickel.bonuses).sum()
    - penalty_cents(blend, contract.impurities).sum()
}

// Whether every amount in the price fits in 64 bits, counted in cents.
pub spec fn amounts_fit(blend: Blend, contract: Contract) -> Bool {
  metal = metal_cents(nearest(blend.mass.dry_kg * blend.nickel.units, 10_000_000), contract.nickel)
  bonuses = bonus_cents(blend, contract.nickel.bonuses)
  penalties = penalty_cents(blend, contract.impurities)
  fits(metal) and bonuses.all(fits) and penalties.all(fits) and fits(total_cents(blend, contract))
}

internal fn Pricing.of(blend: Blend, contract: Contract) -> Pricing {
  require blend.impurities.size == contract.impurities.size
  claim succeeds == amounts_fit(blend, contract)
  claim if succeeds { is_pricing_of(result, blend, contract) }
  claim if succeeds { result.total.units == total_cents(blend, contract) }

  nickel_kg = blend.mass.dry_kg.mul_div(blend.nickel.units, whole_grade, :half_up) else never
  metal_value = value_of_metal(nickel_kg, contract.nickel)

  bonuses = bonuses_for(blend, contract.nickel.bonuses)
  penalties = penalties_for(blend, contract.impurities)
  total = to_usd(i128(metal_value.units) + cents_in(bonuses) - cents_in(penalties))
  Pricing { nickel_kg, metal_value, bonuses, penalties, total }
}

fn value_of_metal(nickel_kg: Kilograms, terms: NickelTerms) -> Amount {
  claim succeeds == fits(metal_cents(nickel_kg, terms))
  claim if succeeds { result.units == metal_cents(nickel_kg, terms) }

  payable = i128(nickel_kg) * to_grade(terms.payable).units
  cents = payable.mul_div(terms.usd_per_tonne.units, kg_per_tonne * whole_grade, :half_up)
  to_usd(cents else fail TooLarge {})
}

fn bonuses_for(blend: Blend, rates: [Rate]) -> List<Adjustment> {
  claim succeeds == bonus_cents(blend, rates).all(fits)
  claim if succeeds { are_bonuses(result, blend, rates) }
  claim if succeeds {
    result.map(line => line.amount.units) == bonus_cents(blend, rates)
  }

  var lines = List<Adjustment>()
  for rate in rates {
    lines.push(adjust(:nickel, rate, blend.nickel, blend.mass.dry_kg))
  }

  lines
}

fn penalties_for(blend: Blend, impurities: [ImpurityTerms]) -> List<Adjustment> {
  proved require blend.impurities.size == impurities.size
  claim succeeds == penalty_cents(blend, impurities).all(fits)
  claim if succeeds { are_penalties(result, blend, impurities) }
  claim if succeeds {
    result.map(line => line.amount.units) == penalty_cents(blend, impurities)
  }

  var lines = List<Adjustment>()
  for at, terms in impurities {
    prove penalty_cents(blend, impurities)[at]
      == cents_at(terms.penalty, blend.impurities[at], blend.mass.dry_kg)
    lines.push(
      adjust(:impurity(terms.name), terms.penalty, blend.impurities[at], blend.mass.dry_kg)
    )
  }

  lines
}

fn adjust(analyte: Analyte, rate: Rate, grade: Grade, dry_kg: Kilograms) -> Adjustment {
  claim succeeds == fits(cents_at(rate, grade, dry_kg))
  claim if succeeds { result.amount.units == cents_at(rate, grade, dry_kg) }
  claim if succeeds {
    result.analyte == analyte and is_charged_at(result, rate, grade, dry_kg)
  }

  // Ore that's within the threshold is never penalized, and earns no bonus.
  claim if grade.units <= 10 * rate.above.units { succeeds and result.amount == 0 }

  threshold = to_grade(rate.above)
  if grade <= threshold { return Adjustment { analyte, grade, rate, amount: 0 } }

  excess = i128(dry_kg) * (grade - threshold).units
  divisor = kg_per_tonne * to_grade(rate.step).units
  cents = excess.mul_div(rate.usd_per_dry_tonne.units, divisor, :half_up) else fail TooLarge {}
  proof is_nearest(cents, excess * rate.usd_per_dry_tonne.units, divisor)
  Adjustment { analyte, grade, rate, amount: to_usd(cents) }
}

fn cents_in(lines: [Adjustment]) -> i128 { lines.sum(line => i128(line.amount.units)) }
