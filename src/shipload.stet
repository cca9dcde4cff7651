// Shows that no real cargo is too large to price. None of this is built into the program.
part of pricing

// Terms far beyond any in the trade. These aren't limits: larger ones are priced if the amounts
// fit.
pub spec fn has_plausible_terms(contract: Contract) -> Bool {
  contract.nickel.usd_per_tonne <= 1_000_000
    and contract.nickel.bonuses.size <= 100
    and contract.impurities.size <= 100
    and (every rate in contract.nickel.bonuses { rate.usd_per_dry_tonne <= 1000 })
    and every terms in contract.impurities { terms.penalty.usd_per_dry_tonne <= 1000 }
}

// Half a million tonnes is more than the largest ore carrier holds.
pub const shipload_kg = 500_000_000

// The most that one line can come to: a shipload, a million steps above its threshold, at $1,000.
const largest_line_cents = 50_000_000_000_000_000

proof fn line_is_bounded(rate: Rate, grade: Grade, dry_kg: Kilograms) {
  require dry_kg <= shipload_kg, rate.usd_per_dry_tonne <= 1000
  claim 0 <= cents_at(rate, grade, dry_kg) <= largest_line_cents
}

proof fn sum_is_bounded(lines: [Int]) {
  require every cents in lines { 0 <= cents <= largest_line_cents }
  claim 0 <= lines.sum() <= lines.size * largest_line_cents
}

pub proof fn a_shipload_fits(blend: Blend, contract: Contract) {
  claim if blend.mass.dry_kg <= shipload_kg and has_plausible_terms(contract) {
    amounts_fit(blend, contract)
  }

  if blend.mass.dry_kg <= shipload_kg and has_plausible_terms(contract) {
    bonuses = bonus_cents(blend, contract.nickel.bonuses)
    penalties = penalty_cents(blend, contract.impurities)
    prove every i in 0..bonuses.size { 0 <= bonuses[i] <= largest_line_cents } by {
      line_is_bounded(contract.nickel.bonuses[i], blend.nickel, blend.mass.dry_kg)
    }

    prove every i in 0..penalties.size { 0 <= penalties[i] <= largest_line_cents } by {
      line_is_bounded(
        contract.impurities[i].penalty,
        blend.impurities.get(i) else 0,
        blend.mass.dry_kg,
      )
    }

    sum_is_bounded(bonuses)
    sum_is_bounded(penalties)
    nickel_kg = nearest(blend.mass.dry_kg * blend.nickel.units, 10_000_000)
    prove 0 <= nickel_kg <= shipload_kg
    prove 0 <= metal_cents(nickel_kg, contract.nickel) <= largest_line_cents
  }
}
