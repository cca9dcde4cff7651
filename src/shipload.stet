// Shows that no real cargo is too large to price. None of this is built into the program.
part of pricing

// Terms far beyond any in the trade. These aren't limits: larger ones are priced if the amounts
// fit.
pub spec fn has_plausible_terms(contract: Contract) -> Bool {
  contract.nickel.usd_per_tonne <= 1_000_000
    and contract.nickel.bonuses.size <= 100
    and contract.impurities.size <= 100
    and (every rate in contract.nickel.bonuses { rate.usd_per_dry_tonne <= 1000 })
    and every terms in contract.impurities { terms.penalty.usd_per_dry_tonne <= 1000 }
}

// Payments and refunds that come to no more than a trillion dollars between them.
pub spec fn are_plausible(payments: [Payment]) -> Bool {
  payments.sum(payment => payment.usd.units) <= 100_000_000_000_000
}

// Half a million tonnes is more than the largest ore carrier holds.
pub const shipload_kg = 500_000_000

// The most that one line can come to: a shipload, a million steps above its threshold, at $1,000.
const largest_line_cents = 50_000_000_000_000_000

proof fn sum_is_bounded(lines: [Int]) {
  require every cents in lines { 0 <= cents <= largest_line_cents }
  claim 0 <= lines.sum() <= lines.size * largest_line_cents
}

// A total that's within this many cents of zero leaves room for any plausible payments.
const largest_total_cents = 6_000_000_000_000_000_000

pub proof fn paid_is_bounded(payments: [Payment]) {
  spec moved = payments.sum(payment => payment.usd.units)
  claim -moved <= paid_cents(payments) <= moved
}

pub proof fn a_shipload_fits(blend: Blend, contract: Contract) {
  claim if blend.mass.dry_kg <= shipload_kg and has_plausible_terms(contract) {
    amounts_fit(blend, contract)
      and -largest_total_cents <= total_cents(blend, contract) <= largest_total_cents
  }

  if blend.mass.dry_kg <= shipload_kg and has_plausible_terms(contract) {
    bonuses = bonus_cents(blend, contract.nickel.bonuses)
    penalties = penalty_cents(blend, contract.impurities)

    // No bonus is more than the largest line.
    prove every i in 0..bonuses.size { 0 <= bonuses[i] <= largest_line_cents }

    // Nor is any penalty.
    prove every i in 0..penalties.size { 0 <= penalties[i] <= largest_line_cents }

    // So a hundred bonuses fit, with room left for the metal.
    sum_is_bounded(bonuses)

    // The penalties are taken off, and a hundred of those fit too.
    sum_is_bounded(penalties)
  }
}
