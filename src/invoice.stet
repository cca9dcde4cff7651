// Issues a cargo's final invoice, once all of its results are settled.
import ./blend { Blend, is_blend_of }
import ./cargo { Cargo, Lot, weighed_kg }
import ./checks {
  are_sound, has_agreed_umpires, has_independent_umpires, is_in_ranges, is_mistake_in,
  uses_each_certificate_once,
}
import ./contract { Contract, is_within }
import ./mistakes { Mistake }
import ./payments { Payment, balance_of, net_paid, paid_cents }
import ./pricing {
  Pricing, a_shipload_fits, amounts_fit, are_plausible, has_plausible_terms, is_pricing_of,
  paid_is_bounded, shipload_kg, total_cents,
}
import ./rejection { accepted, accepted_kg, blend_accepted, is_below_limit, weigh_left_out }
import ./settlement {
  AwaitingUmpire, SettledLot, are_all_open, has_dry_ore, has_no_repeats, is_disputed,
  is_settlement_of, leaves_none_out, settle_cargo, settles_below_limit,
}
import ./terms { has_sound_terms }
import ./units { Name, TooLarge, Usd, fits }

must not panic

// A final invoice. Only `issue` can make one, and nobody can change it.
pub type Invoice {
  pub readonly contract: Contract,
  pub readonly barge: Name,
  pub readonly lots: List<SettledLot>,
  pub readonly blend: Blend,       // of the accepted lots
  pub readonly left_out_kg: i128,  // the wet mass of the others
  pub readonly pricing: Pricing,
  pub readonly payments: List<Payment>,
  pub readonly paid: Usd,     // the buyer's payments less the seller's
  pub readonly balance: Usd,  // negative if the seller owes it
}
  // Every payment is credited exactly once, and no cent is lost or invented.
  claim @paid.units == paid_cents(@payments)
  claim @paid.units + @balance.units == @pricing.total.units

  // Each list of impurities lines up with the contract's.
  claim @blend.impurities.size == @contract.impurities.size
  claim every lot in @lots { lot.impurities.size == @contract.impurities.size }

  // A lot is left out just when its nickel figure is below the contract's limit.
  claim every lot in @lots {
    lot.is_left_out == is_below_limit(lot.nickel.value.units, @contract)
  }

// The papers are sound, no result is waiting for an umpire, and an accepted lot has dry ore.
spec fn is_ready(contract: Contract, cargo: Cargo) -> Bool {
  are_sound(contract, cargo)
    and (every lot in cargo.lots { not is_disputed(lot, contract) })
    and any lot in cargo.lots {
      has_dry_ore(lot, contract) and not settles_below_limit(lot, contract)
    }
}

spec fn are_settlements_of(settled: [SettledLot], lots: [Lot], contract: Contract) -> Bool {
  settled.size == lots.size and every i, lot in lots { is_settlement_of(settled[i], lot, contract) }
}

// Whether the accepted weight or an amount on the cargo's invoice wouldn't fit in 64 bits.
spec fn is_too_large(contract: Contract, cargo: Cargo) -> Bool {
  paid = paid_cents(cargo.payments)
  not fits(paid)
    or (any lots: List<SettledLot> {
      are_settlements_of(lots, cargo.lots, contract)
        and not fits(accepted_kg(lots.map(lot => lot.ore())))
    })
    or any lots: List<SettledLot>, blend: Blend {
      are_settlements_of(lots, cargo.lots, contract)
        and is_blend_of(blend, accepted(lots.map(lot => lot.ore())), contract.impurities.size)
        and not (amounts_fit(blend, contract) and fits(total_cents(blend, contract) - paid))
    }
}

// Shows the prover which lots and blend make `is_too_large` true.
proof fn amounts_show_too_large(
  contract: Contract,
  cargo: Cargo,
  lots: [SettledLot],
  blend: Blend,
) {
  require are_settlements_of(lots, cargo.lots, contract)
  require is_blend_of(blend, accepted(lots.map(lot => lot.ore())), contract.impurities.size)

  spec balance = total_cents(blend, contract) - paid_cents(cargo.payments)
  claim (amounts_fit(blend, contract) and fits(balance)) or is_too_large(contract, cargo)
}

pub fn Invoice.issue(contract: Contract, cargo: Cargo) -> Invoice
    fails Mistake | AwaitingUmpire | TooLarge {
  // The claims are grouped by the rules in NOTES.md, and the first three are the brief's.
  //
  // A claim marked "Cross-check" follows from the others, and is here on purpose. The code and a
  // spec function could lose a condition together and still agree. A cross-check states the
  // condition without the function that it names, so it would then fail.

  // Rule 1. An open dispute blocks the invoice. Cross-check of `is_ready`.
  claim if any lot in cargo.lots { is_disputed(lot, contract) } { fails }

  // Sound papers are then sent to the umpire, who is never asked for without a dispute.
  claim if are_sound(contract, cargo) and any lot in cargo.lots { is_disputed(lot, contract) } {
    fails AwaitingUmpire(_)
  }

  claim if fails AwaitingUmpire(_) {
    any lot in cargo.lots { is_disputed(lot, contract) }
  }

  // The list has every open dispute, once, with its own lot and figures, and nothing else.
  claim if fails AwaitingUmpire(waiting) {
    are_all_open(waiting.disputes, cargo.lots, contract)
      and leaves_none_out(waiting.disputes, cargo.lots, contract)
      and has_no_repeats(waiting.disputes)
  }

  // Rule 2. The cargo's grades are the accepted lots', weighted by dry mass.
  claim if succeeds {
    is_blend_of(result.blend, accepted(result.lots.map(lot => lot.ore())), contract.impurities.size)
  }

  // Rule 3. Dry mass plus water is the weighed mass. Cross-check of `is_settlement_of`.
  claim if succeeds {
    every i, lot in cargo.lots {
      result.lots[i].mass.dry_kg + result.lots[i].mass.water_kg == lot.wet_kg
    }
  }

  // Rule 4. Each lot is listed once, and is settled from its own certificates. The text takes its
  // heading, prices and tolerances from the invoice's contract and barge.
  claim if succeeds { are_settlements_of(result.lots, cargo.lots, contract) }
  claim if succeeds { result.contract == contract and result.barge == cargo.barge }

  // A lot is left out just when its nickel settles below the limit. Cross-check of
  // `is_settlement_of`.
  claim if succeeds {
    every i, lot in cargo.lots {
      result.lots[i].is_left_out == settles_below_limit(lot, contract)
    }
  }

  // Every kilogram that was weighed is either billed or reported as left out.
  claim if succeeds {
    result.blend.mass.wet_kg + result.left_out_kg == weighed_kg(cargo)
  }

  // Rule 5. Each amount follows from the blend, and the total is their balance.
  claim if succeeds { is_pricing_of(result.pricing, result.blend, contract) }

  // Cross-checks of `is_pricing_of`: the total is the one number that proved.stet compares, and the
  // buyer never pays for more metal than there is ore.
  claim if succeeds {
    result.pricing.total.units == total_cents(result.blend, contract)
  }

  claim if succeeds { result.pricing.nickel_kg <= result.blend.mass.dry_kg }

  // The payments are the cargo's, in their order. The claims on `Invoice` credit each once.
  claim if succeeds { result.payments == cargo.payments }

  // Rule 6. No lot, payment or certificate counts twice, and each umpire is a third laboratory that
  // the contract allows. Cross-checks of `are_sound`.
  claim if succeeds { result.lots.all_distinct(settled => settled.lot.name) }
  claim if succeeds { result.payments.all_distinct(payment => payment.reference) }
  claim if succeeds { uses_each_certificate_once(cargo) }
  claim if succeeds { has_independent_umpires(cargo) }
  claim if succeeds { has_agreed_umpires(cargo, contract) }

  // Cross-check of `has_independent_umpires`, by the names as they're printed.
  claim if succeeds {
    every settled in result.lots, tested in result.lots {
      settled.lot.umpire?.laboratory != tested.lot.seller.laboratory
        and settled.lot.umpire?.laboratory != tested.lot.buyer?.laboratory
    }
  }

  // Rule 7. No figure or term is one that its range rules out, and no bonus is listed twice.
  // Cross-checks of `are_sound`.
  claim if succeeds { has_sound_terms(contract) }
  claim if succeeds {
    every lot in cargo.lots { is_in_ranges(lot, contract) }
  }

  // Cross-check of `has_sound_terms`: no bonus is paid twice.
  claim if succeeds { result.pricing.bonuses.all_distinct(line => line.rate) }

  // Cross-check of `is_in_ranges`: no lot is settled outside a range.
  claim if succeeds {
    every settled in result.lots {
      is_within(settled.nickel.value, contract.nickel.range)
        and is_within(settled.moisture.value, contract.moisture.range)
        and every i, terms in contract.impurities {
          is_within(settled.impurities[i].value, terms.range)
        }
    }
  }

  // Rule 8. Only a cargo that's ready gets an invoice, and it does unless it's too large, which no
  // real one is.
  claim if succeeds { is_ready(contract, cargo) }
  claim if is_ready(contract, cargo) { succeeds or fails TooLarge(_) }
  claim if fails TooLarge(_) { is_too_large(contract, cargo) }
  claim if is_ready(contract, cargo)
      and weighed_kg(cargo) <= shipload_kg
      and has_plausible_terms(contract)
      and are_plausible(cargo.payments) {
    succeeds
  }

  // Unsound papers are refused, before any dispute, and a refusal names a mistake that's there.
  claim if not are_sound(contract, cargo) { fails Mistake(_) }
  claim if fails Mistake(mistake) {
    if mistake == :no_dry_ore {
      every lot in cargo.lots {
        not is_disputed(lot, contract)
          and not has_dry_ore(lot, contract)
          and not settles_below_limit(lot, contract)
      }
    } else if mistake is :below_limit(limit) {
      contract.nickel.reject_below == limit
        and (any lot in cargo.lots { settles_below_limit(lot, contract) })
        and every lot in cargo.lots {
          not is_disputed(lot, contract)
            and (settles_below_limit(lot, contract) or not has_dry_ore(lot, contract))
        }
    } else {
      not are_sound(contract, cargo) and is_mistake_in(mistake, contract, cargo)
    }
  }

  lots = settle_cargo(contract, cargo)
  prove lots.all_distinct(settled => settled.lot.name)
  ores = lots.map(lot => lot.ore())
  prove ores.sum(ore => ore.mass.wet_kg) == weighed_kg(cargo)
  blend = blend_accepted(ores, contract)
  left_out_kg = weigh_left_out(ores)
  prove every i, lot in cargo.lots { has_dry_ore(lot, contract) == (ores[i].mass.dry_kg > 0) }
  proof amounts_show_too_large(contract, cargo, lots, blend)
  proof a_shipload_fits(blend, contract)
  pricing = Pricing.of(blend, contract)
  payments = cargo.payments
  proof paid_is_bounded(payments)
  paid = net_paid(payments)
  balance = balance_of(pricing.total, paid)
  Invoice {
    contract,
    barge: cargo.barge,
    lots,
    blend,
    left_out_kg,
    pricing,
    payments,
    paid,
    balance,
  }
}
