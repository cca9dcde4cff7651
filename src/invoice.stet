// The library's entry point: `Invoice.issue(contract, cargo)`.
import ./blend { Blend, is_blend_of }
import ./cargo { Cargo, Lot }
import ./checks {
  are_sound, has_agreed_umpires, has_independent_umpires, is_in_order, is_in_ranges, is_mistake_in,
  uses_each_certificate_once,
}
import ./contract { Contract, Range }
import ./mistakes { Mistake }
import ./payments { Payment, balance_of, net_paid, paid_cents }
import ./pricing {
  Pricing, a_shipload_fits, amounts_fit, are_plausible, has_plausible_terms, is_pricing_of,
  paid_is_bounded, shipload_kg, total_cents,
}
import ./rejection { accepted, accepted_kg, blend_accepted, is_below_limit, weigh_left_out }
import ./settlement {
  AwaitingUmpire, SettledLot, are_all_open, has_dry_ore, has_no_repeats, is_disputed,
  is_settlement_of, leaves_none_out, settle_cargo, settles_below_limit,
}
import ./terms { has_sound_terms }
import ./units { Grade, Name, TooLarge, Usd, fits }

must not panic

// A final invoice. Only `issue` can make one, and nobody can change it.
pub type Invoice {
  pub readonly contract: Contract,
  pub readonly barge: Name,
  pub readonly lots: List<SettledLot>,
  pub readonly blend: Blend,       // of the accepted lots
  pub readonly left_out_kg: i128,  // the wet mass of the others
  pub readonly pricing: Pricing,
  pub readonly payments: List<Payment>,
  pub readonly paid: Usd,     // the buyer's payments less the seller's
  pub readonly balance: Usd,  // negative if the seller owes it
}
  // Every payment is credited exactly once, and no cent is lost or invented.
  claim @paid.units == paid_cents(@payments)
  claim @paid.units + @balance.units == @pricing.total.units

  // Each list of impurities lines up with the contract's.
  claim @blend.impurities.size == @contract.impurities.size
  claim every lot in @lots { lot.impurities.size == @contract.impurities.size }

  // A lot is left out just when its nickel figure is below the contract's limit.
  claim every lot in @lots {
    lot.is_left_out == is_below_limit(lot.nickel.value.units, @contract)
  }

// The papers are sound, no result is waiting for an umpire, and an accepted lot has dry ore.
spec fn is_ready(contract: Contract, cargo: Cargo) -> Bool {
  are_sound(contract, cargo)
    and (every lot in cargo.lots { not is_disputed(lot, contract) })
    and any lot in cargo.lots {
      has_dry_ore(lot, contract) and not settles_below_limit(lot, contract)
    }
}

internal spec fn weighed_kg(cargo: Cargo) -> Int { cargo.lots.sum(lot => lot.wet_kg) }

spec fn are_settlements_of(settled: [SettledLot], lots: [Lot], contract: Contract) -> Bool {
  settled.size == lots.size and every i, lot in lots { is_settlement_of(settled[i], lot, contract) }
}

// Whether the accepted weight or an amount on the cargo's invoice wouldn't fit in 64 bits.
spec fn is_too_large(contract: Contract, cargo: Cargo) -> Bool {
  paid = paid_cents(cargo.payments)
  not fits(paid)
    or (any lots: List<SettledLot> {
      are_settlements_of(lots, cargo.lots, contract)
        and not fits(accepted_kg(lots.map(lot => lot.ore())))
    })
    or any lots: List<SettledLot>, blend: Blend {
      are_settlements_of(lots, cargo.lots, contract)
        and is_blend_of(blend, accepted(lots.map(lot => lot.ore())), contract.impurities.size)
        and not (amounts_fit(blend, contract) and fits(total_cents(blend, contract) - paid))
    }
}

// Shows the prover which lots and blend make `is_too_large` true.
proof fn amounts_show_too_large(
  contract: Contract,
  cargo: Cargo,
  lots: [SettledLot],
  blend: Blend,
) {
  require are_settlements_of(lots, cargo.lots, contract)
  require is_blend_of(blend, accepted(lots.map(lot => lot.ore())), contract.impurities.size)

  spec balance = total_cents(blend, contract) - paid_cents(cargo.payments)
  claim (amounts_fit(blend, contract) and fits(balance)) or is_too_large(contract, cargo)
}

// A Grade's unit is a tenth of a Percent's.
internal spec fn is_within(grade: Grade, range: Range?) -> Bool {
  allowed = range else return true
  10 * allowed.from.units <= grade.units <= 10 * allowed.to.units
}

pub fn Invoice.issue(contract: Contract, cargo: Cargo) -> Invoice
    fails Mistake | AwaitingUmpire | TooLarge {
  // A cargo that's ready gets an invoice unless it's too large, which no real one is.
  claim if is_ready(contract, cargo) { succeeds or fails TooLarge(_) }
  claim if succeeds { is_ready(contract, cargo) }
  claim if is_ready(contract, cargo)
      and weighed_kg(cargo) <= shipload_kg
      and has_plausible_terms(contract)
      and are_plausible(cargo.payments) {
    succeeds
  }

  claim if fails TooLarge(_) { is_too_large(contract, cargo) }

  // Unsound papers are refused, before any dispute, and a refusal names a mistake that's there.
  claim if not are_sound(contract, cargo) { fails Mistake(_) }
  claim if fails Mistake(mistake) {
    if mistake == :no_dry_ore {
      every lot in cargo.lots {
        not is_disputed(lot, contract)
          and not has_dry_ore(lot, contract)
          and not settles_below_limit(lot, contract)
      }
    } else if mistake is :below_limit(limit) {
      contract.nickel.reject_below == limit
        and (any lot in cargo.lots { settles_below_limit(lot, contract) })
        and every lot in cargo.lots {
          not is_disputed(lot, contract)
            and (settles_below_limit(lot, contract) or not has_dry_ore(lot, contract))
        }
    } else {
      not are_sound(contract, cargo) and is_mistake_in(mistake, contract, cargo)
    }
  }

  // Sound papers with an open dispute are sent to the umpire, and not refused.
  claim if are_sound(contract, cargo) and any lot in cargo.lots { is_disputed(lot, contract) } {
    fails AwaitingUmpire(_)
  }

  // An open dispute blocks the invoice, and an umpire is never asked for without one.
  claim if any lot in cargo.lots { is_disputed(lot, contract) } { fails }
  claim if fails AwaitingUmpire(_) {
    any lot in cargo.lots { is_disputed(lot, contract) }
  }

  // The list has every open dispute, once, with its own lot and figures, and nothing else.
  claim if fails AwaitingUmpire(waiting) {
    are_all_open(waiting.disputes, cargo.lots, contract)
      and leaves_none_out(waiting.disputes, cargo.lots, contract)
      and has_no_repeats(waiting.disputes)
  }

  // The text takes its heading, prices and tolerances from these.
  claim if succeeds { result.contract == contract and result.barge == cargo.barge }

  // The payments that it credits are the cargo's, in their order, and none is there twice.
  claim if succeeds { result.payments == cargo.payments }
  claim if succeeds { result.payments.all_distinct(payment => payment.reference) }

  // Each lot is listed once, and is settled from its own certificates.
  claim if succeeds {
    result.lots.size == cargo.lots.size
      and every i, lot in cargo.lots { is_settlement_of(result.lots[i], lot, contract) }
  }

  // No lot is on the invoice twice.
  claim if succeeds { is_in_order(cargo) }
  claim if succeeds { result.lots.all_distinct(settled => settled.lot.name) }

  // Neither party's laboratory is an umpire, on the lot that it tested or on any other.
  claim if succeeds { has_independent_umpires(cargo) }
  claim if succeeds {
    every settled in result.lots, tested in result.lots {
      settled.lot.umpire?.laboratory != tested.lot.seller.laboratory
        and settled.lot.umpire?.laboratory != tested.lot.buyer?.laboratory
    }
  }

  // Nor is a laboratory that the contract's list leaves out.
  claim if succeeds { has_agreed_umpires(cargo, contract) }

  // No certificate stands twice, in one lot or in two.
  claim if succeeds { uses_each_certificate_once(cargo) }

  // No figure in the papers is outside its range, so no lot is ever settled outside one.
  claim if succeeds {
    every lot in cargo.lots { is_in_ranges(lot, contract) }
  }

  claim if succeeds {
    every settled in result.lots {
      is_within(settled.nickel.value, contract.nickel.range)
        and is_within(settled.moisture.value, contract.moisture.range)
        and every i, terms in contract.impurities {
          is_within(settled.impurities[i].value, terms.range)
        }
    }
  }

  // Dry mass plus water is the weighed mass.
  claim if succeeds {
    every i, lot in cargo.lots {
      result.lots[i].mass.dry_kg + result.lots[i].mass.water_kg == lot.wet_kg
    }
  }

  // A lot is left out just when its settled nickel is below the limit, and then isn't in the blend.
  claim if succeeds {
    every i, lot in cargo.lots {
      result.lots[i].is_left_out == settles_below_limit(lot, contract)
    }
  }

  claim if succeeds {
    is_blend_of(result.blend, accepted(result.lots.map(lot => lot.ore())), contract.impurities.size)
  }

  // Every kilogram that was weighed is either billed or reported as left out.
  claim if succeeds {
    result.blend.mass.wet_kg + result.left_out_kg == weighed_kg(cargo)
  }

  claim if succeeds { is_pricing_of(result.pricing, result.blend, contract) }
  claim if succeeds {
    result.pricing.total.units == total_cents(result.blend, contract)
  }

  // No bonus is paid twice, and no limit or threshold is one that its own range rules out.
  claim if succeeds { has_sound_terms(contract) }
  claim if succeeds { result.pricing.bonuses.all_distinct(line => line.rate) }

  // The buyer never pays for more metal than there is ore.
  claim if succeeds { result.pricing.nickel_kg <= result.blend.mass.dry_kg }

  lots = settle_cargo(contract, cargo)
  prove lots.all_distinct(settled => settled.lot.name)
  ores = lots.map(lot => lot.ore())
  prove ores.sum(ore => ore.mass.wet_kg) == weighed_kg(cargo)
  blend = blend_accepted(ores, contract)
  left_out_kg = weigh_left_out(ores)
  prove every i, lot in cargo.lots { has_dry_ore(lot, contract) == (ores[i].mass.dry_kg > 0) }
  proof amounts_show_too_large(contract, cargo, lots, blend)
  proof a_shipload_fits(blend, contract)
  pricing = Pricing.of(blend, contract)
  payments = cargo.payments
  proof paid_is_bounded(payments)
  paid = net_paid(payments)
  balance = balance_of(pricing.total, paid)
  Invoice {
    contract,
    barge: cargo.barge,
    lots,
    blend,
    left_out_kg,
    pricing,
    payments,
    paid,
    balance,
  }
}
