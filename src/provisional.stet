// Bills a share of a cargo's value before all of its results are settled.
import ./blend { Blend, is_blend_of }
import ./cargo { Cargo, weighed_kg }
import ./checks { are_sound_so_far, is_mistake_in }
import ./contract { Contract, Share, is_within }
import ./mistakes { Mistake }
import ./payments { Payment, advance_cents, advance_on, due_of, net_paid, paid_cents }
import ./pricing {
  Pricing, a_shipload_fits, amounts_fit, are_plausible, has_plausible_terms, is_pricing_of,
  paid_is_bounded, shipload_kg, total_cents,
}
import ./rejection {
  accepted, accepted_kg, blend_accepted, is_below_limit, lacks_ore_by, weigh_left_out,
}
import ./stand_ins { ProvisionalLot, are_provisional_lots_of, provisional_lots }
import ./terms { has_sound_terms }
import ./units { Amount, Name, TooLarge, Usd, fits }

// This isn't an `Invoice`, so it can't be passed off as a final one. Only `issue` can make one, and
// nobody can change it.
pub type ProvisionalInvoice {
  pub readonly contract: Contract,
  pub readonly barge: Name,
  pub readonly lots: List<ProvisionalLot>,
  pub readonly blend: Blend,       // of the accepted lots
  pub readonly left_out_kg: i128,  // the wet mass of the others
  pub readonly pricing: Pricing,
  pub readonly share: Share,
  pub readonly advance: Amount,
  pub readonly payments: List<Payment>,
  pub readonly paid: Usd,  // the buyer's payments less the seller's
  pub readonly due_now: Amount,
}
  // Every payment is credited exactly once, and any refund waits for the final invoice.
  claim @paid.units == paid_cents(@payments)
  claim @due_now.units == max(@advance.units - @paid.units, 0)

  // Each list of impurities lines up with the contract's.
  claim @blend.impurities.size == @contract.impurities.size
  claim every lot in @lots { lot.impurities.size == @contract.impurities.size }

  // A lot is left out just when its nickel figure is below the contract's limit.
  claim every lot in @lots {
    lot.is_left_out == is_below_limit(lot.nickel.value().units, @contract)
  }

pub data NoProvisionalShare {}

pub NoProvisionalShare is Shown {
  fn text(self) -> Text {
    "the contract has no provisional_share, so it allows no provisional invoice"
  }
}

// Whether the accepted weight or an amount on the provisional invoice wouldn't fit in 64 bits.
spec fn is_too_large(contract: Contract, cargo: Cargo) -> Bool {
  share = contract.provisional_share else return false
  paid = paid_cents(cargo.payments)
  not fits(paid)
    or (any lots: List<ProvisionalLot> {
      are_provisional_lots_of(lots, cargo.lots, contract)
        and not fits(accepted_kg(lots.map(lot => lot.ore())))
    })
    or any lots: List<ProvisionalLot>, blend: Blend {
      are_provisional_lots_of(lots, cargo.lots, contract)
        and is_blend_of(blend, accepted(lots.map(lot => lot.ore())), contract.impurities.size)
        and not (amounts_fit(blend, contract)
          and fits(advance_cents(total_cents(blend, contract), share) - paid))
    }
}

// Shows the prover which lots and blend make `is_too_large` true.
proof fn amounts_show_too_large(
  contract: Contract,
  cargo: Cargo,
  lots: [ProvisionalLot],
  blend: Blend,
  share: Share,
) {
  require contract.provisional_share == share
    and are_provisional_lots_of(lots, cargo.lots, contract)
  require is_blend_of(blend, accepted(lots.map(lot => lot.ore())), contract.impurities.size)

  spec due = advance_cents(total_cents(blend, contract), share) - paid_cents(cargo.payments)
  claim (amounts_fit(blend, contract) and fits(due)) or is_too_large(contract, cargo)
}

spec fn has_nothing_to_bill(mistake: Mistake, contract: Contract, cargo: Cargo) -> Bool {
  any lots: List<ProvisionalLot> {
    are_provisional_lots_of(lots, cargo.lots, contract)
      and lacks_ore_by(mistake, lots.map(lot => lot.ore()), contract)
  }
}

pub fn ProvisionalInvoice.issue(contract: Contract, cargo: Cargo) -> ProvisionalInvoice
    fails NoProvisionalShare | Mistake | TooLarge {
  claim never panics
  claim (fails NoProvisionalShare(_)) == (contract.provisional_share is none)

  // Unsound papers are refused. A refusal names a mistake that's there, and never waits for the
  // buyer.
  claim if contract.provisional_share is not none and not are_sound_so_far(contract, cargo) {
    fails Mistake(_)
  }

  claim if fails Mistake(mistake) {
    if mistake is :no_dry_ore | :below_limit(_) {
      has_nothing_to_bill(mistake, contract, cargo)
    } else {
      not are_sound_so_far(contract, cargo)
        and is_mistake_in(mistake, contract, cargo)
        and mistake is not :missing_result(_, :buyer, _)
    }
  }

  // No real cargo is too large.
  claim if fails TooLarge(_) { is_too_large(contract, cargo) }
  claim if weighed_kg(cargo) <= shipload_kg
      and has_plausible_terms(contract)
      and are_plausible(cargo.payments) {
    never fails TooLarge(_)
  }

  claim if succeeds {
    result.contract == contract
      and result.barge == cargo.barge
      and result.share == contract.provisional_share
      and result.payments == cargo.payments
  }

  // Each lot is listed once, with figures from its own certificates. The accepted ones are priced
  // as on a final invoice.
  claim if succeeds { are_provisional_lots_of(result.lots, cargo.lots, contract) }
  claim if succeeds {
    is_blend_of(result.blend, accepted(result.lots.map(lot => lot.ore())), contract.impurities.size)
  }

  // Every kilogram that was weighed is either billed or reported as left out.
  claim if succeeds {
    result.blend.mass.wet_kg + result.left_out_kg == weighed_kg(cargo)
  }

  claim if succeeds { is_pricing_of(result.pricing, result.blend, contract) }
  claim if succeeds {
    result.pricing.total.units == total_cents(result.blend, contract)
  }

  claim if succeeds {
    result.advance.units == advance_cents(result.pricing.total.units, result.share)
  }

  // A slipped decimal point never stands in.
  claim if succeeds {
    every lot in result.lots {
      is_within(lot.nickel.value(), contract.nickel.range)
        and is_within(lot.moisture.value(), contract.moisture.range)
        and every i, terms in contract.impurities {
          is_within(lot.impurities[i].value(), terms.range)
        }
    }
  }

  // No bonus is paid twice, and no limit or threshold is one that its own range rules out.
  claim if succeeds { has_sound_terms(contract) }
  claim if succeeds { result.pricing.bonuses.all_distinct(line => line.rate) }

  // The buyer is never asked to be out of pocket by more than the cargo seems to be worth.
  claim if succeeds and result.due_now > 0 {
    result.paid.units + result.due_now.units <= max(result.pricing.total.units, 0)
  }

  share = contract.provisional_share else fail NoProvisionalShare {}
  lots = provisional_lots(contract, cargo)
  ores = lots.map(lot => lot.ore())
  prove every i, lot in lots { ores[i].mass == lot.mass }
  prove ores.sum(ore => ore.mass.wet_kg) == weighed_kg(cargo)
  blend = blend_accepted(ores, contract)
  left_out_kg = weigh_left_out(ores)
  proof amounts_show_too_large(contract, cargo, lots, blend, share)
  proof a_shipload_fits(blend, contract)
  pricing = Pricing.of(blend, contract)
  advance = advance_on(pricing.total, share)
  proof paid_is_bounded(cargo.payments)
  paid = net_paid(cargo.payments)
  ProvisionalInvoice {
    contract,
    barge: cargo.barge,
    lots,
    blend,
    left_out_kg,
    pricing,
    share,
    advance,
    payments: cargo.payments,
    paid,
    due_now: due_of(advance, paid),
  }
}

// How many results have a stand-in.
pub fn ProvisionalInvoice.unsettled_count(self) -> Int {
  var count = 0
  for lot in @lots {
    if lot.nickel.is_stand_in() { count += 1 }
    if lot.moisture.is_stand_in() { count += 1 }
    for figure in lot.impurities {
      if figure.is_stand_in() { count += 1 }
    }
  }

  count
}
