// Rules that compare two invoices. None of this is built into the program.
import ./blend { Blend, Ore, is_blend_of }
import ./cargo { Cargo, Lot }
import ./contract { Contract }
import ./invoice { Invoice }
import ./provisional { ProvisionalInvoice }
import ./rejection { accepted }
import ./settlement { SettledLot, is_settlement_of }
import ./stand_ins { ProvisionalLot, is_estimate_of }

// Once every result is settled, the provisional invoice has the final one's figures, masses, grades
// and total.
pub proof fn settled_invoices_agree(contract: Contract, cargo: Cargo) {
  claim if Invoice.issue(contract, cargo) returns final
      and ProvisionalInvoice.issue(contract, cargo) returns provisional {
    provisional.lots.size == final.lots.size
      and (every i, lot in final.lots { is_same_lot(provisional.lots[i], lot) })
      and provisional.blend == final.blend
      and provisional.pricing.total == final.pricing.total
  }

  if Invoice.issue(contract, cargo) returns final
      and ProvisionalInvoice.issue(contract, cargo) returns provisional {
    prove every i, lot in cargo.lots { is_same_lot(provisional.lots[i], final.lots[i]) } by {
      settled_lot_needs_no_stand_in(provisional.lots[i], final.lots[i], lot, contract)
    }

    ores = final.lots.map(lot => lot.ore())
    prove provisional.lots.map(lot => lot.ore()) == ores
    has_one_blend(provisional.blend, final.blend, accepted(ores), contract.impurities.size)
  }
}

// Neither the share nor any payment changes a final total.
pub proof fn final_total_ignores_share_and_payments(
  contract: Contract,
  cargo: Cargo,
  other_contract: Contract,
  other_cargo: Cargo,
) {
  require differ_only_in_share(contract, other_contract)
  require identical(cargo.lots, other_cargo.lots)
  claim if Invoice.issue(contract, cargo) returns one
      and Invoice.issue(other_contract, other_cargo) returns other {
    one.pricing.total == other.pricing.total
  }

  if Invoice.issue(contract, cargo) returns one
      and Invoice.issue(other_contract, other_cargo) returns other {
    prove every i, lot in cargo.lots { one.lots[i].ore() == other.lots[i].ore() } by {
      has_one_settlement(one.lots[i], other.lots[i], lot, contract)
    }

    ores = one.lots.map(lot => lot.ore())
    has_one_blend(one.blend, other.blend, accepted(ores), contract.impurities.size)
  }
}

// Nor do they change a provisional one.
pub proof fn provisional_total_ignores_share_and_payments(
  contract: Contract,
  cargo: Cargo,
  other_contract: Contract,
  other_cargo: Cargo,
) {
  require differ_only_in_share(contract, other_contract)
  require identical(cargo.lots, other_cargo.lots)
  claim if ProvisionalInvoice.issue(contract, cargo) returns one
      and ProvisionalInvoice.issue(other_contract, other_cargo) returns other {
    one.pricing.total == other.pricing.total
  }

  if ProvisionalInvoice.issue(contract, cargo) returns one
      and ProvisionalInvoice.issue(other_contract, other_cargo) returns other {
    prove every i, lot in cargo.lots { one.lots[i].ore() == other.lots[i].ore() } by {
      has_one_estimate(one.lots[i], other.lots[i], lot, contract)
    }

    ores = one.lots.map(lot => lot.ore())
    has_one_blend(one.blend, other.blend, accepted(ores), contract.impurities.size)
  }
}

spec fn differ_only_in_share(one: Contract, other: Contract) -> Bool {
  one.reference == other.reference
    and one.nickel == other.nickel
    and one.moisture == other.moisture
    and one.impurities == other.impurities
    and one.umpires == other.umpires
}

spec fn is_same_lot(estimate: ProvisionalLot, settled: SettledLot) -> Bool {
  estimate.mass == settled.mass
    and estimate.is_left_out == settled.is_left_out
    and estimate.nickel == :settled(settled.nickel)
    and estimate.moisture == :settled(settled.moisture)
    and estimate.impurities.size == settled.impurities.size
    and every i, impurity in settled.impurities { estimate.impurities[i] == :settled(impurity) }
}

// The rest is for the proof. It shows that the rules leave no choice at any stage.

proof fn settled_lot_needs_no_stand_in(
  estimate: ProvisionalLot,
  settled: SettledLot,
  lot: Lot,
  contract: Contract,
) {
  require is_estimate_of(estimate, lot, contract) and is_settlement_of(settled, lot, contract)
  claim is_same_lot(estimate, settled)
}

proof fn has_one_settlement(one: SettledLot, other: SettledLot, lot: Lot, contract: Contract) {
  require is_settlement_of(one, lot, contract) and is_settlement_of(other, lot, contract)
  claim one.ore() == other.ore()
}

proof fn has_one_estimate(
  one: ProvisionalLot,
  other: ProvisionalLot,
  lot: Lot,
  contract: Contract,
) {
  require is_estimate_of(one, lot, contract) and is_estimate_of(other, lot, contract)
  claim one.ore() == other.ore()
}

proof fn has_one_blend(one: Blend, other: Blend, lots: [Ore], impurity_count: Int) {
  require is_blend_of(one, lots, impurity_count) and is_blend_of(other, lots, impurity_count)
  claim one == other
}
