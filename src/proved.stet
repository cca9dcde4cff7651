// Rules that compare two invoices. None of this is built into the program.
import ./blend { Blend, Ore, is_blend_of }
import ./cargo { Cargo, Lot }
import ./contract { Contract, NickelTerms }
import ./invoice { Invoice }
import ./provisional { ProvisionalInvoice }
import ./rejection { accepted }
import ./settlement { SettledLot, is_settlement_of }
import ./stand_ins { ProvisionalLot, is_provisional_lot_of }

// Once every result is settled, the provisional invoice has the final one's figures, masses, grades
// and total.
pub proof fn settled_invoices_agree(contract: Contract, cargo: Cargo) {
  claim if Invoice.issue(contract, cargo) returns final
      and ProvisionalInvoice.issue(contract, cargo) returns provisional {
    provisional.lots.size == final.lots.size
      and (every i, lot in final.lots { is_same_lot(provisional.lots[i], lot) })
      and provisional.blend == final.blend
      and provisional.pricing.total == final.pricing.total
  }

  if Invoice.issue(contract, cargo) returns final
      and ProvisionalInvoice.issue(contract, cargo) returns provisional {
    prove every i, lot in cargo.lots { is_same_lot(provisional.lots[i], final.lots[i]) } by {
      settled_lot_needs_no_stand_in(provisional.lots[i], final.lots[i], lot, contract)
    }

    ores = final.lots.map(lot => lot.ore())
    prove provisional.lots.map(lot => lot.ore()) == ores
    has_one_blend(provisional.blend, final.blend, accepted(ores), contract.impurities.size)
  }
}

// Neither the share nor any payment changes a final total.
pub proof fn final_total_ignores_share_and_payments(
  contract: Contract,
  cargo: Cargo,
  other_contract: Contract,
  other_cargo: Cargo,
) {
  require differ_only_in_share(contract, other_contract)
  require identical(cargo.lots, other_cargo.lots)
  claim if Invoice.issue(contract, cargo) returns one
      and Invoice.issue(other_contract, other_cargo) returns other {
    one.pricing.total == other.pricing.total
  }

  if Invoice.issue(contract, cargo) returns one
      and Invoice.issue(other_contract, other_cargo) returns other {
    prove every i, lot in cargo.lots { one.lots[i].ore() == other.lots[i].ore() } by {
      has_one_settlement(one.lots[i], other.lots[i], lot, contract)
    }

    ores = one.lots.map(lot => lot.ore())
    has_one_blend(one.blend, other.blend, accepted(ores), contract.impurities.size)
  }
}

// Nor do they change a provisional one.
pub proof fn provisional_total_ignores_share_and_payments(
  contract: Contract,
  cargo: Cargo,
  other_contract: Contract,
  other_cargo: Cargo,
) {
  require differ_only_in_share(contract, other_contract)
  require identical(cargo.lots, other_cargo.lots)
  claim if ProvisionalInvoice.issue(contract, cargo) returns one
      and ProvisionalInvoice.issue(other_contract, other_cargo) returns other {
    one.pricing.total == other.pricing.total
  }

  if ProvisionalInvoice.issue(contract, cargo) returns one
      and ProvisionalInvoice.issue(other_contract, other_cargo) returns other {
    prove every i, lot in cargo.lots { one.lots[i].ore() == other.lots[i].ore() } by {
      has_one_provisional_lot(one.lots[i], other.lots[i], lot, contract)
    }

    ores = one.lots.map(lot => lot.ore())
    has_one_blend(one.blend, other.blend, accepted(ores), contract.impurities.size)
  }
}

// A final invoice has the masses, grades and total that its accepted lots would get if they were
// the whole cargo, and the contract had no limit.
pub proof fn final_invoice_ignores_lots_left_out(
  contract: Contract,
  cargo: Cargo,
  unlimited: Contract,
  smaller: Cargo,
) {
  require is_without_limit(unlimited, contract)
  claim if Invoice.issue(contract, cargo) returns whole
      and Invoice.issue(unlimited, smaller) returns alone
      and has_just_accepted(smaller, whole.lots) {
    whole.blend == alone.blend and whole.pricing.total == alone.pricing.total
  }

  if Invoice.issue(contract, cargo) returns whole
      and Invoice.issue(unlimited, smaller) returns alone
      and has_just_accepted(smaller, whole.lots) {
    kept = whole.lots.filter(lot => not lot.is_left_out)
    prove every lot in whole.lots { is_settlement_of(lot, lot.lot, contract) }
    prove every i, lot in smaller.lots { kept[i].ore() == alone.lots[i].ore() } by {
      prove is_settlement_of(kept[i], lot, unlimited)
      has_one_settlement(kept[i], alone.lots[i], lot, unlimited)
    }

    ores = kept.map(lot => lot.ore())
    accepts_settled_lots(whole.lots)
    prove accepted(ores) == ores
    has_one_blend(whole.blend, alone.blend, ores, contract.impurities.size)
  }
}

// So does a provisional one.
pub proof fn provisional_invoice_ignores_lots_left_out(
  contract: Contract,
  cargo: Cargo,
  unlimited: Contract,
  smaller: Cargo,
) {
  require is_without_limit(unlimited, contract)
  claim if ProvisionalInvoice.issue(contract, cargo) returns whole
      and ProvisionalInvoice.issue(unlimited, smaller) returns alone
      and has_just_accepted_so_far(smaller, whole.lots) {
    whole.blend == alone.blend and whole.pricing.total == alone.pricing.total
  }

  if ProvisionalInvoice.issue(contract, cargo) returns whole
      and ProvisionalInvoice.issue(unlimited, smaller) returns alone
      and has_just_accepted_so_far(smaller, whole.lots) {
    kept = whole.lots.filter(lot => not lot.is_left_out)
    prove every lot in whole.lots { is_provisional_lot_of(lot, lot.lot, contract) }
    prove every i, lot in smaller.lots { kept[i].ore() == alone.lots[i].ore() } by {
      prove is_provisional_lot_of(kept[i], lot, unlimited)
      has_one_provisional_lot(kept[i], alone.lots[i], lot, unlimited)
    }

    ores = kept.map(lot => lot.ore())
    accepts_provisional_lots(whole.lots)
    prove accepted(ores) == ores
    has_one_blend(whole.blend, alone.blend, ores, contract.impurities.size)
  }
}

spec fn is_without_limit(unlimited: Contract, contract: Contract) -> Bool {
  unlimited
    == Contract { ..contract, nickel: NickelTerms { ..contract.nickel, reject_below: none } }
}

spec fn has_just_accepted(cargo: Cargo, lots: [SettledLot]) -> Bool {
  identical(cargo.lots, lots.filter(lot => not lot.is_left_out).map(kept => kept.lot))
}

spec fn has_just_accepted_so_far(cargo: Cargo, lots: [ProvisionalLot]) -> Bool {
  identical(cargo.lots, lots.filter(lot => not lot.is_left_out).map(kept => kept.lot))
}

spec fn differ_only_in_share(one: Contract, other: Contract) -> Bool {
  one.reference == other.reference
    and one.nickel == other.nickel
    and one.moisture == other.moisture
    and one.impurities == other.impurities
    and one.umpires == other.umpires
}

spec fn is_same_lot(provisional: ProvisionalLot, settled: SettledLot) -> Bool {
  provisional.mass == settled.mass
    and provisional.is_left_out == settled.is_left_out
    and provisional.nickel == :settled(settled.nickel)
    and provisional.moisture == :settled(settled.moisture)
    and provisional.impurities.size == settled.impurities.size
    and every i, impurity in settled.impurities { provisional.impurities[i] == :settled(impurity) }
}

// The rest is for the proof. It shows that the rules leave no choice at any stage.

proof fn settled_lot_needs_no_stand_in(
  provisional: ProvisionalLot,
  settled: SettledLot,
  lot: Lot,
  contract: Contract,
) {
  require is_provisional_lot_of(provisional, lot, contract)
    and is_settlement_of(settled, lot, contract)
  claim is_same_lot(provisional, settled)
}

proof fn has_one_settlement(one: SettledLot, other: SettledLot, lot: Lot, contract: Contract) {
  require is_settlement_of(one, lot, contract) and is_settlement_of(other, lot, contract)
  claim one.ore() == other.ore()
}

proof fn has_one_provisional_lot(
  one: ProvisionalLot,
  other: ProvisionalLot,
  lot: Lot,
  contract: Contract,
) {
  require is_provisional_lot_of(one, lot, contract) and is_provisional_lot_of(other, lot, contract)
  claim one.ore() == other.ore()
}

proof fn accepts_settled_lots(lots: [SettledLot]) {
  claim accepted(lots.map(lot => lot.ore()))
    == lots.filter(lot => not lot.is_left_out).map(lot => lot.ore())
}

proof fn accepts_provisional_lots(lots: [ProvisionalLot]) {
  claim accepted(lots.map(lot => lot.ore()))
    == lots.filter(lot => not lot.is_left_out).map(lot => lot.ore())
}

proof fn has_one_blend(one: Blend, other: Blend, lots: [Ore], impurity_count: Int) {
  require is_blend_of(one, lots, impurity_count) and is_blend_of(other, lots, impurity_count)
  claim one == other
}
