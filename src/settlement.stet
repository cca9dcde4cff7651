// Settles every result of every lot, or says which ones are waiting for an umpire.
part disputes

import ./assay { Results, Settled, follows_rule, parties_agree }
import ./blend { Ore }
import ./cargo { Cargo, Lot }
import ./checks { are_sound, check_papers, is_mistake_in }
import ./contract { Analyte, Contract, ImpurityTerms }
import ./mass { Mass }
import ./mistakes { Mistake }
import ./rejection { is_below_limit, is_grade_below_limit }
import ./units { Percent, is_rounded }

// A lot's papers, and what was settled from them. The impurities are in the contract's order.
pub data SettledLot {
  lot: Lot,
  mass: Mass,
  nickel: Settled,
  moisture: Settled,
  impurities: List<Settled>,
  is_left_out: Bool,  // its nickel is below the contract's limit, so it isn't billed
}

internal fn SettledLot.ore(self) -> Ore {
  // The claims about the cargo's grades read each lot through this function.
  claim result.mass == @mass and result.nickel == @nickel.value
  claim result.is_left_out == @is_left_out
  claim result.impurities.size == @impurities.size
  claim every i, settled in @impurities { result.impurities[i] == settled.value }

  Ore {
    mass: @mass,
    nickel: @nickel.value,
    impurities: @impurities.map(settled => settled.value),
    is_left_out: @is_left_out,
  }
}

// A gap that's wider than the tolerance, with no umpire's result.
pub data Dispute { lot: Text, analyte: Analyte, results: Results, tolerance: Percent }

pub data AwaitingUmpire { disputes: List<Dispute> }

// Whether `settled` follows the rule, from the results that are on this lot's certificates.
pub spec fn is_settled_from(
  settled: Settled,
  lot: Lot,
  analyte: Analyte,
  tolerance: Percent,
) -> Bool {
  lot.seller.reported(analyte) == settled.results.seller
    and lot.buyer?.reported(analyte) == settled.results.buyer
    and lot.umpire?.reported(analyte) == settled.results.umpire
    and follows_rule(settled, tolerance)
}

pub spec fn is_settlement_of(settled: SettledLot, lot: Lot, contract: Contract) -> Bool {
  identical(settled.lot, lot)
    and is_settled_from(settled.nickel, lot, :nickel, contract.nickel.tolerance)
    and is_settled_from(settled.moisture, lot, :moisture, contract.moisture.tolerance)
    and settled.is_left_out == is_below_limit(settled.nickel.value.units, contract)
    and settled.mass.wet_kg == lot.wet_kg
    and is_rounded(
      settled.mass.dry_kg,
      lot.wet_kg * (10_000_000 - settled.moisture.value.units),
      10_000_000,
    )
    and settled.impurities.size == contract.impurities.size
    and every i, terms in contract.impurities {
      is_settled_from(settled.impurities[i], lot, :impurity(terms.name), terms.tolerance)
    }
}

pub spec fn awaits_umpire(lot: Lot, analyte: Analyte, tolerance: Percent) -> Bool {
  lot.seller.reported(analyte) is some(seller)
    and lot.buyer?.reported(analyte) is some(buyer)
    and (seller - buyer > tolerance or buyer - seller > tolerance)
    and lot.umpire?.reported(analyte) is none
}

pub spec fn is_disputed(lot: Lot, contract: Contract) -> Bool {
  awaits_umpire(lot, :nickel, contract.nickel.tolerance)
    or awaits_umpire(lot, :moisture, contract.moisture.tolerance)
    or any terms in contract.impurities {
      awaits_umpire(lot, :impurity(terms.name), terms.tolerance)
    }
}

// The lot's settled figure in a Grade's units, or none if the papers don't settle it.
spec fn settled_figure(lot: Lot, analyte: Analyte, tolerance: Percent) -> Int? {
  seller = lot.seller.reported(analyte) else return none
  buyer = lot.buyer?.reported(analyte) else return none
  if parties_agree(Results { seller, buyer }, tolerance) { return 5 * (seller.units + buyer.units) }
  umpire = lot.umpire?.reported(analyte) else return none
  10 * umpire.units
}

// Half a kilogram is enough, since it's rounded up.
pub spec fn has_dry_ore(lot: Lot, contract: Contract) -> Bool {
  settled_figure(lot, :moisture, contract.moisture.tolerance) is some(moisture)
    and 2 * lot.wet_kg * (10_000_000 - moisture) >= 10_000_000
}

// Whether a final invoice would leave the lot out, going by its certificates alone.
pub spec fn settles_below_limit(lot: Lot, contract: Contract) -> Bool {
  settled_figure(lot, :nickel, contract.nickel.tolerance) is some(nickel)
    and is_below_limit(nickel, contract)
}

// Fails with a Mistake in the papers, or else with every dispute, so that all the samples can go to
// the umpire together.
pub fn settle_cargo(contract: Contract, cargo: Cargo) -> List<SettledLot> {
  claim (fails Mistake(_)) == not are_sound(contract, cargo)
  claim if fails Mistake(mistake) { is_mistake_in(mistake, contract, cargo) }
  claim if succeeds {
    result.size == cargo.lots.size
      and every i, lot in cargo.lots { is_settlement_of(result[i], lot, contract) }
  }

  claim if fails AwaitingUmpire(waiting) {
    are_all_open(waiting.disputes, cargo.lots, contract)
      and leaves_none_out(waiting.disputes, cargo.lots, contract)
      and has_no_repeats(waiting.disputes)
      and any lot in cargo.lots { is_disputed(lot, contract) }
  }

  check_papers(contract, cargo)
  var lots = List<SettledLot>(), disputes = List<Dispute>()
  for at, lot in cargo.lots {
    invariant every i in 0..at { cargo.lots[i].is_complete(contract) }
    invariant disputes == open_disputes(cargo.lots[..at], contract)
    invariant if disputes.is_empty() {
      lots.size == at and every i in 0..at { is_settlement_of(lots[i], cargo.lots[i], contract) }
    } else {
      any i in 0..at { is_disputed(cargo.lots[i], contract) }
    }

    if settle_lot(contract, lot, edit disputes) is some(settled) { lots.push(settled) }
  }

  proof each_dispute_is_listed_once(cargo.lots, contract)
  if not disputes.is_empty() { fail AwaitingUmpire { disputes } }
  lots
}

// Returns none if it added any disputes.
fn settle_lot(contract: Contract, lot: Lot, edit disputes: List<Dispute>) -> SettledLot? {
  claim succeeds == lot.is_complete(contract)
  claim if fails Mistake(mistake) { lot.is_incomplete_by(mistake, contract) }
  claim if succeeds { disputes == old disputes + lot_disputes(lot, contract) }
  claim if succeeds {
    match result {
      some(settled) =>
        is_settlement_of(settled, lot, contract) and disputes.size == old disputes.size
      none => is_disputed(lot, contract) and disputes.size > old disputes.size
    }
  }

  nickel = settle_analyte(lot, :nickel, contract.nickel.tolerance, edit disputes)
  moisture = settle_analyte(lot, :moisture, contract.moisture.tolerance, edit disputes)
  spec earlier = disputes
  var impurities = List<Settled>()
  for at, terms in contract.impurities {
    invariant disputes == earlier + impurity_disputes(lot, contract.impurities[..at])
    invariant if impurities.size == at {
      every i in 0..at {
        is_settled_from(
          impurities[i],
          lot,
          :impurity(contract.impurities[i].name),
          contract.impurities[i].tolerance,
        )
      }
    } else {
      is_disputed(lot, contract)
    }

    settled = settle_analyte(lot, :impurity(terms.name), terms.tolerance, edit disputes)
    if settled is some(impurity) { impurities.push(impurity) }
  }

  if impurities.size < contract.impurities.size { return none }
  mass = Mass.split(lot.wet_kg, try moisture?.value)
  is_left_out = is_grade_below_limit(try nickel?.value, contract)
  SettledLot { lot, mass, nickel: try nickel, moisture: try moisture, impurities, is_left_out }
}

// Returns none if it added a dispute.
fn settle_analyte(
  lot: Lot,
  analyte: Analyte,
  tolerance: Percent,
  edit disputes: List<Dispute>,
) -> Settled? {
  claim if succeeds {
    disputes == old disputes + disputes_over(lot, analyte, tolerance)
  }

  claim if succeeds {
    match result {
      some(settled) =>
        is_settled_from(settled, lot, analyte, tolerance) and disputes.size == old disputes.size
      none => awaits_umpire(lot, analyte, tolerance) and disputes.size == old disputes.size + 1
    }
  }

  results = lot.results(analyte)
  settled = assay.settle(results, tolerance)
  if settled is none {
    disputes.push(Dispute { lot: lot.name, analyte, results, tolerance })
  }

  settled
}
