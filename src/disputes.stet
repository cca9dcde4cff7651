// Says what a list of disputes has to hold. None of this is built into the program.
part of settlement

// Whether this dispute is open, and has this lot's figures and the contract's tolerance.
spec fn is_open_in(dispute: Dispute, lot: Lot, contract: Contract) -> Bool {
  dispute.lot == lot.name
    and contract.allows_gap(dispute.analyte, dispute.tolerance)
    and awaits_umpire(lot, dispute.analyte, dispute.tolerance)
    and lot.seller.reported(dispute.analyte) == dispute.results.seller
    and lot.buyer?.reported(dispute.analyte) == dispute.results.buyer
    and dispute.results.umpire is none
}

pub spec fn are_all_open(disputes: [Dispute], lots: [Lot], contract: Contract) -> Bool {
  every dispute in disputes {
    any lot in lots { is_open_in(dispute, lot, contract) }
  }
}

pub spec fn leaves_none_out(disputes: [Dispute], lots: [Lot], contract: Contract) -> Bool {
  every lot in lots {
    every dispute: Dispute {
      if is_open_in(dispute, lot, contract) { disputes.has(dispute) }
    }
  }
}

pub spec fn has_no_repeats(disputes: [Dispute]) -> Bool {
  disputes.all_distinct(dispute => (dispute.lot, dispute.analyte))
}

// The rest is for the proof. It describes the list as the loops build it.

// The dispute over one result, or nothing if that result isn't waiting for an umpire.
spec fn disputes_over(lot: Lot, analyte: Analyte, tolerance: Percent) -> [Dispute] {
  if not awaits_umpire(lot, analyte, tolerance) { return [] }
  seller = lot.seller.reported(analyte) else return []
  buyer = lot.buyer?.reported(analyte) else return []
  [Dispute { lot: lot.name, analyte, results: Results { seller, buyer }, tolerance }]
}

spec fn impurity_disputes(lot: Lot, impurities: [ImpurityTerms]) -> [Dispute] {
  impurities.flat_map(terms => disputes_over(lot, :impurity(terms.name), terms.tolerance))
}

spec fn lot_disputes(lot: Lot, contract: Contract) -> [Dispute] {
  disputes_over(lot, :nickel, contract.nickel.tolerance)
    + disputes_over(lot, :moisture, contract.moisture.tolerance)
    + impurity_disputes(lot, contract.impurities)
}

// Every open dispute, lot by lot.
spec fn open_disputes(lots: [Lot], contract: Contract) -> [Dispute] {
  lots.flat_map(lot => lot_disputes(lot, contract))
}

proof fn impurity_disputes_are_exact(lot: Lot, impurities: [ImpurityTerms]) {
  require impurities.all_distinct(terms => terms.name)

  spec listed = impurity_disputes(lot, impurities)
  claim every dispute in listed {
    any terms in impurities {
      disputes_over(lot, :impurity(terms.name), terms.tolerance) == [dispute]
    }
  }

  claim every terms in impurities {
    every dispute in disputes_over(lot, :impurity(terms.name), terms.tolerance) {
      listed.has(dispute)
    }
  }

  claim has_no_repeats(listed)

  if not impurities.is_empty() {
    earlier = impurities[..impurities.size - 1]
    terms = impurities[impurities.size - 1]
    impurity_disputes_are_exact(lot, earlier)
    prove listed
      == impurity_disputes(lot, earlier)
        + disputes_over(lot, :impurity(terms.name), terms.tolerance)
  }
}

proof fn lot_disputes_are_exact(lot: Lot, contract: Contract) {
  spec listed = lot_disputes(lot, contract)
  claim every dispute in listed { is_open_in(dispute, lot, contract) }
  claim every dispute: Dispute {
    if is_open_in(dispute, lot, contract) { listed.has(dispute) }
  }

  claim has_no_repeats(listed)

  impurity_disputes_are_exact(lot, contract.impurities)
}

proof fn each_dispute_is_listed_once(lots: [Lot], contract: Contract) {
  require lots.all_distinct(lot => lot.name)

  spec listed = open_disputes(lots, contract)
  claim are_all_open(listed, lots, contract)
  claim leaves_none_out(listed, lots, contract)
  claim has_no_repeats(listed)

  if not lots.is_empty() {
    earlier = lots[..lots.size - 1]
    lot = lots[lots.size - 1]
    each_dispute_is_listed_once(earlier, contract)
    lot_disputes_are_exact(lot, contract)
  }
}
