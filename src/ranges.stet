// Holds every reported figure to the contract's range for it, to catch a slipped decimal point.
part of checks

spec fn is_in_range(lot: Lot, analyte: Analyte, range: Range?) -> Bool {
  not is_outside(lot.seller.reported(analyte), range)
    and not is_outside(lot.buyer?.reported(analyte), range)
    and not is_outside(lot.umpire?.reported(analyte), range)
}

internal spec fn is_in_ranges(lot: Lot, contract: Contract) -> Bool {
  is_in_range(lot, :nickel, contract.nickel.range)
    and is_in_range(lot, :moisture, contract.moisture.range)
    and every terms in contract.impurities { is_in_range(lot, :impurity(terms.name), terms.range) }
}

// Whether this mistake names one of this lot's figures, and the contract's range that it's outside.
spec fn is_out_of_range_by(lot: Lot, mistake: Mistake, contract: Contract) -> Bool {
  mistake is :out_of_range(place, analyte, figure, range)
    and place.lot == lot.name
    and lot.certificate_in(place.role)?.reported(analyte) == figure
    and contract.gives_range(analyte, range)
    and is_outside(figure, range)
}

fn check_ranges(cargo: Cargo, contract: Contract) {
  claim succeeds == every lot in cargo.lots { is_in_ranges(lot, contract) }
  claim if fails Mistake(mistake) {
    any lot in cargo.lots { is_out_of_range_by(lot, mistake, contract) }
  }

  for lot in cargo.lots {
    check_range(lot, :nickel, contract.nickel.range)
    check_range(lot, :moisture, contract.moisture.range)
    for terms in contract.impurities { check_range(lot, :impurity(terms.name), terms.range) }
  }
}

fn check_range(lot: Lot, analyte: Analyte, range: Range?) {
  allowed = range else return
  for role in Role.all {
    figure = lot.certificate_in(role)?.reported(analyte) else continue
    if not (allowed.from <= figure <= allowed.to) {
      fail Mistake.out_of_range(Place { lot: lot.name, role }, analyte, figure, allowed)
    }
  }
}
