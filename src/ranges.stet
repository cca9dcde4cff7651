// Holds every reported figure to the contract's range for it, to catch a slipped decimal point.
part of cargo

spec fn Lot.is_in_range(self, analyte: Analyte, range: Range?) -> Bool {
  not is_outside(@seller.reported(analyte), range)
    and not is_outside(@buyer?.reported(analyte), range)
    and not is_outside(@umpire?.reported(analyte), range)
}

internal spec fn Lot.is_in_ranges(self, contract: Contract) -> Bool {
  @is_in_range(:nickel, contract.nickel.range)
    and @is_in_range(:moisture, contract.moisture.range)
    and every terms in contract.impurities { @is_in_range(:impurity(terms.name), terms.range) }
}

// Whether this mistake names one of this lot's figures, and the contract's range that it's outside.
internal spec fn Lot.is_out_of_range_by(self, mistake: Mistake, contract: Contract) -> Bool {
  mistake is :out_of_range(place, analyte, figure, range)
    and place.lot == @name
    and @certificate_in(place.role)?.reported(analyte) == figure
    and contract.gives_range(analyte, range)
    and is_outside(figure, range)
}

fn Cargo.check_ranges(self, contract: Contract) {
  claim succeeds == every lot in @lots { lot.is_in_ranges(contract) }
  claim if fails Mistake(mistake) {
    any lot in @lots { lot.is_out_of_range_by(mistake, contract) }
  }

  for lot in @lots {
    lot.check_range(:nickel, contract.nickel.range)
    lot.check_range(:moisture, contract.moisture.range)
    for terms in contract.impurities { lot.check_range(:impurity(terms.name), terms.range) }
  }
}

fn Lot.check_range(self, analyte: Analyte, range: Range?) {
  allowed = range else return
  for role in Role.all {
    figure = @certificate_in(role)?.reported(analyte) else continue
    if not (allowed.from <= figure <= allowed.to) {
      fail Mistake.out_of_range(Place { lot: @name, role }, analyte, figure, allowed)
    }
  }
}
