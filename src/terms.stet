// Looks for slips in the contract's own terms.
part of cargo

// A limit or a threshold may be 0 under any range.
spec fn is_ruled_out(figure: Percent?, range: Range?) -> Bool {
  figure != 0 and is_outside(figure, range)
}

// The nickel limit and every threshold are 0, or inside any range for their result.
internal spec fn has_terms_in_ranges(contract: Contract) -> Bool {
  nickel = contract.nickel
  not is_ruled_out(nickel.reject_below, nickel.range)
    and (every bonus in nickel.bonuses { not is_ruled_out(bonus.above, nickel.range) })
    and every terms in contract.impurities { not is_ruled_out(terms.penalty.above, terms.range) }
}

// Whether this mistake names one of the contract's terms, and the range that rules it out.
internal spec fn has_term_out_of_range_by(mistake: Mistake, contract: Contract) -> Bool {
  :term_out_of_range(term, analyte, figure, range) = mistake else return false
  contract.gives_range(analyte, range) and is_ruled_out(figure, range) and match term {
    :limit => analyte == :nickel and contract.nickel.reject_below == figure
    :bonus => analyte == :nickel and any bonus in contract.nickel.bonuses { bonus.above == figure }
    :penalty => any terms in contract.impurities {
      analyte == :impurity(terms.name) and terms.penalty.above == figure
    }
  }
}

fn check_terms_in_ranges(contract: Contract) {
  claim succeeds == has_terms_in_ranges(contract)
  claim if fails Mistake(mistake) { has_term_out_of_range_by(mistake, contract) }

  nickel = contract.nickel
  if nickel.reject_below is some(limit) { check_term(:limit, :nickel, limit, nickel.range) }
  for bonus in nickel.bonuses { check_term(:bonus, :nickel, bonus.above, nickel.range) }
  for terms in contract.impurities {
    check_term(:penalty, :impurity(terms.name), terms.penalty.above, terms.range)
  }
}

fn check_term(term: Term, analyte: Analyte, figure: Percent, range: Range?) {
  allowed = range else return
  if figure != 0 and not (allowed.from <= figure <= allowed.to) {
    fail Mistake.term_out_of_range(term, analyte, figure, allowed)
  }
}
