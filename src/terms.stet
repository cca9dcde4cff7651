// Looks for slips in the contract's own terms.
import ./contract { Analyte, Contract, Range, Rate, is_outside }
import ./mistakes { Mistake, Term }
import ./units { Percent }

internal spec fn has_sound_terms(contract: Contract) -> Bool {
  has_terms_in_ranges(contract) and has_distinct_bonuses(contract)
}

// Whether the contract's terms really have this mistake.
internal spec fn has_unsound_terms_by(mistake: Mistake, contract: Contract) -> Bool {
  has_term_out_of_range_by(mistake, contract) or repeats_bonus_by(mistake, contract)
}

internal fn check_terms(contract: Contract) {
  check_terms_in_ranges(contract)
  check_bonuses(contract)
}

// A limit or a threshold may be 0 under any range.
spec fn is_ruled_out(figure: Percent?, range: Range?) -> Bool {
  figure != 0 and is_outside(figure, range)
}

// The nickel limit and every threshold are 0, or inside any range for their result.
spec fn has_terms_in_ranges(contract: Contract) -> Bool {
  nickel = contract.nickel
  not is_ruled_out(nickel.reject_below, nickel.range)
    and (every bonus in nickel.bonuses { not is_ruled_out(bonus.above, nickel.range) })
    and every terms in contract.impurities { not is_ruled_out(terms.penalty.above, terms.range) }
}

// Whether this mistake names one of the contract's terms, and the range that rules it out.
spec fn has_term_out_of_range_by(mistake: Mistake, contract: Contract) -> Bool {
  :term_out_of_range(term, analyte, figure, range) = mistake else return false
  contract.gives_range(analyte, range) and is_ruled_out(figure, range) and match term {
    :limit => analyte == :nickel and contract.nickel.reject_below == figure
    :bonus => analyte == :nickel and any bonus in contract.nickel.bonuses { bonus.above == figure }
    :penalty => any terms in contract.impurities {
      analyte == :impurity(terms.name) and terms.penalty.above == figure
    }
  }
}

fn check_terms_in_ranges(contract: Contract) {
  claim succeeds == has_terms_in_ranges(contract)
  claim if fails Mistake(mistake) { has_term_out_of_range_by(mistake, contract) }

  nickel = contract.nickel
  if nickel.reject_below is some(limit) { check_in_range(:limit, :nickel, limit, nickel.range) }
  for bonus in nickel.bonuses { check_in_range(:bonus, :nickel, bonus.above, nickel.range) }
  for terms in contract.impurities {
    check_in_range(:penalty, :impurity(terms.name), terms.penalty.above, terms.range)
  }
}

fn check_in_range(term: Term, analyte: Analyte, figure: Percent, range: Range?) {
  allowed = range else return
  if figure != 0 and not (allowed.from <= figure <= allowed.to) {
    fail Mistake.term_out_of_range(term, analyte, figure, allowed)
  }
}

// Any two bonuses differ in their threshold, their step or their amount.
spec fn has_distinct_bonuses(contract: Contract) -> Bool {
  contract.nickel.bonuses.all_distinct(bonus => (bonus.above, bonus.step, bonus.usd_per_dry_tonne))
}

// Whether this mistake names a bonus that the contract lists twice.
spec fn repeats_bonus_by(mistake: Mistake, contract: Contract) -> Bool {
  bonuses = contract.nickel.bonuses
  mistake is :repeated_bonus(rate) and any at, bonus in bonuses {
    bonus == rate and any i in 0..at { bonuses[i] == rate }
  }
}

fn check_bonuses(contract: Contract) {
  claim succeeds == has_distinct_bonuses(contract)
  claim if fails Mistake(mistake) { repeats_bonus_by(mistake, contract) }

  bonuses = contract.nickel.bonuses
  var seen = Set<Rate>()
  for at, bonus in bonuses {
    invariant every rate: Rate {
      seen.has(rate) == any i in 0..at { bonuses[i] == rate }
    }

    if not seen.add(bonus) { fail Mistake.repeated_bonus(bonus) }
  }
}
