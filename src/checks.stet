// Says when a contract and a cargo are sound, and looks for the mistakes in them.
part certificates, ranges, repeats, umpires

import ./cargo { Cargo, Lot, Party, Role }
import ./contract { Analyte, Contract, Range, is_outside }
import ./mistakes { Mistake, Place }
import ./names { label_key, laboratory_key }
import ./terms { check_terms, has_sound_terms, has_unsound_terms_by }

// What a final invoice needs of the papers, though some results may be waiting for an umpire.
pub spec fn are_sound(contract: Contract, cargo: Cargo) -> Bool {
  are_sound_if_complete(contract, cargo) and every lot in cargo.lots { lot.is_complete(contract) }
}

// What a provisional invoice needs of them. The buyer's results may be missing too.
pub spec fn are_sound_so_far(contract: Contract, cargo: Cargo) -> Bool {
  are_sound_if_complete(contract, cargo)
    and every lot in cargo.lots { lot.has_sellers_results(contract) }
}

// Nothing is wrong with the papers, except that results may be missing. A new condition for both
// kinds of invoice goes here.
spec fn are_sound_if_complete(contract: Contract, cargo: Cargo) -> Bool {
  is_in_order(cargo)
    and has_agreed_umpires(cargo, contract)
    and (every lot in cargo.lots { is_in_ranges(lot, contract) })
    and has_sound_terms(contract)
}

// Whether the papers really have this mistake, in the lot and the certificate that it names.
pub spec fn is_mistake_in(mistake: Mistake, contract: Contract, cargo: Cargo) -> Bool {
  is_out_of_order_by(cargo, mistake)
    or has_unsound_terms_by(mistake, contract)
    or lacks_agreement_by(cargo, mistake, contract)
    or (any lot in cargo.lots { is_out_of_range_by(lot, mistake, contract) })
    or any lot in cargo.lots { lot.is_incomplete_by(mistake, contract) }
}

// Looks for every mistake that bars both kinds of invoice, other than a missing result. Of several
// mistakes, the order here decides which is named.
internal fn check_papers(contract: Contract, cargo: Cargo) {
  claim succeeds == are_sound_if_complete(contract, cargo)

  check_cargo_alone(cargo)
  check_agreed_umpires(cargo, contract)
  check_ranges(cargo, contract)
  check_terms(contract)
}

// There are lots, each lot, payment and certificate is listed once, and each umpire is a third
// laboratory.
spec fn is_in_order(cargo: Cargo) -> Bool {
  not cargo.lots.is_empty()
    and cargo.lots.all_distinct(lot => label_key(lot.name))
    and cargo.payments.all_distinct(payment => label_key(payment.reference))
    and uses_each_certificate_once(cargo)
    and has_independent_umpires(cargo)
}

// Whether this mistake is there, and is one of those that `check_cargo_alone` looks for.
spec fn is_out_of_order_by(cargo: Cargo, mistake: Mistake) -> Bool {
  match mistake {
    :no_lots => cargo.lots.is_empty()
    :repeated_lot(name) => any at, lot in cargo.lots {
      lot.name == name and any i in 0..at { label_key(cargo.lots[i].name) == label_key(lot.name) }
    }
    :repeated_payment(_, _) => repeats_payment_by(cargo, mistake)
    :repeated_certificate(_, _, _, _) => repeats_certificate_by(cargo, mistake)
    :umpire_not_independent(_, _, _, _) => lacks_independence_by(cargo, mistake)
    else => false
  }
}

// Looks for the mistakes that show without the contract.
fn check_cargo_alone(cargo: Cargo) {
  claim succeeds == is_in_order(cargo)
  claim if fails Mistake(mistake) { is_out_of_order_by(cargo, mistake) }

  if cargo.lots.is_empty() { fail Mistake.no_lots }
  check_lot_names(cargo)
  check_certificates(cargo)
  check_independence(cargo)
  check_references(cargo)
}
