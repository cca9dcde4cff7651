// A barge's lots, with their weights and the laboratories' certificates.
part certificates, ranges, umpires

import json { Json }
import ./assay { Results }
import ./contract { Analyte, Contract, Range, is_outside }
import ./mistakes { Mistake, Place }
import ./names { are_distinct_impurities, label_key, laboratory_key }
import ./payments { Payment }
import ./terms { check_terms }
import ./units { Kilograms, Name, Percent }

pub data Cargo { barge: Name, lots: List<Lot>, payments: List<Payment> = [] }

pub data Lot {
  name: Name,
  wet_kg: Kilograms,
  seller: Certificate,
  buyer: Certificate? = none,  // only a provisional invoice can do without it
  umpire: Certificate? = none,
}

// One laboratory's results for one lot. Moisture is a percentage of the wet mass, and the others
// are percentages of the dry mass. An umpire only has to report what's in dispute.
pub data Certificate {
  laboratory: Name,
  number: Name,
  nickel: Percent? = none,
  moisture: Percent? = none,
  impurities: ImpurityResults = Map(),
}

// With two figures for one impurity, there's no telling which the laboratory meant. The empty
// case is spelled out so that a certificate's default can be proved to pass.
pub type ImpurityResults = Map<Text, Percent>
  where it.is_empty() or are_distinct_impurities(it.keys()), "an impurity is listed twice"

pub Cargo is Json

pub type Party = seller | buyer

// Whose certificate it is.
pub type Role = seller | buyer | umpire

internal fn Certificate.reported(self, analyte: Analyte) -> Percent? {
  // The settlement claims read certificates through this function, so a slip here would fool them.
  claim if analyte == :nickel { result == @nickel }
  claim if analyte == :moisture { result == @moisture }
  claim if analyte is :impurity(name) { result == @impurities.get(name) }

  match analyte {
    :nickel => @nickel
    :moisture => @moisture
    :impurity(name) => @impurities.get(name)
  }
}

internal spec fn Lot.has_both_results(self, analyte: Analyte) -> Bool {
  @seller.reported(analyte) is not none and @buyer?.reported(analyte) is not none
}

// Both parties report everything that the contract calls for.
internal spec fn Lot.is_complete(self, contract: Contract) -> Bool {
  @has_both_results(:nickel)
    and @has_both_results(:moisture)
    and every terms in contract.impurities { @has_both_results(:impurity(terms.name)) }
}

// Whether this mistake names a result that the contract calls for and this lot lacks.
internal spec fn Lot.is_incomplete_by(self, mistake: Mistake, contract: Contract) -> Bool {
  mistake is :missing_result(name, party, analyte)
    and name == @name
    and contract.calls_for(analyte)
    and @certificate_of(party)?.reported(analyte) is none
}

// Collects one analyte's results from the lot's certificates.
internal fn Lot.results(self, analyte: Analyte) -> Results {
  seller = @seller.reported(analyte) else fail Mistake.missing_result(@name, :seller, analyte)
  buyer = @buyer?.reported(analyte) else fail Mistake.missing_result(@name, :buyer, analyte)
  Results { seller, buyer, umpire: @umpire?.reported(analyte) }
}

internal spec fn Lot.certificate_of(self, party: Party) -> Certificate? {
  match party {
    :seller => @seller
    :buyer => @buyer
  }
}

internal fn Lot.certificate_in(self, role: Role) -> read Certificate? {
  // Both the checks and their claims find certificates through this function.
  claim if role == :seller { result == @seller }
  claim if role == :buyer { result == @buyer }
  claim if role == :umpire { result == @umpire }

  match role {
    :seller => @seller
    :buyer => @buyer
    :umpire => @umpire
  }
}

// There are lots, each lot, payment and certificate is listed once, and each umpire is a third
// laboratory.
internal spec fn Cargo.is_in_order(self) -> Bool {
  not @lots.is_empty()
    and @lots.all_distinct(lot => label_key(lot.name))
    and @payments.all_distinct(payment => label_key(payment.reference))
    and @uses_each_certificate_once()
    and @has_independent_umpires()
}

// Whether this mistake is there, and is one of those that `check` looks for.
internal spec fn Cargo.is_out_of_order_by(self, mistake: Mistake) -> Bool {
  match mistake {
    :no_lots => @lots.is_empty()
    :repeated_lot(name) => any at, lot in @lots {
      lot.name == name and any i in 0..at { label_key(@lots[i].name) == label_key(lot.name) }
    }
    :repeated_payment(_, _) => @repeats_payment_by(mistake)
    :repeated_certificate(_, _, _, _) => @repeats_certificate_by(mistake)
    :umpire_not_independent(_, _, _, _) => @lacks_independence_by(mistake)
    else => false
  }
}

// Whether this mistake names two of the cargo's payments, whose references read the same.
spec fn Cargo.repeats_payment_by(self, mistake: Mistake) -> Bool {
  :repeated_payment(first, again) = mistake else return false
  label_key(first) == label_key(again) and any at, payment in @payments {
    payment.reference == again and any i in 0..at { @payments[i].reference == first }
  }
}

// Looks for every mistake that bars both kinds of invoice, other than a missing result.
internal fn Cargo.check_under(self, contract: Contract) {
  @check()
  @check_agreed_umpires(contract)
  @check_ranges(contract)
  check_terms(contract)
}

fn Cargo.check(self) {
  claim succeeds == @is_in_order()
  claim if fails Mistake(mistake) { @is_out_of_order_by(mistake) }

  if @lots.is_empty() { fail Mistake.no_lots }
  @check_lot_names()
  @check_certificates()
  @check_independence()
  @check_references()
}

fn Cargo.check_lot_names(self) {
  claim succeeds == @lots.all_distinct(lot => label_key(lot.name))
  claim if fails Mistake(mistake) { @is_out_of_order_by(mistake) }

  var seen = Set<Text>()
  for at, lot in @lots {
    invariant every key: Text {
      seen.has(key) == any i in 0..at { label_key(@lots[i].name) == key }
    }

    if not seen.add(label_key(lot.name)) { fail Mistake.repeated_lot(lot.name) }
  }
}

fn Cargo.check_references(self) {
  claim succeeds == @payments.all_distinct(payment => label_key(payment.reference))
  claim if fails Mistake(mistake) { @repeats_payment_by(mistake) }

  var spellings = Map<Text, Text>()
  for at, payment in @payments {
    invariant every key, spelling in spellings {
      key == label_key(spelling) and any i in 0..at { @payments[i].reference == spelling }
    }

    key = label_key(payment.reference)
    if spellings.get(key) is some(first) { fail Mistake.repeated_payment(first, payment.reference) }
    spellings[key] = payment.reference
  }
}
