// A barge's lots, with their weights and the laboratories' certificates.
import json { Json }
import ./assay { Results }
import ./contract { Analyte, Contract }
import ./mistakes { Mistake }
import ./names { are_distinct_impurities, laboratory_key }
import ./payments { Payment }
import ./units { Kilograms, Name, Percent }

pub data Cargo { barge: Name, lots: List<Lot>, payments: List<Payment> = [] }

pub data Lot {
  name: Name,
  wet_kg: Kilograms,
  seller: Certificate,
  buyer: Certificate? = none,  // only a provisional invoice can do without it
  umpire: Certificate? = none,
}

// One laboratory's results for one lot. Moisture is a percentage of the wet mass, and the others
// are percentages of the dry mass. An umpire only has to report what's in dispute.
pub data Certificate {
  laboratory: Name,
  number: Name,
  nickel: Percent? = none,
  moisture: Percent? = none,
  impurities: ImpurityResults = Map(),
}

// With two figures for one impurity, there's no telling which the laboratory meant. The empty
// case is spelled out so that a certificate's default can be proved to pass.
pub type ImpurityResults = Map<Text, Percent>
  where it.is_empty() or are_distinct_impurities(it.keys()), "an impurity is listed twice"

pub Cargo is Json

pub type Party = seller | buyer

// Whose certificate it is.
pub type Role = seller | buyer | umpire

internal spec fn weighed_kg(cargo: Cargo) -> Int { cargo.lots.sum(lot => lot.wet_kg) }

internal fn Certificate.reported(self, analyte: Analyte) -> Percent? {
  // The settlement claims read certificates through this function, so a slip here would fool them.
  claim if analyte == :nickel { result == @nickel }
  claim if analyte == :moisture { result == @moisture }
  claim if analyte is :impurity(name) { result == @impurities.get(name) }

  match analyte {
    :nickel => @nickel
    :moisture => @moisture
    :impurity(name) => @impurities.get(name)
  }
}

// This is opaque because the proofs only compare keys, and get lost in how they're made.
internal spec fn Certificate.issuer(self) -> Text {
  opaque
  laboratory_key(@laboratory)
}

internal spec fn Lot.has_both_results(self, analyte: Analyte) -> Bool {
  @seller.reported(analyte) is not none and @buyer?.reported(analyte) is not none
}

// Both parties report everything that the contract calls for.
internal spec fn Lot.is_complete(self, contract: Contract) -> Bool {
  @has_both_results(:nickel)
    and @has_both_results(:moisture)
    and every terms in contract.impurities { @has_both_results(:impurity(terms.name)) }
}

// The seller reports everything that the contract calls for.
internal spec fn Lot.has_sellers_results(self, contract: Contract) -> Bool {
  @seller.nickel is not none
    and @seller.moisture is not none
    and every terms in contract.impurities { @seller.impurities.has(terms.name) }
}

// Whether this mistake names a result that the contract calls for and this lot lacks.
internal spec fn Lot.is_incomplete_by(self, mistake: Mistake, contract: Contract) -> Bool {
  mistake is :missing_result(name, party, analyte)
    and name == @name
    and contract.calls_for(analyte)
    and @certificate_of(party)?.reported(analyte) is none
}

// Collects one analyte's results from the lot's certificates.
internal fn Lot.results(self, analyte: Analyte) -> Results {
  seller = @seller.reported(analyte) else fail Mistake.missing_result(@name, :seller, analyte)
  buyer = @buyer?.reported(analyte) else fail Mistake.missing_result(@name, :buyer, analyte)
  Results { seller, buyer, umpire: @umpire?.reported(analyte) }
}

internal spec fn Lot.certificate_of(self, party: Party) -> Certificate? {
  match party {
    :seller => @seller
    :buyer => @buyer
  }
}

internal fn Lot.certificate_in(self, role: Role) -> read Certificate? {
  // Both the checks and their claims find certificates through this function.
  claim if role == :seller { result == @seller }
  claim if role == :buyer { result == @buyer }
  claim if role == :umpire { result == @umpire }

  match role {
    :seller => @seller
    :buyer => @buyer
    :umpire => @umpire
  }
}
