// Finds a figure for every result of a provisional invoice, whether or not it's settled.
import ./assay { Results, Settled }
import ./blend { Ore }
import ./cargo { Cargo, Lot, Party }
import ./checks { are_sound_so_far, check_papers, is_mistake_in }
import ./contract { Analyte, Contract }
import ./mass { Mass }
import ./mistakes { Mistake }
import ./rejection { is_below_limit, is_grade_below_limit }
import ./settlement { awaits_umpire, is_settled_from }
import ./units { Grade, Percent, is_rounded, to_grade }

// A stand-in isn't a `Settled`, so a final invoice has no place for one.
pub type Figure =
  | settled(Settled)
  | buyer_awaited(seller: Percent, umpire: Percent?)
  | in_dispute(results: Results, used: Party)

// A lot's papers, and the figures taken from them. The impurities are in the contract's order.
pub data ProvisionalLot {
  lot: Lot,
  mass: Mass,
  nickel: Figure,
  moisture: Figure,
  impurities: List<Figure>,
  is_left_out: Bool,  // its nickel is below the limit, though only for now if that's a stand-in
}

pub fn Figure.value(self) -> Grade {
  match self {
    :settled(settled) => settled.value
    :buyer_awaited(seller, _) => to_grade(seller)
    :in_dispute(results, :seller) => to_grade(results.seller)
    :in_dispute(results, :buyer) => to_grade(results.buyer)
  }
}

pub fn Figure.is_stand_in(self) -> Bool { self is not :settled(_) }

internal fn ProvisionalLot.ore(self) -> Ore {
  // The claims about the cargo's grades read each lot through this function.
  claim result.mass == @mass and result.nickel == @nickel.value()
  claim result.is_left_out == @is_left_out
  claim result.impurities.size == @impurities.size
  claim every i, figure in @impurities { result.impurities[i] == figure.value() }

  Ore {
    mass: @mass,
    nickel: @nickel.value(),
    impurities: @impurities.map(figure => figure.value()),
    is_left_out: @is_left_out,
  }
}

// Whether `figure` follows the rule, from the results that are on this lot's certificates. A
// Grade's unit is a tenth of a Percent's.
spec fn is_figure_from(figure: Figure, lot: Lot, analyte: Analyte, tolerance: Percent) -> Bool {
  match figure {
    :settled(settled) =>
      is_settled_from(settled, lot, analyte, tolerance) and figure.value() == settled.value
    :buyer_awaited(seller, umpire) => lot.seller.reported(analyte) == seller
      and lot.buyer?.reported(analyte) is none
      and lot.umpire?.reported(analyte) == umpire
      and figure.value().units == 10 * seller.units
    :in_dispute(results, used) => {
      lower = min(results.seller, results.buyer)
      higher = max(results.seller, results.buyer)
      worse = if analyte == :nickel { lower } else { higher }
      awaits_umpire(lot, analyte, tolerance)
        and lot.seller.reported(analyte) == results.seller
        and lot.buyer?.reported(analyte) == results.buyer
        and results.umpire is none
        and lot.certificate_of(used)?.reported(analyte) == worse
        and figure.value().units == 10 * worse.units
    }
  }
}

pub spec fn is_provisional_lot_of(
  provisional: ProvisionalLot,
  lot: Lot,
  contract: Contract,
) -> Bool {
  identical(provisional.lot, lot)
    and is_figure_from(provisional.nickel, lot, :nickel, contract.nickel.tolerance)
    and is_figure_from(provisional.moisture, lot, :moisture, contract.moisture.tolerance)
    and provisional.is_left_out == is_below_limit(provisional.nickel.value().units, contract)
    and provisional.mass.wet_kg == lot.wet_kg
    and is_rounded(
      provisional.mass.dry_kg,
      lot.wet_kg * (10_000_000 - provisional.moisture.value().units),
      10_000_000,
    )
    and provisional.impurities.size == contract.impurities.size
    and every i, terms in contract.impurities {
      is_figure_from(provisional.impurities[i], lot, :impurity(terms.name), terms.tolerance)
    }
}

pub spec fn are_provisional_lots_of(
  provisional: [ProvisionalLot],
  lots: [Lot],
  contract: Contract,
) -> Bool {
  provisional.size == lots.size
    and every i, lot in lots { is_provisional_lot_of(provisional[i], lot, contract) }
}

pub fn provisional_lots(contract: Contract, cargo: Cargo) -> List<ProvisionalLot> {
  claim succeeds == are_sound_so_far(contract, cargo)
  claim if succeeds { are_provisional_lots_of(result, cargo.lots, contract) }
  claim if fails Mistake(mistake) {
    is_mistake_in(mistake, contract, cargo) and mistake is not :missing_result(_, :buyer, _)
  }

  check_papers(contract, cargo)
  var lots = List<ProvisionalLot>()
  for lot in cargo.lots { lots.push(provisional_lot(contract, lot)) }

  lots
}

fn provisional_lot(contract: Contract, lot: Lot) -> ProvisionalLot {
  claim succeeds == lot.has_sellers_results(contract)
  claim if succeeds { is_provisional_lot_of(result, lot, contract) }
  claim if fails Mistake(mistake) {
    lot.is_incomplete_by(mistake, contract) and mistake is :missing_result(_, :seller, _)
  }

  nickel = figure_for(lot, :nickel, contract.nickel.tolerance)
  moisture = figure_for(lot, :moisture, contract.moisture.tolerance)
  var impurities = List<Figure>()
  for terms in contract.impurities {
    impurities.push(figure_for(lot, :impurity(terms.name), terms.tolerance))
  }

  mass = Mass.split(lot.wet_kg, moisture.value())
  is_left_out = is_grade_below_limit(nickel.value(), contract)
  ProvisionalLot { lot, mass, nickel, moisture, impurities, is_left_out }
}

fn figure_for(lot: Lot, analyte: Analyte, tolerance: Percent) -> Figure {
  claim succeeds == (lot.seller.reported(analyte) is not none)
  claim if succeeds { is_figure_from(result, lot, analyte, tolerance) }
  claim if fails Mistake(mistake) { mistake == :missing_result(lot.name, :seller, analyte) }

  seller = lot.seller.reported(analyte) else fail Mistake.missing_result(lot.name, :seller, analyte)
  umpire = lot.umpire?.reported(analyte)
  buyer = lot.buyer?.reported(analyte) else return :buyer_awaited(seller, umpire)
  results = Results { seller, buyer, umpire }
  if assay.settle(results, tolerance) is some(settled) { return :settled(settled) }
  :in_dispute(results, party_with_poorer_result(results, analyte))
}

// Until the umpire reports, the result that makes the ore look poorer is used.
fn party_with_poorer_result(results: Results, analyte: Analyte) -> Party {
  is_sellers = match analyte {
    :nickel => results.seller < results.buyer
    :moisture | :impurity(_) => results.seller > results.buyer
  }

  if is_sellers { :seller } else { :buyer }
}
