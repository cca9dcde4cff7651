// Settles one measurement, such as the nickel in one lot, between the seller and the buyer.
import ./units { FivePlaces, Grade, Percent, to_grade }

// What the laboratories reported for one measurement.
pub data Results { seller: Percent, buyer: Percent, umpire: Percent? = none }

// Where a settled figure came from.
pub type Basis = average | umpire

pub data Settled { results: Results, basis: Basis, value: Grade }

pub fn Results.gap(self) -> Percent { max(@seller, @buyer) - min(@seller, @buyer) }

pub spec fn parties_agree(results: Results, tolerance: Percent) -> Bool {
  results.seller - results.buyer <= tolerance and results.buyer - results.seller <= tolerance
}

// The settlement rule. A Grade's unit is a tenth of a Percent's.
pub spec fn follows_rule(settled: Settled, tolerance: Percent) -> Bool {
  results = settled.results
  if parties_agree(results, tolerance) {
    settled.basis == :average
      and 2 * settled.value.units == 10 * (results.seller.units + results.buyer.units)
  } else {
    settled.basis == :umpire
      and results.umpire is some(figure)
      and settled.value.units == 10 * figure.units
  }
}

// Returns none if the gap is wider than the tolerance and there's no umpire's result yet.
pub fn settle(results: Results, tolerance: Percent) -> Settled? {
  claim (result is none) == (not parties_agree(results, tolerance) and results.umpire is none)
  claim if result is some(settled) {
    settled.results == results and follows_rule(settled, tolerance)
  }

  // Nobody is held to a figure that's further than half the tolerance from their own, unless it's
  // the umpire's.
  claim if result is some(settled) {
    (results.umpire is some(figure) and settled.value.units == 10 * figure.units)
      or every own in [results.seller, results.buyer] {
        -5 * tolerance.units <= settled.value.units - 10 * own.units <= 5 * tolerance.units
      }
  }

  if results.gap() <= tolerance {
    average = FivePlaces.units((results.seller.units + results.buyer.units) * 5)
    return Settled { results, basis: :average, value: average }
  }

  Settled { results, basis: :umpire, value: to_grade(try results.umpire) }
}

// Neither party gains from being the seller or the buyer.
pub proof fn favors_neither_party(results: Results, tolerance: Percent) {
  spec swapped = Results { ..results, seller: results.buyer, buyer: results.seller }
  claim settle(swapped, tolerance)?.value == settle(results, tolerance)?.value
}
