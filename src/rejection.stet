// Leaves out the lots that are too poor in nickel.
import ./contract { Contract }
import ./units { Grade, to_grade }

// The figure is in a Grade's units, which are a tenth of a Percent's.
pub spec fn is_below_limit(nickel: Int, contract: Contract) -> Bool {
  contract.nickel.reject_below is some(limit) and nickel < 10 * limit.units
}

internal fn is_too_poor(nickel: Grade, contract: Contract) -> Bool {
  claim result == is_below_limit(nickel.units, contract)

  limit = contract.nickel.reject_below else return false
  nickel < to_grade(limit)
}
