// Credits what's been paid for a cargo, and works out what's still due.
import ./cargo { Party }
import ./contract { Share }
import ./units { Amount, Name, Usd, fits, nearest, to_grade, to_usd, whole_grade }

// A refund is a payment by the seller.
pub data Payment { reference: Name, usd: PaymentAmount, by: Party = :buyer }

pub type PaymentAmount = Usd where it > 0

// The buyer's payments less the seller's.
pub spec fn paid_cents(payments: [Payment]) -> Int {
  payments.sum(payment => if payment.by == :buyer { payment.usd.units } else { 0 })
    - payments.sum(payment => if payment.by == :seller { payment.usd.units } else { 0 })
}

// Only the result has to fit, so the order of the payments can't decide whether it's refused.
internal fn net_paid(payments: [Payment]) -> Usd {
  claim succeeds == fits(paid_cents(payments))
  claim if succeeds { result.units == paid_cents(payments) }

  to_usd(cents_from(:buyer, payments) - cents_from(:seller, payments))
}

fn cents_from(payer: Party, payments: [Payment]) -> i128 {
  payments.sum(payment => if payment.by == payer { i128(payment.usd.units) } else { 0 })
}

// This is negative if the seller owes it.
internal fn balance_of(total: Usd, paid: Usd) -> Usd { to_usd(i128(total.units) - paid.units) }

pub spec fn advance_cents(total_cents: Int, share: Share) -> Int {
  nearest(max(total_cents, 0) * share.units, 1_000_000)
}

internal fn advance_on(total: Usd, share: Share) -> Amount {
  claim result.units == advance_cents(total.units, share)
  claim result <= max(total, 0)

  if total < 0 { return 0 }
  Usd.units(total.units.mul_div(to_grade(share).units, whole_grade, :half_up) else never)
}

// Any refund waits for the final invoice.
internal fn due_of(advance: Amount, paid: Usd) -> Amount { max(balance_of(advance, paid), 0) }
