// Credits what's been paid for a cargo, and works out what's still due.
import ./cargo { Party }
import ./units { Name, Usd, fits, to_usd }

// A refund is a payment by the seller.
pub data Payment { reference: Name, usd: PaymentAmount, by: Party = :buyer }

pub type PaymentAmount = Usd where it > 0

// The buyer's payments less the seller's.
pub spec fn paid_cents(payments: [Payment]) -> Int {
  payments.sum(payment => if payment.by == :buyer { payment.usd.units } else { 0 })
    - payments.sum(payment => if payment.by == :seller { payment.usd.units } else { 0 })
}

// Only the result has to fit, so the order of the payments can't decide whether it's refused.
internal fn net_paid(payments: [Payment]) -> Usd {
  claim succeeds == fits(paid_cents(payments))
  claim if succeeds { result.units == paid_cents(payments) }

  to_usd(cents_from(:buyer, payments) - cents_from(:seller, payments))
}

fn cents_from(payer: Party, payments: [Payment]) -> i128 {
  payments.sum(payment => if payment.by == payer { i128(payment.usd.units) } else { 0 })
}

// This is negative if the seller owes it.
internal fn balance_of(total: Usd, paid: Usd) -> Usd { to_usd(i128(total.units) - paid.units) }
