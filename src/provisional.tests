import ./cargo { Lot }
import ./samples { agreed_lot, buyer_of, cargo_of, payment, refund, sample_contract }

fn with_share(share: Share) -> Contract {
  Contract { ..sample_contract(), provisional_share: share }
}

test "a provisional invoice needs a share in the contract" {
  cargo = cargo_of([agreed_lot("A", 1000)])
  expect ProvisionalInvoice.issue(sample_contract(), cargo) fails NoProvisionalShare {}
}

test "stand-ins are counted, and priced as settled figures would be" {
  var disputed = agreed_lot("B", 1_000_000, nickel: 2, moisture: 40)
  buyer_of(edit disputed).nickel = 1.9
  loaded = Lot { ..agreed_lot("A", 2_000_000, nickel: 1.8, moisture: 30, iron: 20), buyer: none }
  cargo = Cargo { ..cargo_of([loaded, disputed]), payments: [payment("1", 900), refund("2", 400)] }
  invoice = ProvisionalInvoice.issue(with_share(25), cargo)
  expect invoice.unsettled_count() == 4

  // 1,400 t at 1.8% and 600 t at 1.9% hold 36.6 t of nickel, at $3,040 a tonne.
  expect invoice.pricing.total == 111_264 + 1800 - 1400
  expect (invoice.advance, invoice.paid, invoice.due_now) == (27_916, 500, 27_416)
}

test "a cargo is refused if its stand-ins leave no dry ore" {
  var lot = agreed_lot("A", 1000)
  buyer_of(edit lot).moisture = 100
  expect ProvisionalInvoice.issue(with_share(90), cargo_of([lot])) fails Mistake.no_dry_ore
}
