import ./cargo { Lot }
import ./invoice { Invoice }
import ./provisional { ProvisionalInvoice }
import ./samples { agreed_lot, buyer_of, cargo_of, limited_to, sample_contract }

test "a lot is left out just when its unrounded nickel is below the limit" {
  var just_below = agreed_lot("B", 1000, nickel: 1.5)
  buyer_of(edit just_below).nickel = 1.4999
  cargo = cargo_of([agreed_lot("A", 1000, nickel: 1.5), just_below, agreed_lot("C", 9000)])
  final = Invoice.issue(limited_to(1.5), cargo)
  expect final.lots[1].nickel.value == 1.49995
  expect final.lots.map(lot => lot.is_left_out) == [false, true, false]

  provisional = ProvisionalInvoice.issue(limited_to(1.5), cargo)
  expect provisional.lots.map(lot => lot.is_left_out) == [false, true, false]
}

test "a lot with no nickel is accepted if there's no limit, or a limit of 0" {
  contract = each(sample_contract(), limited_to(0))
  cargo = cargo_of([agreed_lot("A", 1000, nickel: 0)])
  expect not Invoice.issue(contract, cargo).lots[0].is_left_out
}

test "a stand-in can leave a lot out" {
  awaited = Lot { ..agreed_lot("A", 1000, nickel: 1.4), buyer: none }
  var disputed = agreed_lot("B", 1000)
  buyer_of(edit disputed).nickel = 1.4
  cargo = cargo_of([awaited, disputed, Lot { ..agreed_lot("C", 1000), buyer: none }])
  invoice = ProvisionalInvoice.issue(limited_to(1.5), cargo)
  expect invoice.lots.map(lot => lot.is_left_out) == [true, true, false]
}
