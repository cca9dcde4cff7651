import ./cargo { Lot }
import ./contract { Range }
import ./invoice { Invoice }
import ./provisional { ProvisionalInvoice }
import ./samples { agreed_lot, buyer_of, cargo_of, limited_to, payment, sample_contract }
import ./settlement { AwaitingUmpire }

test "a lot is left out just when its unrounded nickel is below the limit" {
  var just_below = agreed_lot("B", 1000, nickel: 1.5)
  buyer_of(edit just_below).nickel = 1.4999
  cargo = cargo_of([agreed_lot("A", 1000, nickel: 1.5), just_below, agreed_lot("C", 9000)])
  final = Invoice.issue(limited_to(1.5), cargo)
  expect final.lots[1].nickel.value == 1.49995
  expect final.lots.map(lot => lot.is_left_out) == [false, true, false]

  provisional = ProvisionalInvoice.issue(limited_to(1.5), cargo)
  expect provisional.lots.map(lot => lot.is_left_out) == [false, true, false]
}

test "a lot with no nickel is accepted if there's no limit, or a limit of 0" {
  contract = each(sample_contract(), limited_to(0))
  cargo = cargo_of([agreed_lot("A", 1000, nickel: 0)])
  expect not Invoice.issue(contract, cargo).lots[0].is_left_out
}

test "a stand-in can leave a lot out" {
  awaited = Lot { ..agreed_lot("A", 1000, nickel: 1.4), buyer: none }
  var disputed = agreed_lot("B", 1000)
  buyer_of(edit disputed).nickel = 1.4
  cargo = cargo_of([awaited, disputed, Lot { ..agreed_lot("C", 1000), buyer: none }])
  invoice = ProvisionalInvoice.issue(limited_to(1.5), cargo)
  expect invoice.lots.map(lot => lot.is_left_out) == [true, true, false]
}

test "a barge is priced as if a rejected lot had never been loaded" {
  wet_kg = each(0, 5_000_000, Int.max_value())
  poor = agreed_lot("A", wet_kg, nickel: 1.2, moisture: 50, iron: 60)
  rich = agreed_lot("B", 1_000_000, nickel: 1.9)
  alone = Invoice.issue(sample_contract(), cargo_of([rich]))

  var cargo = cargo_of([poor, rich])
  cargo.payments = [payment("TT-1", 50_000)]
  final = Invoice.issue(limited_to(1.5), cargo)
  expect (final.blend, final.pricing) == (alone.blend, alone.pricing)

  // 700 t at 1.9% hold 13.3 t of nickel, at $3,040 a tonne.
  expect final.balance == 40_432 + 2100 - 50_000

  provisional = ProvisionalInvoice.issue(limited_to(1.5), cargo)
  expect (provisional.blend, provisional.pricing) == (alone.blend, alone.pricing)
}

test "a cargo is refused for the limit if leaving lots out leaves no dry ore" {
  var cargo = cargo_of([agreed_lot("A", each(0, 1000), nickel: 1.2)])
  if each(false, true) { cargo.lots.push(agreed_lot("B", 1000, moisture: 100)) }
  expect Invoice.issue(limited_to(1.5), cargo) fails Mistake.below_limit(1.5)
  expect ProvisionalInvoice.issue(limited_to(1.5), cargo) fails Mistake.below_limit(1.5)
}

test "the limit isn't blamed if no lot is below it" {
  cargo = cargo_of([agreed_lot("A", 1000, moisture: 100)])
  expect Invoice.issue(limited_to(1.5), cargo) fails Mistake.no_dry_ore
  expect ProvisionalInvoice.issue(limited_to(1.5), cargo) fails Mistake.no_dry_ore
}

test "a dispute blocks the final invoice even if its lot is below the limit" {
  var cargo = cargo_of([agreed_lot("A", 1000, nickel: 1.2)])
  if each(false, true) { cargo.lots.push(agreed_lot("B", 1000)) }
  if each(false, true) {
    buyer_of(edit cargo.lots[0]).moisture = 40
  } else {
    buyer_of(edit cargo.lots[0]).nickel = 1
  }

  expect Invoice.issue(limited_to(1.5), cargo) fails AwaitingUmpire { .. }
}

test "a rejected lot's papers still have to be sound" {
  var cargo = cargo_of([agreed_lot("A", 1000, nickel: 0.18), agreed_lot("B", 1000)])
  var ranged = limited_to(1.5)
  ranged.nickel.range = Range { from: 0.5, to: 3 }
  expect Invoice.issue(ranged, cargo) fails Mistake.out_of_range(_, :nickel, _, _)

  buyer_of(edit cargo.lots[0]).moisture = none
  expect Invoice.issue(limited_to(1.5), cargo) fails Mistake.missing_result("A", :buyer, :moisture)
}
