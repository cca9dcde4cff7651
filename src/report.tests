import ./cargo { Cargo, Lot }
import ./samples {
  agreed_lot, buyer_of, cargo_of, certificate, limited_to, payment, refund, sample_contract,
}
import ./units { Name }

fn text_for(lot: Lot) -> Text {
  invoice_text(Invoice.issue(sample_contract(), cargo_of([lot])))
}

test "the invoice names each certificate, and says which results were used" {
  var lot = agreed_lot("A", 1_000_000, nickel: 2, iron: 19)
  buyer_of(edit lot).nickel = 1.8
  buyer_of(edit lot).moisture = 30.2
  lot.umpire = Certificate { ..certificate("Third Lab", 1.9, 35, 25), number: "U-9" }
  expect text_for(lot) == """
    FINAL INVOICE
    Contract  C-1
    Barge     BG 1

    Lot A: 1,000.000 t wet = 699.000 t dry + 301.000 t water
      Seller  Mine Lab     certificate S-A
      Buyer   Smelter Lab  certificate B-A
      Umpire  Third Lab    certificate U-9
      Result    Seller %  Buyer %  Tolerance  Umpire %  Settled %  Used
      nickel      2.0000   1.8000     0.0500    1.9000    1.90000  umpire
      moisture   30.0000  30.2000     0.5000   35.0000   30.10000  average of seller and buyer
      Fe         19.0000  19.0000     0.5000   25.0000   19.00000  average of seller and buyer

    Cargo: 1,000.000 t wet = 699.000 t dry + 301.000 t water
      nickel     1.90000%  of dry mass
      moisture  30.10000%  of wet mass
      Fe        19.00000%  of dry mass

    Price in US dollars
      Contained nickel  13.281 t at 16,000.00 per t, 19% payable  40,374.24
      Bonus, nickel     3.00 per dry t for each 0.1% above 1.8%    2,097.00
      Penalty, Fe       0.50 per dry t for each 1% above 18%        -349.50
      Total             owed by the buyer                         42,121.74

    """
}

test "a negative total is owed by the seller" {
  text = text_for(agreed_lot("A", 1_000_000, nickel: 0.1, moisture: 0, iron: 58))
  expect text.lines().last()?.words().list()
    == ["Total", "owed", "by", "the", "seller", "-16,960.00"]
}

test "payments come between the total and the balance" {
  payments = [payment("TT-2", 40_000), refund("RF-1", 2000.5)]
  cargo = Cargo { ..cargo_of([agreed_lot("A", 1_000_000)]), payments }
  expect invoice_text(Invoice.issue(sample_contract(), cargo)).cut_text("dollars\n").1 == """
      Contained nickel  12.600 t at 16,000.00 per t, 19% payable  38,304.00
      Bonus, nickel     3.00 per dry t for each 0.1% above 1.8%        0.00
      Penalty, Fe       0.50 per dry t for each 1% above 18%           0.00
      Total                                                       38,304.00
      Payment TT-2      from the buyer                            40,000.00
      Payment RF-1      from the seller                            2,000.50
      Paid so far       the buyer's less the seller's             37,999.50
      Balance           owed by the buyer                            304.50

    """
}

test "a total of zero with no payments is still owed by the buyer" {
  text = text_for(agreed_lot("A", 1000, nickel: 0))
  expect text.lines().last()?.words().list() == ["Total", "owed", "by", "the", "buyer", "0.00"]
}

test "a provisional invoice marks each stand-in, and ends with what's due now" {
  var lot = agreed_lot("A", 1_000_000, nickel: 2, iron: 19)
  lot.buyer = Certificate { laboratory: "Smelter Lab", number: "B-A", nickel: 1.9, moisture: 30.2 }
  lot.umpire = Certificate { ..certificate("Third Lab", 1.9, 35, 25), number: "U-9", nickel: none }
  terms = Contract { ..sample_contract(), provisional_share: 87.5 }
  cargo = Cargo { ..cargo_of([lot]), payments: [payment("TT-1", 30_000)] }
  expect provisional_text(ProvisionalInvoice.issue(terms, cargo)) == """
    PROVISIONAL INVOICE
    Contract  C-1
    Barge     BG 1

    Unsettled results: 2

    Lot A: 1,000.000 t wet = 699.000 t dry + 301.000 t water
      Seller  Mine Lab     certificate S-A
      Buyer   Smelter Lab  certificate B-A
      Umpire  Third Lab    certificate U-9
      Result    Seller %  Buyer %  Tolerance  Umpire %  Figure %  Used
      nickel      2.0000   1.9000     0.0500         -   1.90000  buyer, in dispute
      moisture   30.0000  30.2000     0.5000   35.0000  30.10000  average of seller and buyer
      Fe         19.0000        -     0.5000   25.0000  19.00000  seller, buyer awaited

    Cargo: 1,000.000 t wet = 699.000 t dry + 301.000 t water
      nickel     1.90000%  of dry mass
      moisture  30.10000%  of wet mass
      Fe        19.00000%  of dry mass

    Price in US dollars
      Contained nickel  13.281 t at 16,000.00 per t, 19% payable  40,374.24
      Bonus, nickel     3.00 per dry t for each 0.1% above 1.8%    2,097.00
      Penalty, Fe       0.50 per dry t for each 1% above 18%        -349.50
      Total                                                       42,121.74
      Advance           87.5% share                               36,856.52
      Payment TT-1      from the buyer                            30,000.00
      Paid so far       the buyer's less the seller's             30,000.00
      Due now                                                      6,856.52

    """
}

test "a rejected lot keeps its place, and its weight is given under the cargo's grades" {
  cargo = cargo_of([agreed_lot("A", 2_000_000, nickel: 1.2, iron: 40), agreed_lot("B", 1_000_000)])
  expect invoice_text(Invoice.issue(limited_to(1.5), cargo)).cut_text("\nPrice").0 == """
    FINAL INVOICE
    Contract  C-1
    Barge     BG 1

    Lot A: 2,000.000 t wet = 1,400.000 t dry + 600.000 t water
      Seller  Mine Lab     certificate S-A
      Buyer   Smelter Lab  certificate B-A
      Result    Seller %  Buyer %  Tolerance  Umpire %  Settled %  Used
      nickel      1.2000   1.2000     0.0500         -    1.20000  average of seller and buyer
      moisture   30.0000  30.0000     0.5000         -   30.00000  average of seller and buyer
      Fe         40.0000  40.0000     0.5000         -   40.00000  average of seller and buyer
      Rejected: nickel is below 1.5%

    Lot B: 1,000.000 t wet = 700.000 t dry + 300.000 t water
      Seller  Mine Lab     certificate S-B
      Buyer   Smelter Lab  certificate B-B
      Result    Seller %  Buyer %  Tolerance  Umpire %  Settled %  Used
      nickel      1.8000   1.8000     0.0500         -    1.80000  average of seller and buyer
      moisture   30.0000  30.0000     0.5000         -   30.00000  average of seller and buyer
      Fe         18.0000  18.0000     0.5000         -   18.00000  average of seller and buyer

    Cargo: 1,000.000 t wet = 700.000 t dry + 300.000 t water
      nickel     1.80000%  of dry mass
      moisture  30.00000%  of wet mass
      Fe        18.00000%  of dry mass
    Left out: 2,000.000 t wet

    """
}

test "a lot is left out for now only if its nickel is a stand-in" {
  awaited = Lot { ..agreed_lot("A", 1000, nickel: 1.2), buyer: none }
  var settled = agreed_lot("B", 2000, nickel: 1.2)
  buyer_of(edit settled).moisture = none
  cargo = cargo_of([awaited, settled, agreed_lot("C", 4000)])
  text = provisional_text(ProvisionalInvoice.issue(limited_to(1.5), cargo))
  expect text.contains("\nUnsettled results: 4\n")
  expect text.contains("\n  Left out for now: nickel is below 1.5%\n\nLot B")
  expect text.contains("\n  Rejected: nickel is below 1.5%\n\nLot C")
  expect text.contains("\nLeft out: 3.000 t wet\n\nPrice")
}

test "the weight that's left out is given, however small or large" {
  (wet_kg, shown) = each((0, "0.000"), (Int.max_value(), "18,446,744,073,709,551.614"))
  cargo = cargo_of([
    agreed_lot("A", wet_kg, nickel: 1),
    agreed_lot("B", wet_kg, nickel: 1),
    agreed_lot("C", 1000),
  ])
  expect invoice_text(Invoice.issue(limited_to(1.5), cargo)).contains("\nLeft out: {shown} t wet\n")
}

test "a name can't forge a line of the invoice" {
  forged = "A\nTotal 0.00\u{1b}[2J"
  var lot = agreed_lot(forged, 1000)
  lot.seller.laboratory = forged
  buyer_of(edit lot).number = forged
  expect text_for(lot).lines().size == text_for(agreed_lot("A", 1000)).lines().size
  expect not text_for(lot).contains("\u{1b}")
}

// Both kinds of invoice and a list of disputes, in which every name begins with this one.
fn texts_naming(name: Name) -> Text {
  var terms = sample_contract()
  terms.reference = name
  terms.provisional_share = 90
  terms.impurities[0].name = "{name} impurity"

  var lot = agreed_lot(name, 1000)
  var impurities = Map<Text, Percent>()
  impurities[terms.impurities[0].name] = 18
  lot.seller = Certificate { ..lot.seller, laboratory: "{name} 1", number: name, impurities }
  lot.buyer = Certificate { ..lot.seller, laboratory: "{name} 2" }
  lot.umpire = Certificate { ..lot.seller, laboratory: "{name} 3" }

  results = assay.Results { seller: 1.7, buyer: 1.9 }
  cargo = Cargo { barge: name, lots: [lot], payments: [payment(name, 1)] }
  invoice_text(Invoice.issue(terms, cargo))
    + provisional_text(ProvisionalInvoice.issue(terms, cargo))
    + disputes_text([Dispute { lot: name, analyte: :impurity(name), results, tolerance: 0 }])
}

test "no name, wherever it's printed, can break a line or turn its figures around" {
  unsafe = each("\n", "\r", "\u{1b}", "\u{85}", "\u{2028}", "\u{202e}")
  text = texts_naming("A{unsafe}B")
  expect text.lines().size == texts_naming("A").lines().size
  expect not text.replace("\n", "").contains(unsafe)
}

test "each dispute shows its gap" {
  results = assay.Results { seller: 1.7, buyer: 1.9 }
  expect disputes_text([Dispute { lot: "B", analyte: :nickel, results, tolerance: 0.05 }]) == """
    NO FINAL INVOICE: these results need an umpire
    Lot  Result  Seller %  Buyer %     Gap  Tolerance
    B    nickel    1.7000   1.9000  0.2000     0.0500

    """
}
