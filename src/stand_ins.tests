import ./cargo { Certificate }
import ./samples { agreed_lot, buyer_of, cargo_of, certificate, sample_contract }

fn provisional_of(lot: Lot) -> ProvisionalLot {
  provisional_lots(sample_contract(), cargo_of([lot]))[0]
}

// Whether each of the lot's figures is a stand-in, and its value.
fn figures(lot: Lot) -> List<(Bool, Grade)> {
  provisional = provisional_of(lot)
  ([provisional.nickel, provisional.moisture] + provisional.impurities).map(
    figure => (figure.is_stand_in(), figure.value())
  )
}

test "the seller's figures stand in until the buyer reports, even beside an umpire's" {
  var lot = Lot { ..agreed_lot("A", 1000, nickel: 1.9, moisture: 30, iron: 17), buyer: none }
  if each(false, true) { lot.umpire = certificate("Third Lab", 1.5, 40, 25) }
  expect figures(lot) == [(true, 1.9), (true, 30), (true, 17)]
  expect provisional_of(lot).nickel == :buyer_awaited(1.9, lot.umpire?.nickel)
  expect provisional_of(lot).mass.dry_kg == 700
}

test "in a dispute, the poorer result stands in, whoever reported it" {
  rich = certificate("One Lab", 1.9, 30, 17)
  poor = certificate("Other Lab", 1.7, 34, 19)
  (seller, buyer, used) = each((rich, poor, Party.buyer), (poor, rich, Party.seller))
  lot = Lot { name: "A", wet_kg: 1000, seller, buyer }
  expect figures(lot) == [(true, 1.7), (true, 34), (true, 19)]
  expect provisional_of(lot).moisture is :in_dispute(_, party) and party == used
  expect provisional_of(lot).mass.dry_kg == 660
}

test "each result is taken on its own" {
  var lot = agreed_lot("A", 1000, nickel: 1.8, moisture: 30, iron: 18)
  lot.buyer = Certificate { laboratory: "Smelter Lab", number: "2", nickel: 1.85, moisture: 31 }
  expect figures(lot) == [(false, 1.825), (true, 31), (true, 18)]

  lot.umpire = Certificate { laboratory: "Third Lab", number: "9", moisture: 33 }
  expect figures(lot) == [(false, 1.825), (false, 33), (true, 18)]
}

test "nothing stands in for the seller's result" {
  var lot = agreed_lot("A", 1000)
  lot.seller.moisture = none
  lot.umpire = certificate("Third Lab", 1.8, 30, 18)
  if each(false, true) { buyer_of(edit lot).moisture = none }
  expect provisional_of(lot) fails Mistake.missing_result("A", :seller, :moisture)
}
