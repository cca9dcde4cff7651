import ./cargo { Certificate }
import ./mistakes { Mistake }
import ./samples { agreed_lot, buyer_of, cargo_of, certificate, sample_contract }

// The parties disagree on all three results.
fn disputed_lot() -> Lot {
  Lot {
    name: "B",
    wet_kg: 1000,
    seller: certificate("Mine Lab", 1.9, 30, 17),
    buyer: certificate("Smelter Lab", 1.7, 34, 19),
  }
}

// Lists what's waiting for an umpire, as in "B nickel".
fn waiting(lots: List<Lot>) -> List<Text> {
  _ = settle_cargo(sample_contract(), cargo_of(lots)) catch AwaitingUmpire { disputes } {
    return disputes.map(dispute => "{dispute.lot} {dispute.analyte}")
  }

  []
}

test "every dispute of every lot is reported at once" {
  var last = agreed_lot("C", 1000)
  buyer_of(edit last).impurities["Fe"] = 18.5001
  expect waiting([agreed_lot("A", 1000), disputed_lot(), last])
    == ["B nickel", "B moisture", "B Fe", "C Fe"]
}

test "an umpire's certificate settles only what it reports" {
  var lot = disputed_lot()
  lot.umpire = Certificate { laboratory: "Third Lab", number: "9", moisture: 32 }
  expect waiting([lot]) == ["B nickel", "B Fe"]
}

test "the settled moisture decides the dry mass" {
  var lot = disputed_lot()
  lot.umpire = certificate("Third Lab", 1.75, 33, 18.5)
  lots = settle_cargo(sample_contract(), cargo_of([agreed_lot("A", 2000), lot]))
  expect lots.map(each_lot => each_lot.mass.dry_kg) == [1400, 670]
  expect lots[1].nickel.value == 1.75
  expect lots[1].impurities.map(settled => settled.value) == [18.5]
}

test "a mistake in the papers is reported before any dispute" {
  var incomplete = agreed_lot("C", 1000)
  incomplete.seller.impurities = Map()
  expect waiting([disputed_lot(), incomplete]) fails Mistake.missing_result(
    "C",
    :seller,
    :impurity("Fe"),
  )
  expect waiting([disputed_lot(), disputed_lot()]) fails Mistake.repeated_lot("B")
}

test "a result that the contract doesn't mention can't be disputed" {
  var lot = agreed_lot("A", 1000)
  lot.seller.impurities["Co"] = 0.05
  buyer_of(edit lot).impurities["Co"] = 5
  expect waiting([lot]) == []
}
