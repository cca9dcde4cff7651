import ./cargo { Lot }
import ./samples { agreed_lot, cargo_of, sample_contract }
import ./settlement
import ./units { TooLarge }

fn blend_of(lots: List<Lot>) -> Blend {
  Blend.of(settlement.settle_cargo(sample_contract(), cargo_of(lots)).map(lot => lot.ore()), 1)
}

test "of two lots that weigh the same, the drier counts for more" {
  blend = blend_of([
    agreed_lot("A", 1000, nickel: 2, moisture: 20, iron: 10),
    agreed_lot("B", 1000, nickel: 1, moisture: 80, iron: 20),
  ])
  expect (blend.mass.wet_kg, blend.mass.dry_kg, blend.mass.water_kg) == (2000, 1000, 1000)
  expect blend.nickel == 1.8
  expect blend.impurities == [12]
  expect blend.moisture == 50
}

test "a grade is rounded once, to five places" {
  lots = [agreed_lot("A", 1, nickel: 1, moisture: 0), agreed_lot("B", 2, nickel: 2, moisture: 0)]
  expect blend_of(lots).nickel == 1.66667
}

test "a lot with no dry ore has no say in the grade" {
  water = agreed_lot("A", 1000, nickel: 50, moisture: 100)
  expect blend_of([water, agreed_lot("B", 1000, nickel: 1.7)]).nickel == 1.7
  expect blend_of([water]) fails Mistake.no_dry_ore
  expect blend_of([agreed_lot("A", 0)]) fails Mistake.no_dry_ore
}

test "the largest cargo is combined exactly, and one more kilogram is refused" {
  heavy = agreed_lot("A", Int.max_value() - 1, nickel: 100, moisture: 0)
  expect blend_of([heavy, agreed_lot("B", 1)]).nickel == 100
  expect blend_of([heavy, agreed_lot("B", 2)]) fails TooLarge {}
}
