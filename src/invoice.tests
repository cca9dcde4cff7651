import ./cargo { Certificate, Lot }
import ./samples { agreed_lot, buyer_of, cargo_of, certificate, sample_contract }
import ./units { Kilograms, Percent }

test "a dispute blocks the invoice until the umpire reports" {
  var lot = agreed_lot("B", 1_000_000, nickel: 2, moisture: 40)
  buyer_of(edit lot).nickel = 1.8
  first = agreed_lot("A", 2_000_000, nickel: 1.8, moisture: 30, iron: 20)
  expect Invoice.issue(sample_contract(), cargo_of([first, lot])) fails AwaitingUmpire { .. }

  lot.umpire = Certificate { laboratory: "Third Lab", number: "9", nickel: 1.9 }
  invoice = Invoice.issue(sample_contract(), cargo_of([first, lot]))

  // 1,400 t at 1.8% and 600 t at 1.9% hold 36.6 t of nickel, at $3,040 a tonne.
  expect invoice.blend.nickel == 1.83
  expect invoice.pricing.metal_value == 111_264
  expect invoice.pricing.total == 111_264 + 1800 - 1400
}

// A lot's figures are drawn close together, so that agreements, ties and disputes are all common.
type Offset = Int where 0 <= it <= 4
data CloseResults { seller: Offset, buyer: Offset, umpire: Offset? }
data CloseLot { wet_kg: u32, nickel: CloseResults, moisture: CloseResults, iron: CloseResults }

// Where each analyte's figures start and how far apart they are, in parts per million. Two steps
// are exactly the sample contract's tolerance.
table Scale | start: Int | step: Int {
  nickel    | 17_501     | 250
  moisture  | 330_003    | 2500
  iron      | 175_007    | 2500
}

fn Scale.ppm(self, offset: Offset) -> Int { @start + @step * offset }

fn Scale.percent(self, offset: Offset) -> Percent { units.FourPlaces.units(@ppm(offset)) }

fn CloseLot.papers(self, index: Int) -> Lot {
  number: Name = "{index}"
  var umpire = Certificate { laboratory: "Third Lab", number }
  umpire.nickel = @nickel.umpire.map(offset => Scale.nickel.percent(offset))
  umpire.moisture = @moisture.umpire.map(offset => Scale.moisture.percent(offset))
  if @iron.umpire is some(offset) { umpire.impurities["Fe"] = Scale.iron.percent(offset) }
  Lot {
    name: "L{index}",
    wet_kg: Int(@wet_kg) + 1,
    seller: close_certificate("Mine Lab", number, @nickel.seller, @moisture.seller, @iron.seller),
    buyer: close_certificate("Smelter Lab", number, @nickel.buyer, @moisture.buyer, @iron.buyer),
    umpire,
  }
}

fn close_certificate(
  laboratory: Name,
  number: Name,
  nickel: Offset,
  moisture: Offset,
  iron: Offset,
) -> Certificate {
  certificate(
    laboratory,
    Scale.nickel.percent(nickel),
    Scale.moisture.percent(moisture),
    Scale.iron.percent(iron),
    number,
  )
}

fn close_cargo(lots: [CloseLot]) -> Cargo {
  cargo_of(List.filled_by(lots.size, i => lots[i].papers(i)))
}

// The model works in tenths of a part per million, and calls nothing of the library's.
fn model_settle(drawn: CloseResults, scale: Scale) -> i128? {
  if (drawn.seller - drawn.buyer).abs() > 2 { return i128(10 * scale.ppm(try drawn.umpire)) }
  i128(5 * (scale.ppm(drawn.seller) + scale.ppm(drawn.buyer)))
}

fn nearest(numerator: i128, denominator: i128) -> i128 {
  (2 * numerator + denominator) / (2 * denominator)
}

// The total in cents under the sample contract, or none if an umpire is needed.
fn model_total(lots: [CloseLot]) -> i128? {
  var dry: i128 = 0, nickel: i128 = 0, iron: i128 = 0
  for lot in lots {
    solids = 10_000_000 - (try model_settle(lot.moisture, :moisture))
    lot_dry = nearest((i128(lot.wet_kg) + 1) * solids, 10_000_000)
    dry += lot_dry
    nickel += lot_dry * (try model_settle(lot.nickel, :nickel))
    iron += lot_dry * (try model_settle(lot.iron, :iron))
  }

  nickel_grade = nearest(nickel, dry)
  metal = nearest(dry * nickel_grade, 10_000_000) * 304
  bonus = nearest(dry * max(nickel_grade - 180_000, 0) * 300, 1000 * 10_000)
  penalty = nearest(dry * max(nearest(iron, dry) - 1_800_000, 0) * 50, 1000 * 100_000)
  metal + bonus - penalty
}

fn invoiced_cents(lots: [CloseLot]) -> i128? {
  invoice = Invoice.issue(sample_contract(), close_cargo(lots)) catch AwaitingUmpire(_) {
    return none
  }

  i128(invoice.pricing.total.units)
}

// A long cargo nearly always has a dispute, so this gives every result an umpire's figure.
fn CloseLot.umpired(self) -> CloseLot {
  var lot = self
  lot.nickel.umpire = @nickel.umpire else 2
  lot.moisture.umpire = @moisture.umpire else 2
  lot.iron.umpire = @iron.umpire else 2
  lot
}

test "the total matches a plain model" (first: CloseLot, rest: List<CloseLot>) {
  lots = [first] + rest
  expect invoiced_cents(lots) == model_total(lots)

  umpired = lots.map(lot => lot.umpired())
  expect invoiced_cents(umpired) is not none
  expect invoiced_cents(umpired) == model_total(umpired)
  expect invoiced_cents(umpired.reversed()) == invoiced_cents(umpired)
}

test "the cargo's grade is between its poorest and richest lots'" (
  first: CloseLot,
  rest: List<CloseLot>,
) {
  lots = ([first] + rest).map(lot => lot.umpired())
  invoice = Invoice.issue(sample_contract(), close_cargo(lots))
  expect invoice.lots.any(lot => lot.nickel.value <= invoice.blend.nickel)
  expect invoice.lots.any(lot => lot.nickel.value >= invoice.blend.nickel)
}
