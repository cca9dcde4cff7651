// Compares all that's printed for generated papers with a plain model, which is written from the
// README and calls nothing of the library's.
import ./drawn { DrawnContract, DrawnLot, DrawnLots, DrawnRate, analytes, drawn_cargo, lot_name }
import ./invoice { Invoice }
import ./report
import ./settlement { AwaitingUmpire }
import ./cargo
import ./units

// The lines that aren't empty, with one space between words, so that a column's width is ignored.
fn plain_lines(text: Str) -> List<Text> {
  text.lines().filter(line => not line.is_empty()).map(line => line.words().list().join(" "))
}

fn printed(terms: DrawnContract, lots: [DrawnLot]) -> List<Text> {
  invoice = Invoice.issue(terms.papers(), drawn_cargo(terms, lots)) catch e {
    return match e {
      AwaitingUmpire { disputes } => plain_lines(report.disputes_text(disputes))
      cargo.Mistake(mistake) => [mistake.text()]
      units.TooLarge(problem) => [problem.text()]
    }
  }

  plain_lines(report.invoice_text(invoice))
}

fn fixed(count: Int, places: Int) -> Text {
  scale = 10.pow(places)
  sign = if count < 0 { "-" } else { "" }
  "{sign}{(count.abs() / scale).with_commas()}.{(count.abs() % scale).zero_pad(places)}"
}

fn gap(terms: DrawnContract, lot: DrawnLot, analyte: Int) -> Int {
  results = lot.results[analyte]
  (results.seller - results.buyer_ppm(terms.tolerances[analyte])).abs()
}

fn is_wide(terms: DrawnContract, lot: DrawnLot, analyte: Int) -> Bool {
  gap(terms, lot, analyte) > terms.tolerances[analyte]
}

// The start of a result's row, as in "nickel 1.8600 1.8300".
fn parties_cells(terms: DrawnContract, lot: DrawnLot, analyte: Int) -> Text {
  results = lot.results[analyte]
  buyer = results.buyer_ppm(terms.tolerances[analyte])
  "{analytes[analyte]} {fixed(results.seller, 4)} {fixed(buyer, 4)}"
}

fn model_disputes(terms: DrawnContract, lots: [DrawnLot]) -> List<Text> {
  var rows = List<Text>()
  for at, lot in lots {
    for i in 0..terms.analyte_count() {
      if not is_wide(terms, lot, i) or lot.results[i].has_reported { continue }
      limits = "{fixed(gap(terms, lot, i), 4)} {fixed(terms.tolerances[i], 4)}"
      rows.push("{lot_name(at)} {parties_cells(terms, lot, i)} {limits}")
    }
  }

  rows
}

test "the printed disputes match a plain model" (terms: DrawnContract, lots: DrawnLots) {
  rows = model_disputes(terms, lots)
  heading: List<Text> = [
    "NO FINAL INVOICE: these results need an umpire",
    "Lot Result Seller % Buyer % Gap Tolerance",
  ]

  if rows.is_empty() {
    expect printed(terms, lots)[0] != heading[0]
  } else {
    expect printed(terms, lots) == heading + rows
  }
}

// The umpire reports on just what's in dispute, besides anything that it has already reported.
fn umpired(terms: DrawnContract, take lot: DrawnLot) -> DrawnLot {
  for i in 0..terms.analyte_count() {
    if is_wide(terms, lot, i) { lot.results[i].has_reported = true }
  }

  lot
}

// In tenths of a part per million.
fn settled(terms: DrawnContract, lot: DrawnLot, analyte: Int) -> Int {
  results = lot.results[analyte]
  if is_wide(terms, lot, analyte) { return 10 * results.umpire }
  5 * (results.seller + results.buyer_ppm(terms.tolerances[analyte]))
}

fn nearest(numerator: i128, denominator: i128) -> Int {
  Int((2 * numerator + denominator) / (2 * denominator))
}

fn dry_kg(terms: DrawnContract, lot: DrawnLot) -> Int {
  nearest(i128(lot.wet_kg) * (10_000_000 - settled(terms, lot, 1)), 10_000_000)
}

fn masses(wet: Int, dry: Int) -> Text {
  "{fixed(wet, 3)} t wet = {fixed(dry, 3)} t dry + {fixed(wet - dry, 3)} t water"
}

fn model_lot(terms: DrawnContract, lot: DrawnLot, name: Str) -> List<Text> {
  var lines: List<Text> = [
    "Lot {name}: {masses(lot.wet_kg, dry_kg(terms, lot))}",
    "Seller Mine {name} certificate S-{name}",
    "Buyer Smelter {name} certificate B-{name}",
  ]
  if lot.has_umpire() { lines.push("Umpire Referee {name} certificate U-{name}") }

  lines.push("Result Seller % Buyer % Tolerance Umpire % Settled % Used")
  for i in 0..terms.analyte_count() {
    umpire = if lot.results[i].has_reported { fixed(lot.results[i].umpire, 4) } else { "-" }
    used = if is_wide(terms, lot, i) { "umpire" } else { "average of seller and buyer" }
    figures = "{fixed(terms.tolerances[i], 4)} {umpire} {fixed(settled(terms, lot, i), 5)}"
    lines.push("{parties_cells(terms, lot, i)} {figures} {used}")
  }

  lines
}

fn short_percent(ppm: Int) -> Text {
  var text = fixed(ppm, 4)
  while text.ends_with("0") { _ = text.pop() }
  "{text.trim_suffix(".")}%"
}

fn rate_cells(rate: DrawnRate) -> Text {
  steps = "{short_percent(rate.step)} above {short_percent(rate.above)}"
  "{fixed(rate.cents, 2)} per dry t for each {steps}"
}

fn cents_at(rate: DrawnRate, grade: Int, dry: Int) -> Int {
  nearest(i128(dry) * max(grade - 10 * rate.above, 0) * rate.cents, 10_000 * rate.step)
}

// The grades are in the order of `analytes`.
fn model_price(terms: DrawnContract, grades: [Int], dry: Int) -> List<Text> {
  nickel_kg = nearest(i128(dry) * grades[0], 10_000_000)
  var total = nearest(i128(nickel_kg) * terms.payable * terms.cents_per_tonne, 1_000_000_000)
  price = "{fixed(terms.cents_per_tonne, 2)} per t, {short_percent(terms.payable)} payable"
  var lines: List<Text> = ["Contained nickel {fixed(nickel_kg, 3)} t at {price} {fixed(total, 2)}"]
  for rate in terms.bonuses {
    cents = cents_at(rate, grades[0], dry)
    lines.push("Bonus, nickel {rate_cells(rate)} {fixed(cents, 2)}")
    total += cents
  }

  for i, rate in terms.penalties {
    cents = cents_at(rate, grades[2 + i], dry)
    lines.push("Penalty, {analytes[2 + i]} {rate_cells(rate)} {fixed(-cents, 2)}")
    total -= cents
  }

  lines.push("Total owed by the {if total < 0 { "seller" } else { "buyer" }} {fixed(total, 2)}")
  lines
}

fn model_invoice(terms: DrawnContract, lots: [DrawnLot]) -> List<Text> {
  wet = lots.sum(lot => Int(lot.wet_kg))
  dry = lots.sum(lot => dry_kg(terms, lot))
  if dry == 0 { return ["the cargo has no dry ore, so it has no grade"] }

  var lines: List<Text> = ["FINAL INVOICE", "Contract C-{terms.number}", "Barge BG {lots.size}"]
  for at, lot in lots { lines += model_lot(terms, lot, lot_name(at)) }

  var grades = List.filled_by(terms.analyte_count(), i => {
    nearest(lots.sum(lot => i128(dry_kg(terms, lot)) * settled(terms, lot, i)), dry)
  })

  grades[1] = nearest(i128(wet - dry) * 10_000_000, wet)

  lines.push("Cargo: {masses(wet, dry)}")
  for i, grade in grades {
    lines.push("{analytes[i]} {fixed(grade, 5)}% of {if i == 1 { "wet" } else { "dry" }} mass")
  }

  lines.push("Price in US dollars")
  lines + model_price(terms, grades, dry)
}

test "every line of the invoice matches a plain model" (terms: DrawnContract, lots: DrawnLots) {
  final = lots.map(lot => umpired(terms, lot))
  expect printed(terms, final) == model_invoice(terms, final)
}
