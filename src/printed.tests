// Compares all that's printed for generated papers with a plain model, which is written from the
// README and calls nothing of the library's.
import ./invoice { Invoice }
import ./mistakes { Mistake }
import ./provisional { ProvisionalInvoice }
import ./report
import ./settlement { AwaitingUmpire }
import ./units
import ./varied {
  Ppm, VariedContract, VariedLot, VariedLots, VariedPayment, VariedPayments, VariedRate, analytes,
  lot_name, payment_reference, varied_cargo,
}

// The lines that aren't empty, with one space between words, so that a column's width is ignored.
fn plain_lines(text: Str) -> List<Text> {
  text.lines().filter(line => not line.is_empty()).map(line => line.words().list().join(" "))
}

fn printed(
  terms: VariedContract,
  lots: [VariedLot],
  payments: [VariedPayment] = [],
  limit: Ppm? = none,
) -> List<Text> {
  invoice = Invoice.issue(terms.papers(limit), varied_cargo(terms, lots, payments)) catch e {
    return match e {
      AwaitingUmpire { disputes } => plain_lines(report.disputes_text(disputes))
      Mistake(mistake) => [mistake.text()]
      units.TooLarge(problem) => [problem.text()]
    }
  }

  plain_lines(report.invoice_text(invoice))
}

fn printed_provisionally(
  terms: VariedContract,
  lots: [VariedLot],
  payments: [VariedPayment],
  limit: Ppm? = none,
) -> List<Text> {
  papers = varied_cargo(terms, lots, payments)
  invoice = ProvisionalInvoice.issue(terms.papers(limit), papers) catch Mistake(mistake) {
    return [mistake.text()]
  }

  plain_lines(report.provisional_text(invoice))
}

fn fixed(count: Int, places: Int) -> Text {
  scale = 10.pow(places)
  sign = if count < 0 { "-" } else { "" }
  "{sign}{(count.abs() / scale).with_commas()}.{(count.abs() % scale).zero_pad(places)}"
}

fn gap(terms: VariedContract, lot: VariedLot, analyte: Int) -> Int {
  results = lot.results[analyte]
  (results.seller - results.buyer_ppm(terms.tolerances[analyte])).abs()
}

fn is_wide(terms: VariedContract, lot: VariedLot, analyte: Int) -> Bool {
  gap(terms, lot, analyte) > terms.tolerances[analyte]
}

// The start of a result's row, as in "nickel 1.8600 1.8300".
fn parties_cells(terms: VariedContract, lot: VariedLot, analyte: Int) -> Text {
  results = lot.results[analyte]
  buyer = fixed(results.buyer_ppm(terms.tolerances[analyte]), 4)
  "{analytes[analyte]} {fixed(results.seller, 4)} {if lot.buyer_has(analyte) { buyer } else { "-" }}"
}

// The refusal of the first bonus that repeats an earlier one, which comes before any dispute.
fn model_repeated_bonus(terms: VariedContract) -> Text? {
  for at, rate in terms.bonuses {
    if terms.bonuses[..at].has(rate) { return "a bonus is listed twice: {rate_cells(rate)}" }
  }

  none
}

fn model_disputes(terms: VariedContract, lots: [VariedLot]) -> List<Text> {
  var rows = List<Text>()
  for at, lot in lots {
    for i in 0..terms.analyte_count() {
      if not is_wide(terms, lot, i) or lot.results[i].has_reported { continue }
      limits = "{fixed(gap(terms, lot, i), 4)} {fixed(terms.tolerances[i], 4)}"
      rows.push("{lot_name(at)} {parties_cells(terms, lot, i)} {limits}")
    }
  }

  rows
}

test "the printed disputes match a plain model" (
  terms: VariedContract,
  drawn: VariedLots,
  payments: VariedPayments,
) {
  lots = drawn.map(lot => VariedLot { ..lot, buyer: :complete })
  rows = model_disputes(terms, lots)
  heading: List<Text> = [
    "NO FINAL INVOICE: these results need an umpire",
    "Lot Result Seller % Buyer % Gap Tolerance",
  ]

  if model_repeated_bonus(terms) is some(refusal) {
    expect printed(terms, lots, payments) == [refusal]
  } else if rows.is_empty() {
    expect printed(terms, lots, payments)[0] != heading[0]
  } else {
    expect printed(terms, lots, payments) == heading + rows
  }
}

// The buyer reports on everything. The umpire reports on just what's in dispute, besides anything
// that it has already reported.
fn umpired(terms: VariedContract, take lot: VariedLot) -> VariedLot {
  lot.buyer = :complete
  for i in 0..terms.analyte_count() {
    if is_wide(terms, lot, i) { lot.results[i].has_reported = true }
  }

  lot
}

// The figure that's used, in tenths of a part per million, and how it's marked.
fn figure(terms: VariedContract, lot: VariedLot, analyte: Int) -> (Int, Text) {
  results = lot.results[analyte]
  seller = 10 * results.seller
  buyer = 10 * results.buyer_ppm(terms.tolerances[analyte])
  if not lot.buyer_has(analyte) { return (seller, "seller, buyer awaited") }
  if not is_wide(terms, lot, analyte) {
    return ((seller + buyer) / 2, "average of seller and buyer")
  }

  if results.has_reported { return (10 * results.umpire, "umpire") }
  stand_in = if analyte == 0 { min(seller, buyer) } else { max(seller, buyer) }
  (stand_in, if stand_in == seller { "seller, in dispute" } else { "buyer, in dispute" })
}

fn nearest(numerator: i128, denominator: i128) -> Int {
  Int((2 * numerator + denominator) / (2 * denominator))
}

fn dry_kg(terms: VariedContract, lot: VariedLot) -> Int {
  nearest(i128(lot.wet_kg) * (10_000_000 - figure(terms, lot, 1).0), 10_000_000)
}

fn masses(wet: Int, dry: Int) -> Text {
  "{fixed(wet, 3)} t wet = {fixed(dry, 3)} t dry + {fixed(wet - dry, 3)} t water"
}

fn model_lot(terms: VariedContract, lot: VariedLot, name: Str, column: Str) -> List<Text> {
  var lines: List<Text> = [
    "Lot {name}: {masses(lot.wet_kg, dry_kg(terms, lot))}",
    "Seller Mine {name} certificate S-{name}",
  ]
  if lot.buyer != :no_certificate { lines.push("Buyer Smelter {name} certificate B-{name}") }
  if lot.has_umpire() { lines.push("Umpire Referee {name} certificate U-{name}") }

  lines.push("Result Seller % Buyer % Tolerance Umpire % {column} % Used")
  for i in 0..terms.analyte_count() {
    umpire = if lot.results[i].has_reported { fixed(lot.results[i].umpire, 4) } else { "-" }
    (value, used) = figure(terms, lot, i)
    figures = "{fixed(terms.tolerances[i], 4)} {umpire} {fixed(value, 5)}"
    lines.push("{parties_cells(terms, lot, i)} {figures} {used}")
  }

  lines
}

fn short_percent(ppm: Int) -> Text {
  var text = fixed(ppm, 4)
  while text.ends_with("0") { _ = text.pop() }
  "{text.trim_suffix(".")}%"
}

// The line that ends a lot that's left out, or none if it's accepted.
fn model_rejection(terms: VariedContract, lot: VariedLot, limit: Ppm?) -> Text? {
  least = try limit
  (nickel, used) = figure(terms, lot, 0)
  if nickel >= 10 * least { return none }
  is_settled = used is "umpire" | "average of seller and buyer"
  "{if is_settled { "Rejected" } else { "Left out for now" }}: nickel is below {short_percent(least)}"
}

fn rate_cells(rate: VariedRate) -> Text {
  steps = "{short_percent(rate.step)} above {short_percent(rate.above)}"
  "{fixed(rate.cents, 2)} per dry t for each {steps}"
}

fn cents_at(rate: VariedRate, grade: Int, dry: Int) -> Int {
  nearest(i128(dry) * max(grade - 10 * rate.above, 0) * rate.cents, 10_000 * rate.step)
}

// The lines before the total, and the total. The grades are in the order of `analytes`.
fn model_price(terms: VariedContract, grades: [Int], dry: Int) -> (List<Text>, Int) {
  nickel_kg = nearest(i128(dry) * grades[0], 10_000_000)
  var total = nearest(i128(nickel_kg) * terms.payable * terms.cents_per_tonne, 1_000_000_000)
  price = "{fixed(terms.cents_per_tonne, 2)} per t, {short_percent(terms.payable)} payable"
  var lines: List<Text> = ["Contained nickel {fixed(nickel_kg, 3)} t at {price} {fixed(total, 2)}"]
  for rate in terms.bonuses {
    cents = cents_at(rate, grades[0], dry)
    lines.push("Bonus, nickel {rate_cells(rate)} {fixed(cents, 2)}")
    total += cents
  }

  for i, rate in terms.penalties {
    cents = cents_at(rate, grades[2 + i], dry)
    lines.push("Penalty, {analytes[2 + i]} {rate_cells(rate)} {fixed(-cents, 2)}")
    total -= cents
  }

  (lines, total)
}

// The payments' lines, and what's been paid.
fn model_payments(payments: [VariedPayment]) -> (List<Text>, Int) {
  var lines = List<Text>(), paid = 0
  for at, payment in payments {
    payer = if payment.is_refund { "seller" } else { "buyer" }
    lines.push("Payment {payment_reference(at)} from the {payer} {fixed(payment.cents, 2)}")
    paid += if payment.is_refund { -payment.cents } else { payment.cents }
  }

  if not payments.is_empty() {
    lines.push("Paid so far the buyer's less the seller's {fixed(paid, 2)}")
  }

  (lines, paid)
}

fn model_balance(total: Int, payments: [VariedPayment]) -> List<Text> {
  if payments.is_empty() {
    return ["Total owed by the {if total < 0 { "seller" } else { "buyer" }} {fixed(total, 2)}"]
  }

  (listed, paid) = model_payments(payments)
  owed = ["owed by the seller", "nothing owed", "owed by the buyer"][(total - paid).sign() + 1]
  ["Total {fixed(total, 2)}"] + listed + ["Balance {owed} {fixed(total - paid, 2)}"]
}

fn model_advance(total: Int, share: Int, payments: [VariedPayment]) -> List<Text> {
  (listed, paid) = model_payments(payments)
  advance = if total < 0 { 0 } else { nearest(i128(total) * share, 1_000_000) }
  ["Total {fixed(total, 2)}", "Advance {short_percent(share)} share {fixed(advance, 2)}"]
    + listed
    + ["Due now {fixed(max(advance - paid, 0), 2)}"]
}

fn unsettled_in(terms: VariedContract, lot: VariedLot) -> Int {
  var count = 0
  for i in 0..terms.analyte_count() {
    is_disputed = is_wide(terms, lot, i) and not lot.results[i].has_reported
    if is_disputed or not lot.buyer_has(i) { count += 1 }
  }

  count
}

table Kind    | heading: Str          | column: Str {
  final       | "FINAL INVOICE"       | "Settled"
  provisional | "PROVISIONAL INVOICE" | "Figure"
}

fn model_invoice(
  kind: Kind,
  terms: VariedContract,
  lots: [VariedLot],
  payments: [VariedPayment],
  limit: Ppm? = none,
) -> List<Text> {
  if model_repeated_bonus(terms) is some(refusal) { return [refusal] }

  billed = lots.filter(lot => model_rejection(terms, lot, limit) is none)
  wet = billed.sum(lot => Int(lot.wet_kg))
  dry = billed.sum(lot => dry_kg(terms, lot))
  if dry == 0 and billed.size < lots.size and limit is some(least) {
    return [
      "the ore is below the limit of {short_percent(least)} nickel, so no dry ore is left to bill",
    ]
  }

  if dry == 0 { return ["the cargo has no dry ore, so it has no grade"] }

  var lines: List<Text> = [kind.heading, "Contract C-{terms.number}", "Barge BG {lots.size}"]
  if kind == :provisional {
    lines.push("Unsettled results: {lots.sum(lot => unsettled_in(terms, lot))}")
  }

  for at, lot in lots {
    lines += model_lot(terms, lot, lot_name(at), kind.column)
    if model_rejection(terms, lot, limit) is some(line) { lines.push(line) }
  }

  var grades = List.filled_by(terms.analyte_count(), i => {
    nearest(billed.sum(lot => i128(dry_kg(terms, lot)) * figure(terms, lot, i).0), dry)
  })

  grades[1] = nearest(i128(wet - dry) * 10_000_000, wet)

  lines.push("Cargo: {masses(wet, dry)}")
  for i, grade in grades {
    lines.push("{analytes[i]} {fixed(grade, 5)}% of {if i == 1 { "wet" } else { "dry" }} mass")
  }

  if billed.size < lots.size {
    lines.push("Left out: {fixed(lots.sum(lot => Int(lot.wet_kg)) - wet, 3)} t wet")
  }

  lines.push("Price in US dollars")
  (price, total) = model_price(terms, grades, dry)
  lines + price + match kind {
    :final => model_balance(total, payments)
    :provisional => model_advance(total, terms.share, payments)
  }
}

test "every line of the invoice matches a plain model" (
  terms: VariedContract,
  lots: VariedLots,
  payments: VariedPayments,
) {
  final = lots.map(lot => umpired(terms, lot))
  expect printed(terms, final) == model_invoice(:final, terms, final, [])
  expect printed(terms, final, payments) == model_invoice(:final, terms, final, payments)
}

test "every line of the provisional invoice matches a plain model" (
  terms: VariedContract,
  lots: VariedLots,
  payments: VariedPayments,
) {
  expect printed_provisionally(terms, lots, payments)
    == model_invoice(:provisional, terms, lots, payments)

  final = lots.map(lot => umpired(terms, lot))
  expect printed_provisionally(terms, final, payments)
    == model_invoice(:provisional, terms, final, payments)
}

// The drawn limit, and those at and around each lot's nickel, so that ties and near misses are
// tried.
fn limits_for(terms: VariedContract, lots: [VariedLot], drawn: Ppm) -> List<Ppm> {
  var limits: List<Ppm> = [drawn]
  for lot in lots {
    nickel = figure(terms, lot, 0).0 / 10
    for ppm in nickel - 1..=nickel + 1 {
      if Ppm.of(ppm) is some(limit) { limits.push(limit) }
    }
  }

  limits
}

test "under a nickel limit, every line of both invoices matches a plain model" (
  terms: VariedContract,
  lots: VariedLots,
  payments: VariedPayments,
  drawn: Ppm,
) {
  for limit in limits_for(terms, lots, drawn) {
    expect printed_provisionally(terms, lots, payments, limit)
      == model_invoice(:provisional, terms, lots, payments, limit)
  }

  final = lots.map(lot => umpired(terms, lot))
  for limit in limits_for(terms, final, drawn) {
    expect printed(terms, final, payments, limit)
      == model_invoice(:final, terms, final, payments, limit)
  }
}

test "a nickel limit changes no list of disputes" (
  terms: VariedContract,
  drawn: VariedLots,
  limit: Ppm,
) {
  lots = drawn.map(lot => VariedLot { ..lot, buyer: :complete })
  if not model_disputes(terms, lots).is_empty() {
    expect printed(terms, lots, [], limit) == printed(terms, lots)
  }
}

test "papers that need a stand-in get no final invoice" (terms: VariedContract, lots: VariedLots) {
  if lots.any(lot => unsettled_in(terms, lot) > 0) {
    expect printed(terms, lots)[0] != "FINAL INVOICE"
  }
}
