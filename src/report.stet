// Writes either kind of invoice, or the disputes that block a final one, as plain text.
import decimal
import printf
import unicode { format_table }
import ./assay { Results, Settled }
import ./blend { Blend }
import ./cargo { Certificate, Lot }
import ./contract { Analyte, Contract }
import ./invoice { Invoice }
import ./mass { Mass }
import ./payments { Payment }
import ./pricing { Adjustment, Pricing }
import ./provisional { ProvisionalInvoice }
import ./settlement { Dispute, SettledLot }
import ./stand_ins { Figure, ProvisionalLot }
import ./units { Grade, Percent, Usd, short }

// Names come from the other party's papers, so none may add a line or a terminal escape.
// `format_table` sees to that for its cells.
pub fn invoice_text(invoice: Invoice) -> Text {
  contract = invoice.contract
  var text = "FINAL INVOICE\n" + heading_text(contract, invoice.barge)
  for lot in invoice.lots { text += "\n" + settled_lot_text(lot, contract) }
  text += "\n" + cargo_text(invoice.blend, contract)
  if invoice.lots.any(lot => lot.is_left_out) { text += left_out_text(invoice.left_out_kg) }
  text + "\n" + price_text(invoice.pricing, contract, balance_rows(invoice))
}

pub fn provisional_text(invoice: ProvisionalInvoice) -> Text {
  contract = invoice.contract
  var text = "PROVISIONAL INVOICE\n" + heading_text(contract, invoice.barge)
  text += "\nUnsettled results: {invoice.unsettled_count()}\n"
  for lot in invoice.lots { text += "\n" + provisional_lot_text(lot, contract) }
  text += "\n" + cargo_text(invoice.blend, contract)
  if invoice.lots.any(lot => lot.is_left_out) { text += left_out_text(invoice.left_out_kg) }
  text + "\n" + price_text(invoice.pricing, contract, advance_rows(invoice))
}

pub fn disputes_text(disputes: [Dispute]) -> Text {
  var rows: List<List<Text>> = [["Lot", "Result", "Seller %", "Buyer %", "Gap", "Tolerance"]]
  for dispute in disputes {
    results = dispute.results
    rows.push([
      dispute.lot,
      "{dispute.analyte}",
      "{results.seller}",
      "{results.buyer}",
      "{results.gap()}",
      "{dispute.tolerance}",
    ])
  }

  "NO FINAL INVOICE: these results need an umpire\n"
    + format_table(rows, [:left, :left, :right, :right, :right, :right])
}

fn heading_text(contract: Contract, barge: Str) -> Text {
  format_table([["Contract", contract.reference], ["Barge", barge]], [])
}

fn settled_lot_text(settled: SettledLot, contract: Contract) -> Text {
  proved require settled.impurities.size == contract.impurities.size
  proved require if settled.is_left_out { contract.nickel.reject_below is not none }

  var results: List<List<Text>> = [
    result_headings("Settled %"),
    settled_row(:nickel, settled.nickel, contract.nickel.tolerance),
    settled_row(:moisture, settled.moisture, contract.moisture.tolerance),
  ]
  for i, terms in contract.impurities {
    results.push(settled_row(:impurity(terms.name), settled.impurities[i], terms.tolerance))
  }

  text = lot_text(settled.lot, settled.mass, results)
  if settled.is_left_out { text + rejection_text(contract, is_for_now: false) } else { text }
}

fn provisional_lot_text(provisional: ProvisionalLot, contract: Contract) -> Text {
  proved require provisional.impurities.size == contract.impurities.size
  proved require if provisional.is_left_out { contract.nickel.reject_below is not none }

  // The column may hold stand-ins, so its heading can't call them settled.
  var results: List<List<Text>> = [
    result_headings("Figure %"),
    figure_row(:nickel, provisional.nickel, contract.nickel.tolerance),
    figure_row(:moisture, provisional.moisture, contract.moisture.tolerance),
  ]
  for i, terms in contract.impurities {
    results.push(figure_row(:impurity(terms.name), provisional.impurities[i], terms.tolerance))
  }

  text = lot_text(provisional.lot, provisional.mass, results)
  if not provisional.is_left_out { return text }
  text + rejection_text(contract, is_for_now: provisional.nickel.is_stand_in())
}

fn lot_text(lot: Lot, mass: Mass, results: [List<Text>]) -> Text {
  var certificates: List<List<Text>> = [certificate_row("Seller", lot.seller)]
  if lot.buyer is some(buyer) { certificates.push(certificate_row("Buyer", buyer)) }
  if lot.umpire is some(umpire) { certificates.push(certificate_row("Umpire", umpire)) }

  "Lot {printf.replace_control_chars(lot.name)}: {mass_text(mass)}\n"
    + indented(certificates, [])
    + indented(results, [:left, :right, :right, :right, :right, :right])
}

fn rejection_text(contract: Contract, is_for_now: Bool) -> Text {
  proved require contract.nickel.reject_below is not none

  limit = contract.nickel.reject_below else never
  verdict = if is_for_now { "Left out for now" } else { "Rejected" }
  "  {verdict}: nickel is below {short(limit)}\n"
}

fn certificate_row(role: Str, certificate: Certificate) -> List<Text> {
  [role, certificate.laboratory, "certificate {certificate.number}"]
}

fn result_headings(figure: Str) -> List<Text> {
  ["Result", "Seller %", "Buyer %", "Tolerance", "Umpire %", figure, "Used"]
}

fn settled_row(analyte: Analyte, settled: Settled, tolerance: Percent) -> List<Text> {
  Results { seller, buyer, umpire } = settled.results
  used = match settled.basis {
    :average => "average of seller and buyer"
    :umpire => "umpire"
  }

  result_row(analyte, seller, buyer, tolerance, umpire, settled.value, used)
}

fn figure_row(analyte: Analyte, figure: Figure, tolerance: Percent) -> List<Text> {
  value = figure.value()
  match figure {
    :settled(settled) => settled_row(analyte, settled, tolerance)
    :buyer_awaited(seller, umpire) =>
      result_row(analyte, seller, none, tolerance, umpire, value, "seller, buyer awaited")
    :in_dispute(Results { seller, buyer, umpire }, used) =>
      result_row(analyte, seller, buyer, tolerance, umpire, value, "{used.name}, in dispute")
  }
}

fn result_row(
  analyte: Analyte,
  seller: Percent,
  buyer: Percent?,
  tolerance: Percent,
  umpire: Percent?,
  value: Grade,
  used: Str,
) -> List<Text> {
  ["{analyte}", "{seller}", or_dash(buyer), "{tolerance}", or_dash(umpire), "{value}", used]
}

fn or_dash(reported: Percent?) -> Text { reported.map(figure => "{figure}") else "-" }

fn cargo_text(blend: Blend, contract: Contract) -> Text {
  proved require blend.impurities.size == contract.impurities.size

  var rows: List<List<Text>> = [
    ["nickel", "{blend.nickel}%", "of dry mass"],
    ["moisture", "{blend.moisture}%", "of wet mass"],
  ]
  for i, terms in contract.impurities {
    rows.push([terms.name, "{blend.impurities[i]}%", "of dry mass"])
  }

  "Cargo: {mass_text(blend.mass)}\n" + indented(rows, [:left, :right])
}

fn left_out_text(wet_kg: i128) -> Text { "Left out: {tonnes(wet_kg)} wet\n" }

// The closing rows begin with the total.
fn price_text(pricing: Pricing, contract: Contract, closing_rows: [List<Text>]) -> Text {
  terms = contract.nickel
  working = "{tonnes(pricing.nickel_kg)} at {money(terms.usd_per_tonne)} per t, "
    + "{short(terms.payable)} payable"
  var rows: List<List<Text>> = [["Contained nickel", working, money(pricing.metal_value)]]
  for line in pricing.bonuses {
    rows.push(["Bonus, {line.analyte}", rate_text(line), money(line.amount)])
  }

  for line in pricing.penalties {
    rows.push(["Penalty, {line.analyte}", rate_text(line), money(-line.amount)])
  }

  "Price in US dollars\n" + indented(rows + closing_rows, [:left, :left, :right])
}

fn advance_rows(invoice: ProvisionalInvoice) -> List<List<Text>> {
  var rows: List<List<Text>> = [
    ["Total", "", money(invoice.pricing.total)],
    ["Advance", "{short(invoice.share)} share", money(invoice.advance)],
  ]
  if not invoice.payments.is_empty() { rows += payment_rows(invoice.payments, invoice.paid) }
  rows.push(["Due now", "", money(invoice.due_now)])
  rows
}

fn balance_rows(invoice: Invoice) -> List<List<Text>> {
  total = invoice.pricing.total
  if invoice.payments.is_empty() { return [["Total", owed_by(total), money(total)]] }

  var rows: List<List<Text>> = [["Total", "", money(total)]]
  rows += payment_rows(invoice.payments, invoice.paid)
  owed = if invoice.balance == 0 { "nothing owed" } else { owed_by(invoice.balance) }
  rows.push(["Balance", owed, money(invoice.balance)])
  rows
}

fn owed_by(amount: Usd) -> Str {
  if amount < 0 { "owed by the seller" } else { "owed by the buyer" }
}

fn payment_rows(payments: [Payment], paid: Usd) -> List<List<Text>> {
  var rows = List<List<Text>>()
  for payment in payments {
    rows.push(["Payment {payment.reference}", "from the {payment.by.name}", money(payment.usd)])
  }

  rows.push(["Paid so far", "the buyer's less the seller's", money(paid)])
  rows
}

fn rate_text(line: Adjustment) -> Text {
  rate = line.rate
  "{money(rate.usd_per_dry_tonne)} per dry t for each {short(rate.step)} above {short(rate.above)}"
}

fn mass_text(mass: Mass) -> Text {
  "{tonnes(mass.wet_kg)} wet = {tonnes(mass.dry_kg)} dry + {tonnes(mass.water_kg)} water"
}

fn tonnes(kg: i128) -> Text { "{decimal.text(kg, 3).with_commas()} t" }

fn money(amount: Usd) -> Text { amount.text().with_commas() }

fn indented(rows: [List<Text>], alignments: [unicode.Align]) -> Text {
  format_table(rows, alignments).lines().map(line => "  {line}\n").join("")
}
