// Writes either kind of invoice, or the disputes that block a final one, as plain text.
//
// Names come from the other party's papers, so none may add a line or a terminal escape.
// `format_table` sees to that for its cells.
import decimal
import printf
import unicode { format_table }
import ./assay { Results, Settled }
import ./blend { Blend }
import ./cargo { Certificate, Lot }
import ./contract { Analyte, Contract, Rate }
import ./invoice { Invoice }
import ./mass { Mass }
import ./payments { Payment }
import ./pricing { Pricing }
import ./provisional { ProvisionalInvoice }
import ./settlement { Dispute, SettledLot }
import ./stand_ins { Figure, ProvisionalLot }
import ./units { Grade, Percent, Usd, short }

pub fn invoice_text(invoice: Invoice) -> Text {
  sheet = Sheet {
    heading: heading_text("FINAL INVOICE", invoice.contract, invoice.barge),
    figure_column: "Settled %",
    contract: invoice.contract,
    lots: invoice.lots[..],
    blend: invoice.blend,
    left_out_kg: invoice.left_out_kg,
    pricing: invoice.pricing,
  }

  sheet_text(sheet, closing_rows: () => balance_rows(invoice))
}

pub fn provisional_text(invoice: ProvisionalInvoice) -> Text {
  sheet = Sheet {
    heading: heading_text("PROVISIONAL INVOICE", invoice.contract, invoice.barge)
      + "\nUnsettled results: {invoice.unsettled_count()}\n",
    figure_column: "Figure %",  // It may hold stand-ins, so it can't call them settled.
    contract: invoice.contract,
    lots: invoice.lots[..],
    blend: invoice.blend,
    left_out_kg: invoice.left_out_kg,
    pricing: invoice.pricing,
  }

  sheet_text(sheet, closing_rows: () => advance_rows(invoice))
}

pub fn disputes_text(disputes: [Dispute]) -> Text {
  var rows: List<List<Text>> = [["Lot", "Result", "Seller %", "Buyer %", "Gap", "Tolerance"]]
  for dispute in disputes {
    results = dispute.results
    rows.push([
      dispute.lot,
      "{dispute.analyte}",
      "{results.seller}",
      "{results.buyer}",
      "{results.gap()}",
      "{dispute.tolerance}",
    ])
  }

  "NO FINAL INVOICE: these results need an umpire\n"
    + format_table(rows, [:left, :left, :right, :right, :right, :right])
}

// What's printed of either kind of invoice.
data Sheet<L: Printable> {
  heading: Text,
  figure_column: Str,
  contract: read Contract,
  lots: [L],
  blend: read Blend,
  left_out_kg: i128,
  pricing: read Pricing,
}

// What's printed of either kind of lot. The impurities are in the contract's order.
data PrintedLot {
  papers: read Lot,
  mass: Mass,
  nickel: Figure,
  moisture: Figure,
  impurities: List<Figure>,
  is_left_out: Bool,
}

trait Printable { printed(self) -> PrintedLot }

SettledLot is Printable {
  fn printed(self) -> PrintedLot {
    PrintedLot {
      papers: @lot,
      mass: @mass,
      nickel: :settled(@nickel),
      moisture: :settled(@moisture),
      impurities: @impurities.map(settled => Figure.settled(settled)),
      is_left_out: @is_left_out,
    }
  }
}

ProvisionalLot is Printable {
  fn printed(self) -> PrintedLot {
    ProvisionalLot { lot, mass, nickel, moisture, impurities, is_left_out } = self
    PrintedLot { papers: lot, mass, nickel, moisture, impurities, is_left_out }
  }
}

// The closing rows are made last, which takes less memory when there are many payments.
fn sheet_text<L: Printable>(sheet: Sheet<L>, closing_rows: fn() -> List<List<Text>>) -> Text {
  proved require sheet.blend.impurities.size == sheet.contract.impurities.size
  proved require every lot in sheet.lots { fits_contract(lot.printed(), sheet.contract) }

  var text = sheet.heading, is_any_left_out = false
  for lot in sheet.lots {
    printed = lot.printed()
    text += "\n"
    text += lot_text(printed, sheet.figure_column, sheet.contract)
    if printed.is_left_out { is_any_left_out = true }
  }

  text += "\n" + cargo_text(sheet.blend, sheet.contract)
  if is_any_left_out { text += "Left out: {tonnes(sheet.left_out_kg)} wet\n" }
  text + "\n" + price_text(sheet.pricing, sheet.contract, closing_rows())
}

fn heading_text(title: Str, contract: Contract, barge: Str) -> Text {
  "{title}\n" + format_table([["Contract", contract.reference], ["Barge", barge]], [])
}

// The contract has terms for each of the lot's impurities, and a limit if the lot is left out.
spec fn fits_contract(lot: PrintedLot, contract: Contract) -> Bool {
  lot.impurities.size == contract.impurities.size
    and if lot.is_left_out { contract.nickel.reject_below is not none }
}

fn lot_text(lot: PrintedLot, figure_column: Str, contract: Contract) -> Text {
  proved require fits_contract(lot, contract)

  var results: List<List<Text>> = [
    ["Result", "Seller %", "Buyer %", "Tolerance", "Umpire %", figure_column, "Used"],
    figure_row(:nickel, lot.nickel, contract.nickel.tolerance),
    figure_row(:moisture, lot.moisture, contract.moisture.tolerance),
  ]
  for i, terms in contract.impurities {
    results.push(figure_row(:impurity(terms.name), lot.impurities[i], terms.tolerance))
  }

  text = "Lot {printf.replace_control_chars(lot.papers.name)}: {mass_text(lot.mass)}\n"
    + certificates_text(lot.papers)
    + indented(results, [:left, :right, :right, :right, :right, :right])
  if not lot.is_left_out { return text }
  text + rejection_text(contract, is_for_now: lot.nickel.is_stand_in())
}

fn certificates_text(lot: Lot) -> Text {
  var rows: List<List<Text>> = [certificate_row("Seller", lot.seller)]
  if lot.buyer is some(buyer) { rows.push(certificate_row("Buyer", buyer)) }
  if lot.umpire is some(umpire) { rows.push(certificate_row("Umpire", umpire)) }
  indented(rows, [])
}

fn rejection_text(contract: Contract, is_for_now: Bool) -> Text {
  proved require contract.nickel.reject_below is not none

  limit = contract.nickel.reject_below else never
  verdict = if is_for_now { "Left out for now" } else { "Rejected" }
  "  {verdict}: nickel is below {short(limit)}\n"
}

fn certificate_row(role: Str, certificate: Certificate) -> List<Text> {
  [role, certificate.laboratory, "certificate {certificate.number}"]
}

fn settled_row(analyte: Analyte, settled: Settled, tolerance: Percent) -> List<Text> {
  Results { seller, buyer, umpire } = settled.results
  used = match settled.basis {
    :average => "average of seller and buyer"
    :umpire => "umpire"
  }

  result_row(analyte, seller, buyer, tolerance, umpire, settled.value, used)
}

fn figure_row(analyte: Analyte, figure: Figure, tolerance: Percent) -> List<Text> {
  value = figure.value()
  match figure {
    :settled(settled) => settled_row(analyte, settled, tolerance)
    :buyer_awaited(seller, umpire) =>
      result_row(analyte, seller, none, tolerance, umpire, value, "seller, buyer awaited")
    :in_dispute(Results { seller, buyer, umpire }, used) =>
      result_row(analyte, seller, buyer, tolerance, umpire, value, "{used.name}, in dispute")
  }
}

fn result_row(
  analyte: Analyte,
  seller: Percent,
  buyer: Percent?,
  tolerance: Percent,
  umpire: Percent?,
  value: Grade,
  used: Str,
) -> List<Text> {
  ["{analyte}", "{seller}", or_dash(buyer), "{tolerance}", or_dash(umpire), "{value}", used]
}

fn or_dash(reported: Percent?) -> Text { reported.map(figure => "{figure}") else "-" }

fn cargo_text(blend: Blend, contract: Contract) -> Text {
  proved require blend.impurities.size == contract.impurities.size

  var rows: List<List<Text>> = [
    ["nickel", "{blend.nickel}%", "of dry mass"],
    ["moisture", "{blend.moisture}%", "of wet mass"],
  ]
  for i, terms in contract.impurities {
    rows.push([terms.name, "{blend.impurities[i]}%", "of dry mass"])
  }

  "Cargo: {mass_text(blend.mass)}\n" + indented(rows, [:left, :right])
}

// The closing rows begin with the total.
fn price_text(pricing: Pricing, contract: Contract, closing_rows: [List<Text>]) -> Text {
  terms = contract.nickel
  working = "{tonnes(pricing.nickel_kg)} at {money(terms.usd_per_tonne)} per t, "
    + "{short(terms.payable)} payable"
  var rows: List<List<Text>> = [["Contained nickel", working, money(pricing.metal_value)]]
  for line in pricing.bonuses {
    rows.push(["Bonus, {line.analyte}", rate_text(line.rate), money(line.amount)])
  }

  for line in pricing.penalties {
    rows.push(["Penalty, {line.analyte}", rate_text(line.rate), money(-line.amount)])
  }

  "Price in US dollars\n" + indented(rows + closing_rows, [:left, :left, :right])
}

fn advance_rows(invoice: ProvisionalInvoice) -> List<List<Text>> {
  var rows: List<List<Text>> = [
    ["Total", "", money(invoice.pricing.total)],
    ["Advance", "{short(invoice.share)} share", money(invoice.advance)],
  ]
  if not invoice.payments.is_empty() { rows += payment_rows(invoice.payments, invoice.paid) }
  rows.push(["Due now", "", money(invoice.due_now)])
  rows
}

fn balance_rows(invoice: Invoice) -> List<List<Text>> {
  total = invoice.pricing.total
  if invoice.payments.is_empty() { return [["Total", owed_by(total), money(total)]] }

  var rows: List<List<Text>> = [["Total", "", money(total)]]
  rows += payment_rows(invoice.payments, invoice.paid)
  owed = if invoice.balance == 0 { "nothing owed" } else { owed_by(invoice.balance) }
  rows.push(["Balance", owed, money(invoice.balance)])
  rows
}

fn owed_by(amount: Usd) -> Str {
  if amount < 0 { "owed by the seller" } else { "owed by the buyer" }
}

fn payment_rows(payments: [Payment], paid: Usd) -> List<List<Text>> {
  var rows = List<List<Text>>()
  for payment in payments {
    rows.push(["Payment {payment.reference}", "from the {payment.by.name}", money(payment.usd)])
  }

  rows.push(["Paid so far", "the buyer's less the seller's", money(paid)])
  rows
}

fn rate_text(rate: Rate) -> Text { rate.wording(money(rate.usd_per_dry_tonne)) }

fn mass_text(mass: Mass) -> Text {
  "{tonnes(mass.wet_kg)} wet = {tonnes(mass.dry_kg)} dry + {tonnes(mass.water_kg)} water"
}

fn tonnes(kg: i128) -> Text { "{decimal.text(kg, 3).with_commas()} t" }

fn money(amount: Usd) -> Text { amount.text().with_commas() }

fn indented(rows: [List<Text>], alignments: [unicode.Align]) -> Text {
  format_table(rows, alignments).lines().map(line => "  {line}\n").join("")
}
