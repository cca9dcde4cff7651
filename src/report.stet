// Writes an invoice, or the disputes that block one, as plain text.
import decimal
import printf
import unicode { format_table }
import ./assay { Settled }
import ./cargo { Certificate }
import ./contract { Analyte, Contract }
import ./invoice { Invoice }
import ./mass { Mass }
import ./payments { Payment }
import ./pricing { Adjustment }
import ./settlement { Dispute, SettledLot }
import ./units { Kilograms, Percent, Usd, short }

// Names come from the other party's papers, so none may add a line or a terminal escape.
// `format_table` sees to that for its cells.
pub fn invoice_text(invoice: Invoice) -> Text {
  var text = "FINAL INVOICE\n"
  text += format_table([["Contract", invoice.contract.reference], ["Barge", invoice.barge]], [])
  for lot in invoice.lots { text += "\n" + lot_text(lot, invoice.contract) }
  text + "\n" + cargo_text(invoice) + "\n" + price_text(invoice)
}

pub fn disputes_text(disputes: [Dispute]) -> Text {
  var rows: List<List<Text>> = [["Lot", "Result", "Seller %", "Buyer %", "Gap", "Tolerance"]]
  for dispute in disputes {
    results = dispute.results
    rows.push([
      dispute.lot,
      "{dispute.analyte}",
      "{results.seller}",
      "{results.buyer}",
      "{results.gap()}",
      "{dispute.tolerance}",
    ])
  }

  "NO FINAL INVOICE: these results need an umpire\n"
    + format_table(rows, [:left, :left, :right, :right, :right, :right])
}

fn lot_text(settled: SettledLot, contract: Contract) -> Text {
  proved require settled.impurities.size == contract.impurities.size

  lot = settled.lot
  var certificates: List<List<Text>> = [certificate_row("Seller", lot.seller)]
  if lot.buyer is some(buyer) { certificates.push(certificate_row("Buyer", buyer)) }
  if lot.umpire is some(umpire) { certificates.push(certificate_row("Umpire", umpire)) }

  var results: List<List<Text>> = [
    ["Result", "Seller %", "Buyer %", "Tolerance", "Umpire %", "Settled %", "Used"],
    result_row(:nickel, settled.nickel, contract.nickel.tolerance),
    result_row(:moisture, settled.moisture, contract.moisture.tolerance),
  ]
  for i, terms in contract.impurities {
    results.push(result_row(:impurity(terms.name), settled.impurities[i], terms.tolerance))
  }

  "Lot {printf.replace_control_chars(lot.name)}: {mass_text(settled.mass)}\n"
    + indented(certificates, [])
    + indented(results, [:left, :right, :right, :right, :right, :right])
}

fn certificate_row(role: Str, certificate: Certificate) -> List<Text> {
  [role, certificate.laboratory, "certificate {certificate.number}"]
}

fn result_row(analyte: Analyte, settled: Settled, tolerance: Percent) -> List<Text> {
  results = settled.results
  umpire = results.umpire.map(figure => "{figure}") else "-"
  used = match settled.basis {
    :average => "average of seller and buyer"
    :umpire => "umpire"
  }

  [
    "{analyte}",
    "{results.seller}",
    "{results.buyer}",
    "{tolerance}",
    umpire,
    "{settled.value}",
    used,
  ]
}

fn cargo_text(invoice: Invoice) -> Text {
  blend = invoice.blend
  var rows: List<List<Text>> = [
    ["nickel", "{blend.nickel}%", "of dry mass"],
    ["moisture", "{blend.moisture}%", "of wet mass"],
  ]
  for i, terms in invoice.contract.impurities {
    rows.push([terms.name, "{blend.impurities[i]}%", "of dry mass"])
  }

  "Cargo: {mass_text(blend.mass)}\n" + indented(rows, [:left, :right])
}

fn price_text(invoice: Invoice) -> Text {
  pricing = invoice.pricing
  terms = invoice.contract.nickel
  working = "{tonnes(pricing.nickel_kg)} at {money(terms.usd_per_tonne)} per t, "
    + "{short(terms.payable)} payable"
  var rows: List<List<Text>> = [["Contained nickel", working, money(pricing.metal_value)]]
  for line in pricing.bonuses {
    rows.push(["Bonus, {line.analyte}", rate_text(line), money(line.amount)])
  }

  for line in pricing.penalties {
    rows.push(["Penalty, {line.analyte}", rate_text(line), money(-line.amount)])
  }

  "Price in US dollars\n" + indented(rows + balance_rows(invoice), [:left, :left, :right])
}

fn balance_rows(invoice: Invoice) -> List<List<Text>> {
  total = invoice.pricing.total
  if invoice.payments.is_empty() { return [["Total", owed_by(total), money(total)]] }

  var rows: List<List<Text>> = [["Total", "", money(total)]]
  rows += payment_rows(invoice.payments, invoice.paid)
  owed = if invoice.balance == 0 { "nothing owed" } else { owed_by(invoice.balance) }
  rows.push(["Balance", owed, money(invoice.balance)])
  rows
}

fn owed_by(amount: Usd) -> Str {
  if amount < 0 { "owed by the seller" } else { "owed by the buyer" }
}

fn payment_rows(payments: [Payment], paid: Usd) -> List<List<Text>> {
  var rows = List<List<Text>>()
  for payment in payments {
    rows.push(["Payment {payment.reference}", "from the {payment.by.name}", money(payment.usd)])
  }

  rows.push(["Paid so far", "the buyer's less the seller's", money(paid)])
  rows
}

fn rate_text(line: Adjustment) -> Text {
  rate = line.rate
  "{money(rate.usd_per_dry_tonne)} per dry t for each {short(rate.step)} above {short(rate.above)}"
}

fn mass_text(mass: Mass) -> Text {
  "{tonnes(mass.wet_kg)} wet = {tonnes(mass.dry_kg)} dry + {tonnes(mass.water_kg)} water"
}

fn tonnes(kg: Kilograms) -> Text { "{decimal.text(kg, 3).with_commas()} t" }

fn money(amount: Usd) -> Text { amount.text().with_commas() }

fn indented(rows: [List<Text>], alignments: [unicode.Align]) -> Text {
  format_table(rows, alignments).lines().map(line => "  {line}\n").join("")
}
