// Compares all that's printed for generated papers with a plain model, which is written from the
// README and calls nothing of the library's.
import ./drawn { DrawnContract, DrawnLot, DrawnLots, analytes, drawn_cargo, lot_name }
import ./invoice { Invoice }
import ./report
import ./settlement { AwaitingUmpire }
import ./cargo
import ./units

// The lines that aren't empty, with one space between words, so that a column's width is ignored.
fn plain_lines(text: Str) -> List<Text> {
  text.lines().filter(line => not line.is_empty()).map(line => line.words().list().join(" "))
}

fn printed(terms: DrawnContract, lots: [DrawnLot]) -> List<Text> {
  invoice = Invoice.issue(terms.papers(), drawn_cargo(terms, lots)) catch e {
    return match e {
      AwaitingUmpire { disputes } => plain_lines(report.disputes_text(disputes))
      cargo.Mistake(mistake) => [mistake.text()]
      units.TooLarge(problem) => [problem.text()]
    }
  }

  plain_lines(report.invoice_text(invoice))
}

fn fixed(count: Int, places: Int) -> Text {
  scale = 10.pow(places)
  sign = if count < 0 { "-" } else { "" }
  "{sign}{(count.abs() / scale).with_commas()}.{(count.abs() % scale).zero_pad(places)}"
}

fn gap(terms: DrawnContract, lot: DrawnLot, analyte: Int) -> Int {
  results = lot.results[analyte]
  (results.seller - results.buyer_ppm(terms.tolerances[analyte])).abs()
}

fn is_wide(terms: DrawnContract, lot: DrawnLot, analyte: Int) -> Bool {
  gap(terms, lot, analyte) > terms.tolerances[analyte]
}

// The start of a result's row, as in "nickel 1.8600 1.8300".
fn parties_cells(terms: DrawnContract, lot: DrawnLot, analyte: Int) -> Text {
  results = lot.results[analyte]
  buyer = results.buyer_ppm(terms.tolerances[analyte])
  "{analytes[analyte]} {fixed(results.seller, 4)} {fixed(buyer, 4)}"
}

fn model_disputes(terms: DrawnContract, lots: [DrawnLot]) -> List<Text> {
  var rows = List<Text>()
  for at, lot in lots {
    for i in 0..terms.analyte_count() {
      if not is_wide(terms, lot, i) or lot.results[i].has_reported { continue }
      limits = "{fixed(gap(terms, lot, i), 4)} {fixed(terms.tolerances[i], 4)}"
      rows.push("{lot_name(at)} {parties_cells(terms, lot, i)} {limits}")
    }
  }

  rows
}

test "the printed disputes match a plain model" (terms: DrawnContract, lots: DrawnLots) {
  rows = model_disputes(terms, lots)
  heading: List<Text> = [
    "NO FINAL INVOICE: these results need an umpire",
    "Lot Result Seller % Buyer % Gap Tolerance",
  ]

  if rows.is_empty() {
    expect printed(terms, lots)[0] != heading[0]
  } else {
    expect printed(terms, lots) == heading + rows
  }
}
