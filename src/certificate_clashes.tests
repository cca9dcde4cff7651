// Tries the rules for certificates and umpires, on generated papers whose laboratories and numbers
// often clash. A plain model lists all their mistakes: there has to be an invoice if there are
// none, and otherwise a refusal that names one of them.
import ./cargo { Cargo, Certificate, Lot }
import ./contract { Contract }
import ./invoice { Invoice }
import ./mistakes { Mistake }
import ./provisional { ProvisionalInvoice }
import ./samples { cargo_of, certificate, sample_contract }
import ./units { Name }

// Each row is one laboratory or one number, in two spellings.
table Laboratory | plain: Str         | retyped: Str {
  kendari        | "Kendari Assay"    | "KENDARI-ASSAY."
  smelter        | "Smelter Lab"      | "smelterlab\u{2122}"
  pomalaa        | "Pomalaa Lab"      | "\u{ff30}omalaa  Lab"
  pt_kendari     | "PT Kendari Assay" | "PT. Kendari Assay"
  makassar       | "Makassar Lab"     | "Makassar Lab "
  jakarta        | "Jakarta Lab"      | "jakarta lab."
}

table Number  | plain: Str | retyped: Str {
  joined      | "K-12"     | "\u{ff2b}12"
  broken      | "K 1 2"    | " k\u{2011}1  2"
  longer      | "K-112"    | "K\u{2122} 112."
  first_line  | "K-1/12"   | "k-1 - 12"
  second_line | "K-11/2"   | "K-11/\u{ff12}"
}

data ClashingCertificate { laboratory: Laboratory, number: Number, is_retyped: Bool }

data ClashingLot {
  seller: ClashingCertificate,
  buyer: ClashingCertificate,
  has_buyer: Bool,
  umpire: ClashingCertificate?,
}

type ClashingLots = List<ClashingLot> where 1 <= it.size <= 3
type ClashingUmpires = List<Laboratory> where 1 <= it.size <= 4

fn ClashingCertificate.typed_laboratory(self) -> Text {
  if @is_retyped { @laboratory.retyped } else { @laboratory.plain }
}

fn ClashingCertificate.typed_number(self) -> Text {
  if @is_retyped { @number.retyped } else { @number.plain }
}

fn ClashingCertificate.papers(self) -> Certificate {
  certificate(@typed_laboratory(), 1.8, 30, 18, number: @typed_number())
}

fn clashing_cargo(lots: [ClashingLot]) -> Cargo {
  cargo_of(List.filled_by(lots.size, i => Lot {
    name: "L{i}",
    wet_kg: 1000,
    seller: lots[i].seller.papers(),
    buyer: if lots[i].has_buyer { lots[i].buyer.papers() } else { none },
    umpire: lots[i].umpire?.papers(),
  }))
}

fn clashing_contract(agreed: ClashingUmpires?) -> Contract {
  var contract = Contract { ..sample_contract(), provisional_share: 90 }
  if agreed is some(listed) {
    contract.umpires = listed.map(laboratory => Name(laboratory.retyped))
  }

  contract
}

// The model sees a cargo as one list of certificates.
data Entry { lot: Text, role: Text, drawn: ClashingCertificate }

fn entries_of(lots: [ClashingLot]) -> List<Entry> {
  var entries = List<Entry>()
  for i, lot in lots {
    entries.push(Entry { lot: "L{i}", role: "seller", drawn: lot.seller })
    if lot.has_buyer {
      entries.push(Entry { lot: "L{i}", role: "buyer", drawn: lot.buyer })
    }

    if lot.umpire is some(drawn) { entries.push(Entry { lot: "L{i}", role: "umpire", drawn }) }
  }

  entries
}

fn repeated_certificates(entries: [Entry]) -> List<Text> {
  var found = List<Text>()
  for at, again in entries {
    drawn = again.drawn
    for first in entries[..at] {
      if first.drawn.laboratory != drawn.laboratory or first.drawn.number != drawn.number {
        continue
      }

      found.push(
        "certificate {drawn.typed_number()} from {drawn.typed_laboratory()} is used twice: "
          + "as the {first.role}'s for lot {first.lot}, "
          + "and as the {again.role}'s for lot {again.lot}"
      )
    }
  }

  found
}

fn own_umpires(entries: [Entry]) -> List<Text> {
  var found = List<Text>()
  for umpire in entries.filter(entry => entry.role == "umpire") {
    for party in entries.filter(entry => entry.role != "umpire") {
      if party.drawn.laboratory != umpire.drawn.laboratory { continue }
      found.push(
        "lot {umpire.lot}: the umpire is the {party.role}'s own laboratory, "
          + "{umpire.drawn.typed_laboratory()}, which tested lot {party.lot}"
      )
    }
  }

  found
}

// The parties always agree here, so no umpire's figure is needed.
fn unlisted_umpires(entries: [Entry], agreed: ClashingUmpires?) -> List<Text> {
  listed = agreed else return []
  entries
    .filter(entry => entry.role == "umpire" and not listed.has(entry.drawn.laboratory))
    .map(entry => {
      laboratory = entry.drawn.typed_laboratory()
      "lot {entry.lot}: the umpire, {laboratory}, isn't one of the contract's umpires"
    })
}

fn mistakes_in(lots: [ClashingLot], agreed: ClashingUmpires?) -> List<Text> {
  entries = entries_of(lots)
  repeated_certificates(entries) + own_umpires(entries) + unlisted_umpires(entries, agreed)
}

test "papers are refused just when they have a mistake, and one is named" (
  drawn: ClashingLots,
  agreed: ClashingUmpires?,
) {
  lots = drawn.map(lot => ClashingLot { ..lot, has_buyer: true })
  _ = Invoice.issue(clashing_contract(agreed), clashing_cargo(lots)) catch Mistake(mistake) {
    expect mistakes_in(lots, agreed).has(mistake.text())
    return
  }

  expect mistakes_in(lots, agreed) == []
}

test "the same mistakes bar a provisional invoice, with or without the buyer's certificates" (
  lots: ClashingLots,
  agreed: ClashingUmpires?,
) {
  _ = ProvisionalInvoice.issue(
    clashing_contract(agreed),
    clashing_cargo(lots),
  ) catch Mistake(mistake) {
    expect mistakes_in(lots, agreed).has(mistake.text())
    return
  }

  expect mistakes_in(lots, agreed) == []
}
