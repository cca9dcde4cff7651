#!/bin/sh
# Adds the library to another project, and calls it from there as a user would.
set -eu
library=$(cd "$(dirname "$0")/.." && pwd)
work=$(mktemp -d)
trap 'rm -rf "$work"' EXIT

cd "$work"
stet new caller tool empty > /dev/null
cd caller
stet add "$library" mine/nickel_invoice

cat > src/main.stet <<'STET'
import json
import mine/nickel_invoice {
  AwaitingUmpire, Cargo, Certificate, Contract, Invoice, Lot, Mistake, Range, TooLarge,
  disputes_text, invoice_text,
}

const terms: Str = embed "contract.json"

fn outcome(lots: List<Lot>) -> Text {
  var contract = Contract { ..json.decode_strict<Contract>(terms), impurities: [] }
  contract.umpires = ["Third Lab"]
  contract.nickel.range = Range { from: 1, to: 2.5 }
  invoice = Invoice.issue(contract, Cargo { barge: "B", lots }) catch e {
    return match e {
      AwaitingUmpire { disputes } => disputes_text(disputes).lines()[0]
      Mistake(mistake) => mistake.text()
      TooLarge(problem) => problem.text()
    }
  }

  "{invoice_text(invoice).lines()[0]} {invoice.lots[0].mass.dry_kg} {invoice.pricing.total}"
}

fn main() {
  seller = Certificate { laboratory: "Mine Lab", number: "1", nickel: 1.8, moisture: 30 }
  buyer = Certificate { ..seller, laboratory: "Smelter Lab" }
  lot = Lot { name: "A", wet_kg: 1_000_000, seller, buyer }
  Console.print(outcome([lot]))
  Console.print(outcome([Lot { ..lot, buyer: Certificate { ..buyer, nickel: 1.7 } }]))
  Console.print(outcome([lot, lot]))
  Console.print(outcome([lot, Lot { ..lot, name: "B" }]))
  Console.print(outcome([Lot { ..lot, umpire: Certificate { ..buyer, number: "2" } }]))
  Console.print(outcome([Lot { ..lot, umpire: Certificate { ..buyer, laboratory: "Other Lab" } }]))
  Console.print(outcome([Lot { ..lot, buyer: Certificate { ..buyer, nickel: 18 } }]))

  heavy = Lot {
    name: "B",
    wet_kg: Int.max_value(),
    seller: Certificate { ..seller, number: "2" },
    buyer: Certificate { ..buyer, number: "2" },
  }
  Console.print(outcome([lot, heavy]))
}
STET
cp "$library/examples/contract.json" src/
stet build --dev src/main.stet -o caller

# 700 dry t at 1.8% hold 12.6 t of nickel, and the buyer pays 19% of $16,250 for each.
./caller > out
diff - out <<'TEXT'
FINAL INVOICE 700000 38902.50
NO FINAL INVOICE: these results need an umpire
lot A is listed twice
certificate 1 from Mine Lab is used twice: as the seller's for lot A, and as the seller's for lot B
lot A: the umpire is the buyer's own laboratory, Smelter Lab, which tested lot A
lot A: the umpire, Other Lab, isn't one of the contract's umpires
lot A: the buyer's nickel result, 18%, is outside the contract's range of 1% to 2.5%
a weight or an amount is too large to work out
TEXT
