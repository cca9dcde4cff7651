#!/bin/sh
# Adds the library to another project, and calls it from there as a user would.
set -eu
library=$(cd "$(dirname "$0")/.." && pwd)
work=$(mktemp -d)
trap 'rm -rf "$work"' EXIT

cd "$work"
stet new caller tool empty > /dev/null
cd caller
stet add "$library" mine/nickel_invoice

cat > src/main.stet <<'STET'
import json
import mine/nickel_invoice {
  AwaitingUmpire, Cargo, Certificate, Contract, Invoice, Lot, Mistake, NoProvisionalShare, Payment,
  ProvisionalInvoice, Range, Share, Term, TooLarge, disputes_text, invoice_text, provisional_text,
}

const terms: Str = embed "contract.json"

fn outcome(lots: List<Lot>) -> Text {
  var contract = Contract { ..json.decode_strict<Contract>(terms), impurities: [] }
  contract.umpires = ["Third Lab"]
  contract.nickel.range = Range { from: 1, to: 2.5 }
  invoice = Invoice.issue(contract, Cargo { barge: "B", lots }) catch e {
    return match e {
      AwaitingUmpire { disputes } => disputes_text(disputes).lines()[0]
      Mistake(mistake) => mistake.text()
      TooLarge(problem) => problem.text()
    }
  }

  "{invoice_text(invoice).lines()[0]} {invoice.lots[0].mass.dry_kg} {invoice.pricing.total}"
}

// Bills a lot at loading, pays what's due, and then squares it up.
fn bill_twice(lot: Lot, provisional_share: Share?) -> Text {
  contract = Contract { ..json.decode_strict<Contract>(terms), impurities: [], provisional_share }
  loaded = Cargo { barge: "B", lots: [Lot { ..lot, buyer: none }] }
  first = ProvisionalInvoice.issue(contract, loaded) catch NoProvisionalShare(problem) {
    return problem.text()
  }

  payments = [Payment { reference: "TT-1", usd: first.due_now }]
  final = Invoice.issue(contract, Cargo { barge: "B", lots: [lot], payments })
  "{provisional_text(first).lines()[0]} {first.unsettled_count()} {first.lots[0].nickel.value()} "
    + "{first.advance} {final.paid} {final.balance}"
}

// Says which lots each kind of invoice leaves out, and what they weigh.
fn left_out(lots: List<Lot>) -> Text {
  var contract = Contract { ..json.decode_strict<Contract>(terms), impurities: [] }
  contract.nickel.reject_below = 1.5
  cargo = Cargo { barge: "B", lots }
  final = Invoice.issue(contract, cargo) catch Mistake.below_limit(limit) { return "below {limit}" }
  first = ProvisionalInvoice.issue(contract, cargo)
  "{final.lots.map(lot => lot.is_left_out)} {final.left_out_kg} "
    + "{first.lots.map(lot => lot.is_left_out)} {first.left_out_kg}"
}

fn slip_text(mistake: Mistake) -> Text {
  match mistake {
    :term_out_of_range(Term.bonus, analyte, figure, range) => "{analyte} {figure} < {range.from}"
    :repeated_bonus(rate) => "{rate.usd_per_dry_tonne} twice"
    else => mistake.text()
  }
}

// Adds a copy of the bonus with this threshold, and gives each invoice's total or its refusal.
fn with_second_bonus(lot: Lot, above: nickel_invoice.Percent) -> Text {
  var contract = Contract { ..json.decode_strict<Contract>(terms), impurities: [] }
  contract.nickel.bonuses.push(nickel_invoice.Rate { ..contract.nickel.bonuses[0], above })
  cargo = Cargo { barge: "B", lots: [lot] }
  final = ("{Invoice.issue(contract, cargo).pricing.total}") catch Mistake(m) { slip_text(m) }
  first = ("{ProvisionalInvoice.issue(contract, cargo).pricing.total}") catch Mistake(m) {
    slip_text(m)
  }

  "{final}, {first}"
}

fn main() {
  seller = Certificate { laboratory: "Mine Lab", number: "1", nickel: 1.8, moisture: 30 }
  buyer = Certificate { ..seller, laboratory: "Smelter Lab" }
  lot = Lot { name: "A", wet_kg: 1_000_000, seller, buyer }
  Console.print(outcome([lot]))
  Console.print(outcome([Lot { ..lot, buyer: Certificate { ..buyer, nickel: 1.7 } }]))
  Console.print(outcome([lot, lot]))
  Console.print(outcome([lot, Lot { ..lot, name: "B" }]))
  Console.print(outcome([Lot { ..lot, umpire: Certificate { ..buyer, number: "2" } }]))
  Console.print(outcome([Lot { ..lot, umpire: Certificate { ..buyer, laboratory: "Other Lab" } }]))
  Console.print(outcome([Lot { ..lot, buyer: Certificate { ..buyer, nickel: 18 } }]))

  heavy = Lot {
    name: "B",
    wet_kg: Int.max_value(),
    seller: Certificate { ..seller, number: "2" },
    buyer: Certificate { ..buyer, number: "2" },
  }
  Console.print(outcome([lot, heavy]))
  Console.print(bill_twice(lot, 90))
  Console.print(bill_twice(lot, none))

  poor = Lot {
    name: "B",
    wet_kg: 2000,
    seller: Certificate { ..seller, number: "2", nickel: 1.2 },
    buyer: Certificate { ..buyer, number: "2", nickel: 1.2 },
  }
  Console.print(left_out([lot, poor]))
  Console.print(left_out([poor]))
  Console.print(with_second_bonus(lot, 2))
  Console.print(with_second_bonus(lot, 1.8))
  Console.print(with_second_bonus(lot, 0.018))
}
STET
cp "$library/examples/contract.json" src/
stet build --dev src/main.stet -o caller

# 700 dry t at 1.8% hold 12.6 t of nickel, and the buyer pays 19% of $16,250 for each.
./caller > out
diff - out <<'TEXT'
FINAL INVOICE 700000 38902.50
NO FINAL INVOICE: these results need an umpire
lot A is listed twice
certificate 1 from Mine Lab is used twice: as the seller's for lot A, and as the seller's for lot B
lot A: the umpire is the buyer's own laboratory, Smelter Lab, which tested lot A
lot A: the umpire, Other Lab, isn't one of the contract's umpires
lot A: the buyer's nickel result, 18%, is outside the contract's range of 1% to 2.5%
a weight or an amount is too large to work out
PROVISIONAL INVOICE 2 1.80000 35012.25 35012.25 3890.25
the contract has no provisional_share, so it allows no provisional invoice
[false, true] 2000 [false, true] 2000
below 1.5000
38902.50, 38902.50
3.00 twice, 3.00 twice
nickel 0.0180 < 0.5000, nickel 0.0180 < 0.5000
TEXT

# Checks that a function of a provisional invoice, p, and a final one, f, doesn't compile.
expect_misuse() {
  cat > src/main.stet <<STET
import mine/nickel_invoice { Invoice, ProvisionalInvoice, invoice_text }

pub fn forged(p: ProvisionalInvoice, f: Invoice) -> Text { $1 }

fn main() {}
STET
  if stet check src/main.stet > out 2>&1 || ! grep -qF -- "$2" out; then
    echo "expected '$2' for $1, but got: $(cat out)"
    exit 1
  fi
}

expect_misuse 'invoice_text(f) + invoice_text(p)' type-mismatch
expect_misuse 'invoice_text(Invoice { ..f, pricing: p.pricing })' private-field
