// Papers that several modules' tests share.
import json
import ./cargo { Cargo, Certificate, Lot }
import ./contract { Contract, ImpurityTerms, MoistureTerms, NickelTerms, Rate }
import ./payments { Payment, PaymentAmount }
import ./units { Kilograms, Name, Percent }

pub fn sample_contract() -> Contract {
  Contract {
    reference: "C-1",
    nickel: NickelTerms {
      tolerance: 0.05,
      usd_per_tonne: 16_000,
      payable: 19,
      bonuses: [Rate { above: 1.8, step: 0.1, usd_per_dry_tonne: 3 }],
    },
    moisture: MoistureTerms { tolerance: 0.5 },
    impurities: [
      ImpurityTerms {
        name: "Fe",
        tolerance: 0.5,
        penalty: Rate { above: 18, step: 1, usd_per_dry_tonne: 0.5 },
      },
    ],
  }
}

// The sample contract with a nickel limit, and a share so that it allows either invoice.
pub fn limited_to(limit: Percent) -> Contract {
  var contract = Contract { ..sample_contract(), provisional_share: 90 }
  contract.nickel.reject_below = limit
  contract
}

pub fn certificate(
  laboratory: Name,
  nickel: Percent,
  moisture: Percent,
  iron: Percent,
  number: Name = "1",
) -> Certificate {
  Certificate { laboratory, number, nickel, moisture, impurities: Map.of_pairs([("Fe", iron)]) }
}

// A lot for which both parties report the same figures.
pub fn agreed_lot(
  name: Name,
  wet_kg: Kilograms,
  nickel: Percent = 1.8,
  moisture: Percent = 30,
  iron: Percent = 18,
) -> Lot {
  Lot {
    name,
    wet_kg,
    seller: certificate("Mine Lab", nickel, moisture, iron, number: "S-{name}"),
    buyer: certificate("Smelter Lab", nickel, moisture, iron, number: "B-{name}"),
  }
}

pub fn buyer_of(lot: Lot) -> edit Certificate { lot.buyer else panic("the buyer has reported") }

pub fn cargo_of(lots: List<Lot>) -> Cargo { Cargo { barge: "BG 1", lots } }

pub fn payment(reference: Name, usd: PaymentAmount) -> Payment { Payment { reference, usd } }

pub fn refund(reference: Name, usd: PaymentAmount) -> Payment {
  Payment { reference, usd, by: :seller }
}

// A contract or a cargo, either as a value or as the text of its file.
pub trait Paper { file_text(self) -> Text }

pub Contract is Paper {
  fn file_text(self) -> Text { json.encode(self) }
}

pub Cargo is Paper {
  fn file_text(self) -> Text { json.encode(self) }
}

pub Text is Paper {
  fn file_text(self) -> Text { self }
}

pub Str is Paper {
  fn file_text(self) -> Text { self }
}

// Replaces a piece of a paper's text. The piece has to be there, or the test would try the paper
// unchanged.
pub fn changed(paper: Str, from: Str, to: Str) -> Text {
  expect paper.contains(from)
  paper.replace(from, to)
}
