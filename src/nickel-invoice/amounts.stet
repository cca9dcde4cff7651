// Refuses a dollar amount with a thousands point, such as 200.000. Once that's read as a number,
// it's the same as 200.00, so these checks read the file again for the amounts' text.
import json { Json, RawJson }

const digits = ascii_set("0123456789")

pub data TooManyPlaces { path: Text }

// This is worded like the JSON reader's own refusal of 10.005.
pub TooManyPlaces is Shown {
  fn text(self) -> Text { "\"{@path}\": must have at most 2 digits after the point" }
}

// Every dollar amount in a Contract or a Cargo, as it's written.
data WrittenContract is Json { nickel: WrittenNickel, impurities: List<WrittenImpurity> = [] }
data WrittenNickel { usd_per_tonne: RawJson, bonuses: List<WrittenRate> = [] }
data WrittenImpurity { penalty: WrittenRate }
data WrittenRate { usd_per_dry_tonne: RawJson }
data WrittenCargo is Json { payments: List<WrittenPayment> = [] }
data WrittenPayment { usd: RawJson }

pub fn check_contract_amounts(source: [u8]) {
  contract = json.decode<WrittenContract>(source)
  check_amount(contract.nickel.usd_per_tonne, "nickel.usd_per_tonne")
  for i, bonus in contract.nickel.bonuses {
    check_amount(bonus.usd_per_dry_tonne, "nickel.bonuses[{i}].usd_per_dry_tonne")
  }

  for i, impurity in contract.impurities {
    check_amount(impurity.penalty.usd_per_dry_tonne, "impurities[{i}].penalty.usd_per_dry_tonne")
  }
}

pub fn check_cargo_amounts(source: [u8]) {
  cargo = json.decode<WrittenCargo>(source)
  for i, payment in cargo.payments { check_amount(payment.usd, "payments[{i}].usd") }
}

// An amount may be in quotes, or have an exponent.
fn check_amount(amount: RawJson, path: Str) {
  written = json.unquote(amount.text()) else amount.text()
  after_point = written.cut('.').1 else return
  if after_point.skip(0, digits) > 2 { fail TooManyPlaces { path } }
}
