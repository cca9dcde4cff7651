// Every reason to refuse a contract or a cargo, and how it's worded.
import ./cargo { Party, Role }
import ./contract { Analyte, Range, Rate }
import ./units { Percent, short }

// A mistake in the contract or a cargo's papers, or a lack of any ore to bill.
pub type Mistake =
  | no_lots
  | no_dry_ore
  | below_limit(limit: Percent)
  | repeated_lot(lot: Text)
  | repeated_payment(first: Text, again: Text)
  | repeated_certificate(laboratory: Text, number: Text, first: Place, again: Place)
  | missing_result(lot: Text, party: Party, analyte: Analyte)
  | out_of_range(place: Place, analyte: Analyte, figure: Percent, range: Range)
  | umpire_not_independent(lot: Text, laboratory: Text, party: Party, tested_lot: Text)
  | umpire_not_agreed(lot: Text, laboratory: Text)
  | term_out_of_range(term: Term, analyte: Analyte, figure: Percent, range: Range)
  | repeated_bonus(rate: Rate)

// Where a certificate stands in a cargo.
pub data Place { lot: Text, role: Role }

// A percentage in the contract that a result is compared with.
pub table Term | label: Str {
  limit        | "nickel limit"
  bonus        | "bonus threshold"
  penalty      | "penalty threshold"
}

pub Mistake is Shown {
  fn text(self) -> Text {
    match self {
      :no_lots => "the cargo has no lots"
      :no_dry_ore => "the cargo has no dry ore, so it has no grade"
      :below_limit(limit) =>
        "the ore is below the limit of {short(limit)} nickel, so no dry ore is left to bill"
      :repeated_lot(lot) => "lot {lot} is listed twice"
      :repeated_payment(first, again) if first == again => "payment {first} is listed twice"
      :repeated_payment(first, again) =>
        "payment {first} is listed twice, the second time as '{again}'"
      :repeated_certificate(laboratory, number, first, again) =>
        "certificate {number} from {laboratory} is used twice: "
          + "as the {first.role.name}'s for lot {first.lot}, "
          + "and as the {again.role.name}'s for lot {again.lot}"
      :missing_result(lot, party, analyte) => "lot {lot}: the {party.name} has no {analyte} result"
      :out_of_range(place, analyte, figure, range) =>
        "lot {place.lot}: the {place.role.name}'s {analyte} result, {short(figure)}, "
          + "is outside the contract's range of {short(range.from)} to {short(range.to)}"
      :umpire_not_independent(lot, laboratory, party, tested_lot) =>
        "lot {lot}: the umpire is the {party.name}'s own laboratory, {laboratory}, "
          + "which tested lot {tested_lot}"
      :umpire_not_agreed(lot, laboratory) =>
        "lot {lot}: the umpire, {laboratory}, isn't one of the contract's umpires"
      :term_out_of_range(term, analyte, figure, range) =>
        "the {term.label}, {short(figure)}, is outside the contract's {analyte} range "
          + "of {short(range.from)} to {short(range.to)}"
      :repeated_bonus(rate) =>
        "a bonus is listed twice: {rate.wording(rate.usd_per_dry_tonne.text())}"
    }
  }
}
