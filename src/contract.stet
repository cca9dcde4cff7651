// The terms that the buyer and the seller have agreed.
import json { Json }
import ./names { are_distinct_impurities, reads_as_nickel_or_moisture }
import ./units { Amount, Grade, Name, Percent, short }

// Something that the laboratories test for.
pub type Analyte = nickel | moisture | impurity(Name)

pub Analyte is Shown {
  fn text(self) -> Text {
    match self {
      :nickel => "nickel"
      :moisture => "moisture"
      :impurity(name) => name
    }
  }
}

// A tolerance is the widest gap between the two parties' results that is still averaged, in
// percentage points.
pub data Contract {
  reference: Name,
  nickel: NickelTerms,
  moisture: MoistureTerms,
  impurities: List<ImpurityTerms> = [],
  umpires: AgreedUmpires? = none,    // with none, any laboratory that neither party used will do
  provisional_share: Share? = none,  // with none, there's no provisional invoice
} where are_distinct_impurities(impurities.map(terms => terms.name)), "an impurity is listed twice"

pub type AgreedUmpires = List<Name> where not it.is_empty(), "can't be empty"

// How much of a provisional invoice's total the buyer pays in advance.
pub type Share = Percent where it > 0

pub data NickelTerms {
  tolerance: Percent,
  usd_per_tonne: Amount,     // of nickel metal
  payable: Percent,          // the share of that price that the buyer pays
  bonuses: List<Rate> = [],  // each applies on top of the others
  range: Range? = none,
  reject_below: Percent? = none,  // a lot with less nickel than this is left out
}

pub data MoistureTerms { tolerance: Percent, range: Range? = none }

pub data ImpurityTerms {
  name: ImpurityName,
  tolerance: Percent,
  penalty: Rate,
  range: Range? = none,
}

// The figures that a laboratory may report, and that a limit or a threshold other than 0 may have.
// Both ends are inside it.
pub data Range { from: Percent, to: Percent } where from <= to, "from can't be above to"

internal spec fn is_outside(figure: Percent?, range: Range?) -> Bool {
  figure is some(value) and range is some(allowed) and (value < allowed.from or value > allowed.to)
}

// A Grade's unit is a tenth of a Percent's.
internal spec fn is_within(grade: Grade, range: Range?) -> Bool {
  allowed = range else return true
  10 * allowed.from.units <= grade.units <= 10 * allowed.to.units
}

// The invoice labels each result by its name alone, so an impurity can't take the other two labels.
pub type ImpurityName = Name where not reads_as_nickel_or_moisture(it), "isn't an impurity"

// So many dollars on each dry tonne, for each step by which the cargo's grade is above a threshold.
// A part of a step counts pro rata.
pub data Rate { above: Percent, step: Step, usd_per_dry_tonne: Amount }

// The caller writes the amount, since an invoice has commas in it and a refusal doesn't.
internal fn Rate.wording(self, amount: Str) -> Text {
  "{amount} per dry t for each {short(@step)} above {short(@above)}"
}

pub type Step = Percent where it > 0

pub Contract is Json

internal spec fn Contract.calls_for(self, analyte: Analyte) -> Bool {
  match analyte {
    :nickel | :moisture => true
    :impurity(name) => any terms in @impurities { terms.name == name }
  }
}

// Whether the contract calls for this result, and gives it this tolerance.
internal spec fn Contract.allows_gap(self, analyte: Analyte, tolerance: Percent) -> Bool {
  match analyte {
    :nickel => tolerance == @nickel.tolerance
    :moisture => tolerance == @moisture.tolerance
    :impurity(name) => any terms in @impurities {
      terms.name == name and terms.tolerance == tolerance
    }
  }
}

internal spec fn Contract.gives_range(self, analyte: Analyte, range: Range) -> Bool {
  match analyte {
    :nickel => @nickel.range == range
    :moisture => @moisture.range == range
    :impurity(name) => any terms in @impurities { terms.name == name and terms.range == range }
  }
}
