// The terms that the buyer and the seller have agreed.
import json { Json }
import ./units { Name, Percent }

// Something that the laboratories test for.
pub type Analyte = nickel | moisture | impurity(Name)

pub Analyte is Shown {
  fn text(self) -> Text {
    match self {
      :nickel => "nickel"
      :moisture => "moisture"
      :impurity(name) => name
    }
  }
}

// A tolerance is the widest gap between the two parties' results that is still averaged, in
// percentage points.
pub data Contract {
  reference: Name,
  nickel: NickelTerms,
  moisture: MoistureTerms,
  impurities: List<ImpurityTerms> = [],
} where are_distinct(impurities), "an impurity is listed twice"

pub data NickelTerms { tolerance: Percent }
pub data MoistureTerms { tolerance: Percent }
pub data ImpurityTerms { name: Name, tolerance: Percent }

pub Contract is Json

fn are_distinct(impurities: [ImpurityTerms]) -> Bool {
  impurities.all(one => impurities.count(other => other.name == one.name) == 1)
}
