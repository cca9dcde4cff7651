// Which of a certificate's impurities count.
import server/scenarios
import ../../samples { changed }
import ../main { with_tool }
import ./command {
  ending_of, expect_provisional, lines_of, refusal, run_final, run_provisional, total_of,
}
import ./examples { contract_json, settled_json }

test "a certificate with two figures for one impurity is refused" with scenarios {
  with_tool(() => {
    expect run_final(contract_json, changed(settled_json, `"Fe": 18.90`, `"Fe": 18.90, "Fe ": 40`))
      == refusal(`cargo: "lots[0].buyer.impurities": an impurity is listed twice`)
  })
}

test "an impurity under another spelling counts as not reported" with scenarios {
  cargo = changed(settled_json, `"Fe": 18.90`, `"FE": 18.90`)
  with_tool(() => {
    expect run_final(contract_json, cargo) == refusal("lot A: the buyer has no Fe result")
    expect_provisional(run_provisional(contract_json, cargo), [
      "Unsettled results: 1",
      "Fe 18.6000 - 0.5000 - 18.60000 seller, buyer awaited",
      "Total 290,065.36",
      "Advance 90% share 261,058.82",
    ])
  })
}

// Lot A's seller also reports cobalt, which the contract doesn't list.
fn run_with_cobalt(figure: Str) -> scenarios.CommandResult {
  run_final(contract_json, changed(settled_json, `"P": 0.006`, `"P": 0.006, "Co": ` + figure))
}

test "an unlisted impurity isn't priced, but has to be a percentage" with scenarios {
  field = `cargo: "lots[0].seller.impurities.*, line 9"`
  with_tool(() => {
    expect total_of(run_with_cobalt("99.9999")) == "289,859.07"
    expect run_with_cobalt("0.05001")
      == refusal("{field}: must have at most 4 digits after the point")
    expect run_with_cobalt("101") == refusal("{field}: must be 0 to 100")
  })
}

// Cuts out the text from `start` to the next `end`, including both.
fn without(paper: Str, start: Str, end: Str) -> Text {
  (before, rest) = paper.cut_text(start)
  before + (rest?.cut_text(end).1 else panic("the paper has that text"))
}

test "a contract with no impurities or bonuses prices only the nickel" with scenarios {
  contract = changed(contract_json, `"payable": 19,`, `"payable": 19`)
  bare = without(without(contract, `"bonuses"`, "]"), `"impurities"`, "],")
  with_tool(() => {
    ran = run_final(bare, settled_json)
    expect not lines_of(ran).any(line => line.starts_with("Fe ") or line.starts_with("P "))
    expect ending_of(ran, 3) == [
      "Price in US dollars",
      "Contained nickel 91.862 t at 16,250.00 per t, 19% payable 283,623.93",
      "Total owed by the buyer 283,623.93",
    ]
  })
}
