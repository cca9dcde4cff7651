// The contract's ranges, which hold both the laboratories' figures and its own terms.
import nickel_invoice { Contract, Percent, Range }
import server/scenarios
import ../../samples { buyer_of, changed }
import ../main { with_tool }
import ./command { expect_both_refused, expect_both_totals, refusal, run_final, total_of }
import ./examples {
  contract_json, disputed_cargo, limited_contract, limited_json, open_contract, paid_cargo,
  settled_cargo, settled_json, umpired_json, with_limit,
}

fn with_nickel_range(from: Percent, to: Percent) -> Contract {
  var contract = open_contract()
  contract.nickel.range = Range { from, to }
  contract
}

test "a range needs both ends, in order" with scenarios {
  range = `"from": 0.5, "to": 3`
  with_tool(() => {
    expect run_final(changed(contract_json, range, `"from": 3, "to": 0.5`), settled_json)
      == refusal(`contract: "nickel.range": from can't be above to`)
    expect run_final(changed(contract_json, range, `"from": 0.5`), settled_json)
      == refusal(`contract: "nickel.range.to": is needed`)
    expect run_final(changed(contract_json, range, `"to": 3`), settled_json)
      == refusal(`contract: "nickel.range.from": is needed`)
    expect run_final(changed(contract_json, range, `"from": 0.5, "to": 101`), settled_json)
      == refusal(`contract: "nickel.range.to": must be 0 to 100`)
    expect run_final(changed(contract_json, range, `"from": 1.86, "to": 1.86`), settled_json)
      == refusal(
        "lot A: the buyer's nickel result, 1.83%, is outside the contract's range of 1.86% to 1.86%"
      )
  })
}

test "both ends are inside a range" with scenarios {
  var exact = with_nickel_range(1.81, 1.94)
  exact.nickel.bonuses = []  // That range rules out the bonus above 1.8%.
  with_tool(() => {
    expect total_of(run_final(exact, settled_cargo())) == "280,897.49"
    expect total_of(run_final(with_nickel_range(1.8, 1.94), settled_cargo())) == "289,859.07"
    expect run_final(with_nickel_range(1.8101, 1.94), settled_cargo()) == refusal(
      "lot B: the buyer's nickel result, 1.81%, is outside the contract's range of 1.8101% to 1.94%"
    )
    expect run_final(with_nickel_range(1.8, 1.9399), settled_cargo()) == refusal(
      "lot B: the seller's nickel result, 1.94%, is outside the contract's range of 1.8% to 1.9399%"
    )
  })
}

test "an umpire's figure is held to the range, and not to the parties' results" with scenarios {
  with_tool(() => {
    slipped = changed(settled_json, "1.88", "18.8")
    expect run_final(with_nickel_range(0.5, 3), slipped) == refusal(
      "lot B: the umpire's nickel result, 18.8%, is outside the contract's range of 0.5% to 3%"
    )
    expect total_of(run_final(open_contract(), slipped)) == "2,542,664.03"

    high = changed(settled_json, "1.88", "1.97")
    expect total_of(run_final(with_nickel_range(0.5, 3), high)) == "301,844.10"
  })
}

test "a figure outside its range is reported before any dispute" with scenarios {
  var cargo = disputed_cargo(), contract = open_contract()
  contract.moisture.range = Range { from: 15, to: 55 }
  cargo.lots[0].seller.moisture = 0.331
  buyer_of(edit cargo.lots[0]).moisture = 0.334
  if each(false, true) { cargo.lots.reverse() }
  with_tool(() => {
    expect run_final(contract, cargo) == refusal(
      "lot A: the seller's moisture result, 0.331%, is outside the contract's range of 15% to 55%"
    )
  })
}

test "a figure that isn't needed is still held to its range" with scenarios {
  var contract = open_contract()
  contract.impurities[0].range = Range { from: 5, to: 50 }
  cargo = changed(settled_json, "1.88", `1.88, "impurities": { "Fe": 1.95 }`)
  with_tool(() => {
    expect run_final(contract, cargo) == refusal(
      "lot B: the umpire's Fe result, 1.95%, is outside the contract's range of 5% to 50%"
    )
  })
}

test "a nickel limit outside nickel's range is refused, before any dispute" with scenarios {
  limit: Percent = each(0.015, 0.4999, 15)
  var cargo = paid_cargo()
  if each(false, true) { cargo.lots[1].umpire = none }
  reason = "the nickel limit, {limit.text().without_trailing_zeros()}%, "
    + "is outside the contract's nickel range of 0.5% to 3%"
  with_tool(() => expect_both_refused(with_limit(limit), cargo, reason))
}

test "a threshold outside its result's range is refused" with scenarios {
  (from, to, term, range) = each(
    ("1.80", "0.018", "bonus", "nickel range of 0.5% to 3%"),
    ("1.80", "3.0001", "bonus", "nickel range of 0.5% to 3%"),
    ("18", "0.18", "penalty", "Fe range of 5% to 50%"),
  )

  contract = changed(limited_json, `"above": ` + from, `"above": ` + to)
  reason = "the {term} threshold, {to}%, is outside the contract's {range}"
  with_tool(() => expect_both_refused(contract, umpired_json, reason))
}

test "a limit or a threshold may be 0, or at either end of its range" with scenarios {
  (from, to, total) = each(
    (`"reject_below": 1.5`, `"reject_below": 0.5`, "289,859.07"),
    (`"reject_below": 1.5`, `"reject_below": 0`, "289,859.07"),
    (`"above": 1.80`, `"above": 3`, "280,897.49"),
    (`"above": 18`, `"above": 0`, "245,421.49"),
  )

  contract = changed(limited_json, from, to)
  with_tool(() => expect_both_totals(contract, paid_cargo(), total))
}

test "with no range, any threshold is priced" with scenarios {
  var contract = limited_contract()
  contract.nickel.range = none
  contract.nickel.bonuses[0].above = 0.018
  with_tool(() => expect_both_totals(contract, paid_cargo(), "553,818.30"))
}
