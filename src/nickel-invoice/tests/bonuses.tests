// Bonuses add up, unless one is repeated.
import nickel_invoice { Rate }
import server/scenarios
import ../../samples { changed }
import ../main { with_tool }
import ./command { expect_both_refused, expect_both_totals, run_final, total_of }
import ./examples {
  contract_json, disputed_cargo, limited_contract, limited_json, paid_cargo, settled_json,
}

test "bonuses that differ in their amount, step or threshold add up" with scenarios {
  var contract = limited_contract()
  first = contract.nickel.bonuses[0]
  (second, total) = each(
    (Rate { ..first, usd_per_dry_tonne: 1 }, "292,846.26"),
    (Rate { ..first, step: 0.3 }, "292,846.26"),
    (Rate { ..first, above: 2 }, "289,859.07"),
  )

  contract.nickel.bonuses.push(second)
  with_tool(() => expect_both_totals(contract, paid_cargo(), total))
}

test "a repeated bonus is refused, wherever it stands and before any dispute" with scenarios {
  again = `{"above": 1.8, "step": 0.1, "usd_per_dry_tonne": 3}`
  added = each(again, changed(again, "3", "1") + ", " + again)
  contract = changed(limited_json, "3.00 }", "3.00 }, " + added)
  reason = "a bonus is listed twice: 3.00 per dry t for each 0.1% above 1.8%"
  with_tool(() => expect_both_refused(contract, each(paid_cargo(), disputed_cargo()), reason))
}

// The example's contract, with these bonuses after its own.
fn with_bonuses(added: Str) -> Text { changed(contract_json, "3.00 }", "3.00 }, {added}") }

test "a bonus of nothing adds nothing, and still can't be repeated" with scenarios {
  bonus = `{"above": 2, "step": 0.1, "usd_per_dry_tonne": 0}`
  reason = "a bonus is listed twice: 0.00 per dry t for each 0.1% above 2%"
  with_tool(() => {
    expect total_of(run_final(with_bonuses(bonus), settled_json)) == "289,859.07"
    expect_both_refused(with_bonuses("{bonus}, {bonus}"), settled_json, reason)
  })
}

test "a bonus's amount has commas on the invoice, and none in a refusal" with scenarios {
  bonus = `{"above": 2, "step": 0.1, "usd_per_dry_tonne": 1000}`
  reason = "a bonus is listed twice: 1000.00 per dry t for each 0.1% above 2%"
  with_tool(() => {
    expect run_final(with_bonuses(bonus), settled_json).stdout.contains(" 1,000.00 per dry t ")
    expect_both_refused(with_bonuses("{bonus}, {bonus}"), settled_json, reason)
  })
}
