// Lots that are below the contract's nickel limit.
import nickel_invoice { Cargo, Lot }
import server/scenarios { CommandResult }
import ../../samples { buyer_of, changed, payment }
import ../main { with_tool }
import ./command {
  ending_of, expect_both_refused, expect_lines, expect_provisional, lines_of, refusal, run_final,
  run_provisional, total_of,
}
import ./examples {
  contract_json, disputed_cargo, example_contract, loaded_cargo, settled_cargo, settled_json,
  with_limit,
}

// The lot as it would be if the parties had found 1.22% and 1.18% nickel.
fn made_poor(take lot: Lot) -> Lot {
  lot.seller.nickel = 1.22
  buyer_of(edit lot).nickel = 1.18
  lot.umpire = none
  lot
}

// The line that ends each lot that's left out, after that lot's name.
fn left_out_in(ran: CommandResult) -> List<Text> {
  var found = List<Text>()
  for section in ran.stdout.split_text("\n\n") {
    if section.lines().last() is some(last) and last.contains("nickel is below") {
      found.push("{section.cut(':').0}: {last.trim()}")
    }
  }

  found
}

test "a poor lot is rejected, and payments are credited against what's left" with scenarios {
  var cargo = settled_cargo()
  cargo.lots[1] = made_poor(cargo.lots[1])
  with_tool(() => {
    expect total_of(run_final(example_contract(), cargo)) == "234,980.19"

    ran = run_final(with_limit(1.5), cargo)
    expect left_out_in(ran) == ["Lot B: Rejected: nickel is below 1.5%"]
    expect_lines(ran, [
      "Cargo: 4,120.350 t wet = 2,750.334 t dry + 1,370.016 t water",
      "nickel 1.84500% of dry mass",
      "Left out: 3,385.720 t wet",
      "Bonus, nickel 3.00 per dry t for each 0.1% above 1.8% 3,712.95",
      "Total owed by the buyer 159,353.67",
    ])

    paid = Cargo { ..cargo, payments: [payment("TT-1", 271_372.88)] }
    expect ending_of(run_final(with_limit(1.5), paid), 1)
      == ["Balance owed by the seller -112,019.21"]
  })
}

test "a lot at the limit is accepted, and one just below it is rejected" with scenarios {
  with_tool(() => {
    expect run_final(with_limit(1.845), settled_cargo()) == run_final(contract_json, settled_json)
    expect run_provisional(with_limit(1.845), settled_cargo())
      == run_provisional(example_contract(), settled_cargo())

    ran = run_final(with_limit(1.8451), settled_cargo())
    expect left_out_in(ran) == ["Lot A: Rejected: nickel is below 1.8451%"]
    expect_lines(ran, [
      "Cargo: 3,385.720 t wet = 2,187.175 t dry + 1,198.545 t water",
      "nickel 1.88000% of dry mass",
      "Total owed by the buyer 130,509.07",
    ])
  })
}

test "the umpire's figure can reject a lot that both parties would accept" with scenarios {
  cargo = changed(settled_json, "1.88", "1.79")
  with_tool(() => {
    ran = run_final(with_limit(1.8), cargo)
    expect left_out_in(ran) == ["Lot B: Rejected: nickel is below 1.8%"]
    expect total_of(ran) == "159,353.67"
  })
}

test "a rejected lot that's listed first is shown first" with scenarios {
  var cargo = settled_cargo()
  var poor = made_poor(Lot { ..cargo.lots[0], name: "C", wet_kg: 1_000_000 })
  poor.seller.number = "KA-1103"
  buyer_of(edit poor).number = "SL-7733"
  cargo.lots.insert(0, poor)
  with_tool(() => {
    ran = run_final(with_limit(1.5), cargo)
    expect lines_of(ran)[4].starts_with("Lot C: ")
    expect left_out_in(ran) == ["Lot C: Rejected: nickel is below 1.5%"]
    expect_lines(ran, ["Left out: 1,000.000 t wet", "Total owed by the buyer 289,859.07"])
    expect total_of(run_final(example_contract(), cargo)) == "305,378.06"
  })
}

test "at loading, the seller's nickel can leave a lot out for now" with scenarios {
  with_tool(() => {
    ran = run_provisional(with_limit(1.9), loaded_cargo())
    expect left_out_in(ran) == ["Lot A: Left out for now: nickel is below 1.9%"]
    expect_provisional(ran, [
      "Total 139,092.08",
      "Advance 90% share 125,182.87",
      "Due now 125,182.87",
    ])
  })
}

test "a lot that's left out for now is accepted once the umpire reports" with scenarios {
  payments = [payment("TT-1", 271_372.88)]
  with_tool(() => {
    ran = run_provisional(with_limit(1.82), Cargo { ..disputed_cargo(), payments })
    expect left_out_in(ran) == ["Lot B: Left out for now: nickel is below 1.82%"]
    expect_provisional(ran, ["Total 159,353.67", "Advance 90% share 143,418.30", "Due now 0.00"])

    final = run_final(with_limit(1.82), Cargo { ..settled_cargo(), payments })
    expect left_out_in(final) == []
    expect ending_of(final, 1) == ["Balance owed by the buyer 18,486.19"]
  })
}

test "a cargo whose lots are all below the limit gets neither invoice" with scenarios {
  refused = refusal("the ore is below the limit of 1.89% nickel, so no dry ore is left to bill")
  with_tool(() => {
    expect run_final(with_limit(1.89), settled_cargo()) == refused
    expect run_provisional(with_limit(1.89), settled_cargo()) == refused
  })
}

test "a nickel limit is from 0 to 100, with up to four places" with scenarios {
  (limit, problem) = each(
    ("-1", "must be 0 to 100"),
    ("101", "must be 0 to 100"),
    ("1.50001", "must have at most 4 digits after the point"),
  )

  contract = changed(contract_json, `"payable"`, `"reject_below": ` + limit + `, "payable"`)
  with_tool(() => {
    expect_both_refused(contract, settled_json, `contract: "nickel.reject_below": ` + problem)
  })
}

test "a null limit is no limit" with scenarios {
  with_tool(() => {
    expect run_final(
      changed(contract_json, `"payable"`, `"reject_below": null, "payable"`),
      settled_json,
    ) == run_final(contract_json, settled_json)
  })
}
