// Provisional invoices, and their stand-ins.
import nickel_invoice { Cargo, Contract, Usd }
import server/scenarios
import ../../samples { buyer_of, changed, payment }
import ../main { with_tool }
import ./command {
  ending_of, expect_both_refused, expect_provisional, refusal, run_final, run_provisional,
}
import ./examples {
  contract_json, disputed_cargo, disputed_json, example_contract, loaded_cargo, settled_cargo,
  settled_json, umpired_by,
}

test "at loading, the seller's results stand in for all eight" with scenarios {
  with_tool(() => {
    expect_provisional(run_provisional(example_contract(), loaded_cargo()), [
      "Unsettled results: 8",
      "Cargo: 7,506.070 t wet = 4,950.461 t dry + 2,555.609 t water",
      "nickel 1.89545% of dry mass",
      "Total 301,525.42",
      "Advance 90% share 271,372.88",
      "Due now 271,372.88",
    ])
    expect run_final(example_contract(), loaded_cargo())
      == refusal("lot A: the buyer has no nickel result")
  })
}

test "a dispute doesn't block a provisional invoice, which credits what's paid" with scenarios {
  (paid, due) = each((20_000_000, "52,488.98"), (27_137_288, "0.00"))
  cargo = Cargo { ..disputed_cargo(), payments: [payment("TT-1", Usd.units(paid))] }
  with_tool(() => {
    expect_provisional(run_provisional(example_contract(), cargo), [
      "Unsettled results: 1",
      "nickel 1.9400 1.8100 0.0500 - 1.81000 buyer, in dispute",
      "Total 280,543.31",
      "Advance 90% share 252,488.98",
      "Due now {due}",
    ])

    blocked = run_final(example_contract(), cargo)
    expect blocked.exit_code == 1
    expect blocked == run_final(contract_json, disputed_json)
  })
}

test "one cargo can have stand-ins of every kind" with scenarios {
  var cargo = disputed_cargo()
  cargo.lots[1].seller.nickel = 1.75
  cargo.lots[0].seller.moisture = 34
  buyer_of(edit cargo.lots[0]).impurities = Map.of_pairs([("Fe", 19.5)])
  with_tool(() => {
    expect_provisional(run_provisional(example_contract(), cargo), [
      "Unsettled results: 4",
      "moisture 34.0000 33.4000 0.5000 - 34.00000 seller, in dispute",
      "Fe 18.6000 19.5000 0.5000 - 19.50000 buyer, in dispute",
      "P 0.0060 - 0.0020 - 0.00600 seller, buyer awaited",
      "nickel 1.7500 1.8100 0.0500 - 1.75000 seller, in dispute",
      "Cargo: 7,506.070 t wet = 4,906.606 t dry + 2,599.464 t water",
      "nickel 1.80265% of dry mass",
      "Total 269,741.73",
      "Advance 90% share 242,767.56",
    ])
  })
}

test "until the buyer reports, an umpire's figure is only shown" with scenarios {
  var cargo = settled_cargo()
  cargo.lots[1].buyer = none
  with_tool(() => {
    expect_provisional(run_provisional(example_contract(), cargo), [
      "nickel 1.9400 - 0.0500 1.8800 1.94000 seller, buyer awaited",
      "Total 298,441.96",
      "Advance 90% share 268,597.76",
    ])
  })
}

test "a settled cargo still gets a provisional invoice, if that's asked for" with scenarios {
  with_tool(() => {
    half = Contract { ..example_contract(), provisional_share: 50 }
    expect_provisional(run_provisional(half, settled_cargo()), [
      "Unsettled results: 0",
      "Total 289,859.07",
      "Advance 50% share 144,929.54",
    ])
  })
}

test "a negative total has no advance, and is squared up on the final invoice" with scenarios {
  var contract = Contract { ..example_contract(), provisional_share: 50 }
  contract.impurities[0].penalty.usd_per_dry_tonne = 60
  with_tool(() => {
    expect_provisional(run_provisional(contract, settled_cargo()), [
      "Total -34,587.66",
      "Advance 50% share 0.00",
      "Due now 0.00",
    ])

    paid = Cargo { ..settled_cargo(), payments: [payment("TT-1", 1000)] }
    expect ending_of(run_final(contract, paid), 1) == ["Balance owed by the seller -35,587.66"]
  })
}

test "a provisional invoice needs a share above 0, and of at most 100" with scenarios {
  with_tool(() => {
    expect run_provisional(
      Contract { ..example_contract(), provisional_share: none },
      settled_cargo(),
    ) == refusal("the contract has no provisional_share, so it allows no provisional invoice")

    (share, problem) = each(("0", "must be more than 0"), ("100.0001", "must be 0 to 100"))
    contract = changed(contract_json, ": 90", ": {share}")
    expect_both_refused(contract, settled_json, `contract: "provisional_share": ` + problem)
  })
}

test "other mistakes in the papers bar a provisional invoice too" with scenarios {
  var slipped = loaded_cargo(), incomplete = loaded_cargo(), copied = loaded_cargo()
  slipped.lots[0].seller.nickel = 18.6
  incomplete.lots[0].seller.impurities.retain((name, _) => name != "Fe")
  copied.lots[1].seller.number = "KA-1101"

  var own_umpire = umpired_by("Smelter Lab")
  own_umpire.lots[1].buyer = none
  with_tool(() => {
    expect run_provisional(example_contract(), slipped) == refusal(
      "lot A: the seller's nickel result, 18.6%, is outside the contract's range of 0.5% to 3%"
    )
    expect run_provisional(example_contract(), incomplete)
      == refusal("lot A: the seller has no Fe result")
    expect run_provisional(example_contract(), copied) == refusal(
      "certificate KA-1101 from Kendari Assay is used twice: "
        + "as the seller's for lot A, and as the seller's for lot B"
    )
    expect run_provisional(Contract { ..example_contract(), umpires: none }, own_umpire)
      == refusal("lot B: the umpire is the buyer's own laboratory, Smelter Lab, which tested lot A")
  })
}
