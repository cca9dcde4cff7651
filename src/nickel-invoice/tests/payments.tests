// Payments, and what's left to pay.
import server/scenarios { CommandResult }
import ../../samples { changed, payment, refund }
import ../main { with_tool }
import ./command { ending_of, expect_provisional, refusal, run_final, run_provisional }
import ./examples {
  contract_json, disputed_cargo, example_contract, loaded_cargo, open_contract, settled_json,
}

// Runs the command on the settled example, with these members in its list of payments.
fn run_paid(payments: Str) -> CommandResult {
  run_final(
    contract_json,
    changed(settled_json, `"lots":`, `"payments": [` + payments + `], "lots":`),
  )
}

test "the final invoice credits each payment, and says who owes the balance" with scenarios {
  with_tool(() => {
    short = run_paid(
      `{"reference": "TT-1", "usd": 200000.00}, `
        + `{"reference": "TT-2", "usd": 50000.50, "by": "buyer"}`
    )
    expect ending_of(short, 5) == [
      "Total 289,859.07",
      "Payment TT-1 from the buyer 200,000.00",
      "Payment TT-2 from the buyer 50,000.50",
      "Paid so far the buyer's less the seller's 250,000.50",
      "Balance owed by the buyer 39,858.57",
    ]

    overpaid = `{"reference": "TT-1", "usd": 300000.00}`
    expect ending_of(run_paid(overpaid), 1) == ["Balance owed by the seller -10,140.93"]

    refunded = run_paid(overpaid + `, {"reference": "RF-1", "usd": 10140.93, "by": "seller"}`)
    expect ending_of(refunded, 3) == [
      "Payment RF-1 from the seller 10,140.93",
      "Paid so far the buyer's less the seller's 289,859.07",
      "Balance nothing owed 0.00",
    ]
  })
}

test "a refund adds to what's due on a provisional invoice" with scenarios {
  var cargo = loaded_cargo()
  cargo.payments = [refund("RF-1", 1000)]
  with_tool(() => {
    expect_provisional(run_provisional(contract_json, cargo), [
      "Advance 90% share 271,372.88",
      "Payment RF-1 from the seller 1,000.00",
      "Paid so far the buyer's less the seller's -1,000.00",
      "Due now 272,372.88",
    ])
  })
}

test "an empty list of payments changes nothing" with scenarios {
  with_tool(() => {
    expect run_paid("") == run_final(contract_json, settled_json)
  })
}

test "a payment needs a reference, whole cents above zero and a party" with scenarios {
  (fields, problem) = each(
    (`"reference": "TT-1", "usd": 0`, `usd": must be more than 0`),
    (`"reference": "TT-1", "usd": -5`, `usd": must be more than 0`),
    (`"reference": "TT-1", "usd": 10.005`, `usd": must have at most 2 digits after the point`),
    (`"reference": "TT-1", "usd": 5, "by": "bank"`, `by": must be seller or buyer`),
    (`"reference": " ", "usd": 5`, `reference": can't be blank`),
    (`"usd": 5`, `reference": is needed`),
  )

  with_tool(() => {
    expect run_paid("\{{fields}}") == refusal(`cargo: "payments[0].` + problem)
  })
}

test "a repeated reference is reported before any dispute" with scenarios {
  (again, reason) = each(
    ("TT-1", "payment TT-1 is listed twice"),
    (" tt-1", "payment TT-1 is listed twice, the second time as ' tt-1'"),
  )

  var cargo = disputed_cargo()
  cargo.payments = [payment("TT-1", 100), payment(again, 5)]
  with_tool(() => {
    expect run_final(open_contract(), cargo) == refusal(reason)
    expect run_provisional(example_contract(), cargo) == refusal(reason)
  })
}
