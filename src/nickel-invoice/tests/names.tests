// Which names read the same, and which are blank.
import json
import nickel_invoice { Cargo, Certificate, Lot }
import server/scenarios
import ../../samples { buyer_of, changed, payment }
import ../main { with_tool }
import ./command {
  ending_of, expect_both_refused, expect_both_totals, refusal, run_final, total_of,
}
import ./examples {
  contract_json, limited_contract, limited_json, paid_cargo, settled_json, umpired_json,
}

test "punctuation or a symbol doesn't make a new lot" with scenarios {
  again = each("A.", "«A»", "A™")
  var cargo = paid_cargo()
  cargo.lots[1].name = again
  with_tool(() => expect_both_refused(limited_contract(), cargo, "lot {again} is listed twice"))
}

fn run_with_lots(first: Str, second: Str) -> scenarios.CommandResult {
  cargo = changed(changed(settled_json, `"A"`, json.quote(first)), `"B"`, json.quote(second))
  run_final(contract_json, cargo)
}

test "a letter's case or a number sign doesn't make a new lot" with scenarios {
  (first, again) = each(("I", "i"), ("№ 5", "#5"))
  with_tool(() => {
    expect run_with_lots(first, again) == refusal("lot {again} is listed twice")
  })
}

test "a dotless i, or letters in place of a number sign, make a new lot" with scenarios {
  (first, second) = each(("I", "\u{131}"), ("№ 5", "No 5"))
  with_tool(() => {
    expect total_of(run_with_lots(first, second)) == "289,859.07"
  })
}

test "other punctuation doesn't make a new certificate" with scenarios {
  var cargo = paid_cargo()
  cargo.lots.push(Lot { ..cargo.lots[0], name: "C" })
  cargo.lots[2].seller.number = "KA 1101"
  buyer_of(edit cargo.lots[2]).number = "SL 7731"
  reason = "certificate KA 1101 from Kendari Assay is used twice: "
    + "as the seller's for lot A, and as the seller's for lot C"
  with_tool(() => expect_both_refused(limited_contract(), cargo, reason))
}

test "a break between digits, or another Chinese character, makes a new name" with scenarios {
  var numbered = paid_cargo(), named = paid_cargo()
  numbered.lots[0].seller.number = "KA-1101/2"
  numbered.lots[1].seller.number = "KA-11012"
  named.lots[0].name = "甲"
  named.lots[1].name = "乙"
  with_tool(() => expect_both_totals(limited_contract(), each(numbered, named), "289,859.07"))
}

test "a payment that's entered again with other punctuation is refused" with scenarios {
  again = each("TT 1", "TT1", "TT - 1", "tt/1", "TT-1.")
  var cargo = paid_cargo()
  cargo.payments.push(payment(again, 200_000))
  reason = "payment TT-1 is listed twice, the second time as '{again}'"
  with_tool(() => expect_both_refused(limited_contract(), cargo, reason))
}

test "a break between digits tells references apart, whatever its kind" with scenarios {
  var cargo = paid_cargo()
  cargo.payments += [payment("TT-1-11", 100), payment("TT-11-1", 100), payment("TT-111", 100)]
  repeated = Cargo { ..cargo, payments: cargo.payments + [payment("TT 1 / 11", 100)] }
  reason = "payment TT-1-11 is listed twice, the second time as 'TT 1 / 11'"
  with_tool(() => {
    expect ending_of(run_final(limited_contract(), cargo), 1)
      == ["Balance owed by the buyer 18,186.19"]
    expect_both_refused(limited_contract(), repeated, reason)
  })
}

test "a symbol in a laboratory's name doesn't let its certificate stand twice" with scenarios {
  (own, retyped) = each(
    ("Kendari Assay", "Kendari Assay®"),
    ("Kendari Assay", "Kendari Assay™"),
    ("Kendari Assay", "Kendari Assay℠"),
    ("Ma'ruf Lab", "Ma\u{b4}ruf Lab"),
  )

  var cargo = paid_cargo()
  cargo.lots[1].umpire = none
  cargo.lots[1].seller.laboratory = own
  cargo.lots[1].buyer = Certificate { ..cargo.lots[1].seller, laboratory: retyped }
  reason = "certificate KA-1102 from {retyped} is used twice: "
    + "as the seller's for lot B, and as the buyer's for lot B"
  with_tool(() => expect_both_refused(limited_contract(), cargo, reason))
}

test "a symbol in its name doesn't let a party's laboratory umpire" with scenarios {
  var cargo = paid_cargo()
  buyer_of(edit cargo.lots[1]).laboratory = "Jakarta Referee Lab™"
  reason =
    "lot B: the umpire is the buyer's own laboratory, Jakarta Referee Lab, " + "which tested lot B"
  with_tool(() => expect_both_refused(limited_contract(), cargo, reason))
}

test "a symbol in its name doesn't bar an agreed umpire" with scenarios {
  cargo = changed(umpired_json, "Referee Lab", "Referee Lab™")
  with_tool(() => expect_both_totals(limited_contract(), cargo, "289,859.07"))
}

test "a contract's name or reference with no letter or digit is blank" with scenarios {
  (name, path) =
    each(("NI-2027-014", "reference"), ("Fe", "impurities[0].name"), ("Makassar Lab", "umpires[1]"))

  contract = changed(limited_json, json.quote(name), each(`"-"`, `"™"`))
  with_tool(
    () => expect_both_refused(contract, umpired_json, "contract: \"{path}\": can't be blank")
  )
}

test "a cargo's name, number or reference with no letter or digit is blank" with scenarios {
  (name, path) = each(
    ("BG Sinar Laut 3001", "barge"),
    ("B", "lots[1].name"),
    ("Smelter Lab", "lots[0].buyer.laboratory"),
    ("JR-0420", "lots[1].umpire.number"),
    ("TT-2", "payments[1].reference"),
  )

  cargo = changed(umpired_json, json.quote(name), each(`"-"`, `"™"`))
  with_tool(() => expect_both_refused(limited_json, cargo, "cargo: \"{path}\": can't be blank"))
}

test "an umpire whose name shows nothing is refused" with scenarios {
  with_tool(() => {
    expect run_final(contract_json, changed(settled_json, "Jakarta Referee Lab", "\u{200e}"))
      == refusal(`cargo: "lots[1].umpire.laboratory": can't be blank`)
  })
}

test "a blank umpire can't match a blank name on the contract's list" with scenarios {
  cargo = changed(umpired_json, "Jakarta Referee Lab", "?")
  contract = changed(limited_json, `"Jakarta Referee Lab", "Makassar Lab"`, `"-"`)
  with_tool(() => {
    expect_both_refused(limited_json, cargo, `cargo: "lots[1].umpire.laboratory": can't be blank`)
    expect_both_refused(contract, cargo, `contract: "umpires[0]": can't be blank`)
  })
}

test "a lot's name can't add a line to a refusal" with scenarios {
  with_tool(() => {
    forged = `"A\nFINAL INVOICE"`
    cargo = changed(changed(settled_json, `"A"`, forged), `"B"`, forged)
    expect run_final(contract_json, cargo) == refusal(`lot A\x0aFINAL INVOICE is listed twice`)
  })
}
