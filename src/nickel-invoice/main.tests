// These tests run the real main on a simulated machine.
import nickel_invoice { Certificate, Lot, Percent, Range, Rate, Usd }
import server/scenarios { CommandResult, run_command, start_command, write_file }
import ../samples { Paper, buyer_of, changed, payment }

const contract_json: Str = embed "../../examples/contract.json"
const disputed_json: Str = embed "../../examples/disputed.json"
const settled_json: Str = embed "../../examples/settled.json"
const limited_json: Str = embed "../../examples/contract-with-limit.json"
const umpired_json: Str = embed "../../examples/umpired.json"

fn with_tool(scene: fn()) { scenarios.run(main, autostart: false, scene) }

fn settled_cargo() -> Cargo { json.decode_strict<Cargo>(settled_json) }

fn disputed_cargo() -> Cargo { json.decode_strict<Cargo>(disputed_json) }

// The cargo at loading, when only the seller has reported.
fn loaded_cargo() -> Cargo {
  var cargo = disputed_cargo()
  for edit lot in cargo.lots { lot.buyer = none }
  cargo
}

fn example_contract() -> Contract { json.decode_strict<Contract>(contract_json) }

fn limited_contract() -> Contract { json.decode_strict<Contract>(limited_json) }

// The settled cargo, with two payments.
fn paid_cargo() -> Cargo { json.decode_strict<Cargo>(umpired_json) }

fn umpired_by(laboratory: Str) -> Cargo {
  json.decode_strict<Cargo>(changed(settled_json, "Jakarta Referee Lab", laboratory))
}

// The example's contract without its list of umpires or its ranges.
fn open_contract() -> Contract {
  var contract = example_contract()
  contract.umpires = none
  contract.nickel.range = none
  contract.moisture.range = none
  for edit terms in contract.impurities { terms.range = none }
  contract
}

fn with_nickel_range(from: Percent, to: Percent) -> Contract {
  var contract = open_contract()
  contract.nickel.range = Range { from, to }
  contract
}

fn with_limit(limit: Percent) -> Contract {
  var contract = example_contract()
  contract.nickel.reject_below = limit
  contract
}

// The lot as it would be if the parties had found 1.22% and 1.18% nickel.
fn made_poor(take lot: Lot) -> Lot {
  lot.seller.nickel = 1.22
  buyer_of(edit lot).nickel = 1.18
  lot.umpire = none
  lot
}

fn write_papers(contract: any Paper, cargo: any Paper) {
  write_file("contract", contract.file_text())
  write_file("cargo", cargo.file_text())
}

fn run_final(contract: any Paper, cargo: any Paper) -> CommandResult {
  write_papers(contract, cargo)
  run_command("contract cargo")
}

fn run_provisional(contract: any Paper, cargo: any Paper) -> CommandResult {
  write_papers(contract, cargo)
  run_command("--provisional contract cargo")
}

// The amount on the invoice's "Total" line, or none if there's no invoice.
fn total_of(ran: CommandResult) -> Text? {
  if ran.exit_code != 0 { return none }
  lines = lines_of(ran)
  total_line = try lines.first_where(line => line.starts_with("Total "))
  total_line.words().last()
}

fn refusal(message: Str) -> CommandResult {
  CommandResult { exit_code: 2, stderr: "nickel-invoice: {message}\n" }
}

// Runs the command on the settled example, with these members in its list of payments.
fn run_paid(payments: Str) -> CommandResult {
  run_final(
    contract_json,
    changed(settled_json, `"lots":`, `"payments": [` + payments + `], "lots":`),
  )
}

// The lines that were printed, with one space between words.
fn lines_of(ran: CommandResult) -> List<Text> {
  ran.stdout.lines().map(line => line.words().list().join(" "))
}

fn ending_of(ran: CommandResult, count: Size) -> List<Text> { lines_of(ran).last_items(count) }

// Checks that the command printed a provisional invoice with these lines, in this order.
fn expect_provisional(ran: CommandResult, lines: List<Text>) {
  expect_lines(ran, lines)
  expect ran.stdout.starts_with("PROVISIONAL INVOICE\n")
}

// The line that ends each lot that's left out, after that lot's name.
fn left_out_in(ran: CommandResult) -> List<Text> {
  var found = List<Text>()
  for section in ran.stdout.split_text("\n\n") {
    if section.lines().last() is some(last) and last.contains("nickel is below") {
      found.push("{section.cut(':').0}: {last.trim()}")
    }
  }

  found
}

fn expect_lines(ran: CommandResult, lines: List<Text>) {
  expect (ran.exit_code, ran.stderr) == (0, "")
  expect lines_of(ran).filter(line => lines.has(line)) == lines
}

// Checks that both kinds of invoice are refused for this reason.
fn expect_both_refused(contract: any Paper, cargo: any Paper, reason: Str) {
  expect run_final(contract, cargo) == refusal(reason)
  expect run_provisional(contract, cargo) == refusal(reason)
}

// Checks the total on both kinds of invoice, for a cargo with payments.
fn expect_both_totals(contract: any Paper, cargo: any Paper, total: Str) {
  expect_lines(run_final(contract, cargo), ["Total {total}"])
  expect_provisional(run_provisional(contract, cargo), ["Total {total}"])
}

test "a dispute exits with 1, and the umpire's result unblocks the invoice" with scenarios {
  with_tool(() => {
    blocked = run_final(contract_json, disputed_json)
    expect blocked.exit_code == 1
    expect blocked.stdout.lines()[2..] == ["B    nickel    1.9400   1.8100  0.1300     0.0500"]

    final = run_final(contract_json, settled_json)
    expect final.exit_code == 0
    expect final.stdout.starts_with("FINAL INVOICE\n")
  })
}

test "a missing file is refused" with scenarios {
  with_tool(() => {
    write_file("contract", contract_json)
    expect run_command("contract x") == refusal("x: no such file or folder")
  })
}

test "a file that can't be read is refused, with where and why" with scenarios {
  (from, to, problem) = each(
    ("1.86", "101", `"lots[0].seller.nickel": must be 0 to 100`),
    ("1.86", "1.86001", `"lots[0].seller.nickel": must have at most 4 digits after the point`),
    ("4120350", "-1", `"lots[0].wet_kg": must be at least 0`),
    ("4120350", "4120350.5", `"lots[0].wet_kg": must be a whole number`),
    ("KA-1101", " ", `"lots[0].seller.number": can't be blank`),
    (`"umpire"`, `"umpier"`, `"lots[1]": line 27: umpier isn't allowed here. Did you mean umpire?`),
    (`"P": 0.006`, `"P": 0.006, "P": 0.06`, `"lots[0].seller.impurities.*, line 9": appears twice`),
  )

  cargo = changed(settled_json, from, to)
  with_tool(() => {
    expect run_final(contract_json, cargo) == refusal("cargo: {problem}")
  })
}

test "a mistake in the papers is refused" with scenarios {
  (from, to, reason) = each(
    (`"B"`, `"A"`, "lot A is listed twice"),
    (`"P": 0.007`, `"S": 0.007`, "lot A: the buyer has no P result"),
    (
      "Jakarta Referee Lab",
      "Kendari Assay",
      "lot B: the umpire is the seller's own laboratory, Kendari Assay, which tested lot B",
    ),
    ("4120350", "9223372036854775807", "a weight or an amount is too large to work out"),
  )

  cargo = changed(settled_json, from, to)
  with_tool(() => { expect run_final(contract_json, cargo) == refusal(reason) })
}

test "the seller's certificate can't stand in for the buyer's" with scenarios {
  (laboratory, number) = each(("Kendari Assay", "KA-1102"), ("KENDARI ASSAY.", "ka-1102"))
  var cargo = settled_cargo()
  cargo.lots[1].umpire = none
  cargo.lots[1].buyer = Certificate { ..cargo.lots[1].seller, laboratory, number }
  with_tool(() => {
    expect run_final(open_contract(), cargo) == refusal(
      "certificate {number} from {laboratory} is used twice: "
        + "as the seller's for lot B, and as the buyer's for lot B"
    )
  })
}

test "a lot that's pasted in under a new name is refused" with scenarios {
  var cargo = settled_cargo()
  cargo.lots.push(Lot { ..cargo.lots[0], name: "C" })
  with_tool(() => {
    expect run_final(open_contract(), cargo) == refusal(
      "certificate KA-1101 from Kendari Assay is used twice: "
        + "as the seller's for lot A, and as the seller's for lot C"
    )
  })
}

test "two certificates may share a number, or a laboratory" with scenarios {
  var cargo = settled_cargo()
  cargo.lots[0].seller.number = "KA-1101/1"
  cargo.lots[1].seller.number = "KA-1101/2"
  buyer_of(edit cargo.lots[0]).number = "KA-1101/1"
  buyer_of(edit cargo.lots[1]).laboratory = "Kendari Assay"
  with_tool(() => {
    expect total_of(run_final(open_contract(), cargo)) == "289,859.07"
  })
}

test "a laboratory that a party used on another lot can't umpire" with scenarios {
  var cargo = umpired_by("Kendari Assay"), contract = open_contract()
  cargo.lots[1].seller.laboratory = "Pomalaa Lab"
  if each(false, true) { cargo.lots.reverse() }
  if each(false, true) { contract.umpires = ["Kendari Assay"] }
  with_tool(() => {
    expect run_final(contract, cargo) == refusal(
      "lot B: the umpire is the seller's own laboratory, Kendari Assay, which tested lot A"
    )
  })
}

test "an umpire has to be on the contract's list, if there is one" with scenarios {
  contract = Contract { ..open_contract(), umpires: ["Makassar Lab", "jakarta referee lab."] }
  with_tool(() => {
    expect total_of(run_final(contract, settled_cargo())) == "289,859.07"
    expect run_final(contract, umpired_by("PT Kendari Assay"))
      == refusal("lot B: the umpire, PT Kendari Assay, isn't one of the contract's umpires")
    expect total_of(run_final(open_contract(), umpired_by("PT Kendari Assay"))) == "289,859.07"
  })
}

test "a list of umpires can't be empty, or have a blank name" with scenarios {
  with_tool(() => {
    expect run_final(
      changed(contract_json, `"Jakarta Referee Lab", "Makassar Lab"`, ""),
      settled_json,
    ) == refusal(`contract: "umpires": can't be empty`)
    expect run_final(
      changed(contract_json, "Makassar Lab", each("", " ", "\u{200e}")),
      settled_json,
    ) == refusal(`contract: "umpires[1]": can't be blank`)
  })
}

test "an umpire's figure is held to the range, and not to the parties' results" with scenarios {
  with_tool(() => {
    slipped = changed(settled_json, "1.88", "18.8")
    expect run_final(with_nickel_range(0.5, 3), slipped) == refusal(
      "lot B: the umpire's nickel result, 18.8%, is outside the contract's range of 0.5% to 3%"
    )
    expect total_of(run_final(open_contract(), slipped)) == "2,542,664.03"

    high = changed(settled_json, "1.88", "1.97")
    expect total_of(run_final(with_nickel_range(0.5, 3), high)) == "301,844.10"
  })
}

test "both ends are inside a range" with scenarios {
  var exact = with_nickel_range(1.81, 1.94)
  exact.nickel.bonuses = []  // That range rules out the bonus above 1.8%.
  with_tool(() => {
    expect total_of(run_final(exact, settled_cargo())) == "280,897.49"
    expect total_of(run_final(with_nickel_range(1.8, 1.94), settled_cargo())) == "289,859.07"
    expect run_final(with_nickel_range(1.8101, 1.94), settled_cargo()) == refusal(
      "lot B: the buyer's nickel result, 1.81%, is outside the contract's range of 1.8101% to 1.94%"
    )
    expect run_final(with_nickel_range(1.8, 1.9399), settled_cargo()) == refusal(
      "lot B: the seller's nickel result, 1.94%, is outside the contract's range of 1.8% to 1.9399%"
    )
  })
}

test "a range needs both ends, in order" with scenarios {
  range = `"from": 0.5, "to": 3`
  with_tool(() => {
    expect run_final(changed(contract_json, range, `"from": 3, "to": 0.5`), settled_json)
      == refusal(`contract: "nickel.range": from can't be above to`)
    expect run_final(changed(contract_json, range, `"from": 0.5`), settled_json)
      == refusal(`contract: "nickel.range.to": is needed`)
    expect run_final(changed(contract_json, range, `"to": 3`), settled_json)
      == refusal(`contract: "nickel.range.from": is needed`)
    expect run_final(changed(contract_json, range, `"from": 0.5, "to": 101`), settled_json)
      == refusal(`contract: "nickel.range.to": must be 0 to 100`)
    expect run_final(changed(contract_json, range, `"from": 1.86, "to": 1.86`), settled_json)
      == refusal(
        "lot A: the buyer's nickel result, 1.83%, is outside the contract's range of 1.86% to 1.86%"
      )
  })
}

test "a figure outside its range is reported before any dispute" with scenarios {
  var cargo = disputed_cargo(), contract = open_contract()
  contract.moisture.range = Range { from: 15, to: 55 }
  cargo.lots[0].seller.moisture = 0.331
  buyer_of(edit cargo.lots[0]).moisture = 0.334
  if each(false, true) { cargo.lots.reverse() }
  with_tool(() => {
    expect run_final(contract, cargo) == refusal(
      "lot A: the seller's moisture result, 0.331%, is outside the contract's range of 15% to 55%"
    )
  })
}

test "a figure that isn't needed is still held to its range" with scenarios {
  var contract = open_contract()
  contract.impurities[0].range = Range { from: 5, to: 50 }
  cargo = changed(settled_json, "1.88", `1.88, "impurities": { "Fe": 1.95 }`)
  with_tool(() => {
    expect run_final(contract, cargo) == refusal(
      "lot B: the umpire's Fe result, 1.95%, is outside the contract's range of 5% to 50%"
    )
  })
}

test "a certificate with two figures for one impurity is refused" with scenarios {
  with_tool(() => {
    expect run_final(contract_json, changed(settled_json, `"Fe": 18.90`, `"Fe": 18.90, "Fe ": 40`))
      == refusal(`cargo: "lots[0].buyer.impurities": an impurity is listed twice`)
  })
}

test "an umpire whose name shows nothing is refused" with scenarios {
  with_tool(() => {
    expect run_final(contract_json, changed(settled_json, "Jakarta Referee Lab", "\u{200e}"))
      == refusal(`cargo: "lots[1].umpire.laboratory": can't be blank`)
  })
}

test "the final invoice credits each payment, and says who owes the balance" with scenarios {
  with_tool(() => {
    short = run_paid(
      `{"reference": "TT-1", "usd": 200000.00}, `
        + `{"reference": "TT-2", "usd": 50000.50, "by": "buyer"}`
    )
    expect ending_of(short, 5) == [
      "Total 289,859.07",
      "Payment TT-1 from the buyer 200,000.00",
      "Payment TT-2 from the buyer 50,000.50",
      "Paid so far the buyer's less the seller's 250,000.50",
      "Balance owed by the buyer 39,858.57",
    ]

    overpaid = `{"reference": "TT-1", "usd": 300000.00}`
    expect ending_of(run_paid(overpaid), 1) == ["Balance owed by the seller -10,140.93"]

    refunded = run_paid(overpaid + `, {"reference": "RF-1", "usd": 10140.93, "by": "seller"}`)
    expect ending_of(refunded, 3) == [
      "Payment RF-1 from the seller 10,140.93",
      "Paid so far the buyer's less the seller's 289,859.07",
      "Balance nothing owed 0.00",
    ]
  })
}

test "an empty list of payments changes nothing" with scenarios {
  with_tool(() => {
    expect run_paid("") == run_final(contract_json, settled_json)
  })
}

test "a payment needs a reference, whole cents above zero and a party" with scenarios {
  (fields, problem) = each(
    (`"reference": "TT-1", "usd": 0`, `usd": must be more than 0`),
    (`"reference": "TT-1", "usd": -5`, `usd": must be more than 0`),
    (`"reference": "TT-1", "usd": 10.005`, `usd": must have at most 2 digits after the point`),
    (`"reference": "TT-1", "usd": 5, "by": "bank"`, `by": must be seller or buyer`),
    (`"reference": " ", "usd": 5`, `reference": can't be blank`),
    (`"usd": 5`, `reference": is needed`),
  )

  with_tool(() => {
    expect run_paid("\{{fields}}") == refusal(`cargo: "payments[0].` + problem)
  })
}

test "a repeated reference is reported before any dispute" with scenarios {
  (again, reason) = each(
    ("TT-1", "payment TT-1 is listed twice"),
    (" tt-1", "payment TT-1 is listed twice, the second time as ' tt-1'"),
  )

  var cargo = disputed_cargo()
  cargo.payments = [payment("TT-1", 100), payment(again, 5)]
  with_tool(() => {
    expect run_final(open_contract(), cargo) == refusal(reason)
    expect run_provisional(example_contract(), cargo) == refusal(reason)
  })
}

test "a missing buyer's certificate is reported before any dispute" with scenarios {
  var cargo = json.decode_strict<Cargo>(each(settled_json, disputed_json))
  cargo.lots[0].buyer = none
  if each(false, true) { cargo.lots.reverse() }
  with_tool(() => {
    expect run_final(open_contract(), cargo) == refusal("lot A: the buyer has no nickel result")
  })
}

test "at loading, the seller's results stand in for all eight" with scenarios {
  with_tool(() => {
    expect_provisional(run_provisional(example_contract(), loaded_cargo()), [
      "Unsettled results: 8",
      "Cargo: 7,506.070 t wet = 4,950.461 t dry + 2,555.609 t water",
      "nickel 1.89545% of dry mass",
      "Total 301,525.42",
      "Advance 90% share 271,372.88",
      "Due now 271,372.88",
    ])
    expect run_final(example_contract(), loaded_cargo())
      == refusal("lot A: the buyer has no nickel result")
  })
}

test "a dispute doesn't block a provisional invoice, which credits what's paid" with scenarios {
  (paid, due) = each((20_000_000, "52,488.98"), (27_137_288, "0.00"))
  cargo = Cargo { ..disputed_cargo(), payments: [payment("TT-1", Usd.units(paid))] }
  with_tool(() => {
    expect_provisional(run_provisional(example_contract(), cargo), [
      "Unsettled results: 1",
      "nickel 1.9400 1.8100 0.0500 - 1.81000 buyer, in dispute",
      "Total 280,543.31",
      "Advance 90% share 252,488.98",
      "Due now {due}",
    ])

    blocked = run_final(example_contract(), cargo)
    expect blocked.exit_code == 1
    expect blocked == run_final(contract_json, disputed_json)
  })
}

test "one cargo can have stand-ins of every kind" with scenarios {
  var cargo = disputed_cargo()
  cargo.lots[1].seller.nickel = 1.75
  cargo.lots[0].seller.moisture = 34
  buyer_of(edit cargo.lots[0]).impurities = Map.of_pairs([("Fe", 19.5)])
  with_tool(() => {
    expect_provisional(run_provisional(example_contract(), cargo), [
      "Unsettled results: 4",
      "moisture 34.0000 33.4000 0.5000 - 34.00000 seller, in dispute",
      "Fe 18.6000 19.5000 0.5000 - 19.50000 buyer, in dispute",
      "P 0.0060 - 0.0020 - 0.00600 seller, buyer awaited",
      "nickel 1.7500 1.8100 0.0500 - 1.75000 seller, in dispute",
      "Cargo: 7,506.070 t wet = 4,906.606 t dry + 2,599.464 t water",
      "nickel 1.80265% of dry mass",
      "Total 269,741.73",
      "Advance 90% share 242,767.56",
    ])
  })
}

test "until the buyer reports, an umpire's figure is only shown" with scenarios {
  var cargo = settled_cargo()
  cargo.lots[1].buyer = none
  with_tool(() => {
    expect_provisional(run_provisional(example_contract(), cargo), [
      "nickel 1.9400 - 0.0500 1.8800 1.94000 seller, buyer awaited",
      "Total 298,441.96",
      "Advance 90% share 268,597.76",
    ])
  })
}

test "a settled cargo still gets a provisional invoice, if that's asked for" with scenarios {
  with_tool(() => {
    half = Contract { ..example_contract(), provisional_share: 50 }
    expect_provisional(run_provisional(half, settled_cargo()), [
      "Unsettled results: 0",
      "Total 289,859.07",
      "Advance 50% share 144,929.54",
    ])
  })
}

test "a negative total has no advance, and is squared up on the final invoice" with scenarios {
  var contract = Contract { ..example_contract(), provisional_share: 50 }
  contract.impurities[0].penalty.usd_per_dry_tonne = 60
  with_tool(() => {
    expect_provisional(run_provisional(contract, settled_cargo()), [
      "Total -34,587.66",
      "Advance 50% share 0.00",
      "Due now 0.00",
    ])

    paid = Cargo { ..settled_cargo(), payments: [payment("TT-1", 1000)] }
    expect ending_of(run_final(contract, paid), 1) == ["Balance owed by the seller -35,587.66"]
  })
}

test "a provisional invoice needs a share above 0, and of at most 100" with scenarios {
  with_tool(() => {
    expect run_provisional(
      Contract { ..example_contract(), provisional_share: none },
      settled_cargo(),
    ) == refusal("the contract has no provisional_share, so it allows no provisional invoice")

    (share, problem) = each(("0", "must be more than 0"), ("100.0001", "must be 0 to 100"))
    contract = changed(contract_json, ": 90", ": {share}")
    expect_both_refused(contract, settled_json, `contract: "provisional_share": ` + problem)
  })
}

test "other mistakes in the papers bar a provisional invoice too" with scenarios {
  var slipped = loaded_cargo(), incomplete = loaded_cargo(), copied = loaded_cargo()
  slipped.lots[0].seller.nickel = 18.6
  incomplete.lots[0].seller.impurities.retain((name, _) => name != "Fe")
  copied.lots[1].seller.number = "KA-1101"

  var own_umpire = umpired_by("Smelter Lab")
  own_umpire.lots[1].buyer = none
  with_tool(() => {
    expect run_provisional(example_contract(), slipped) == refusal(
      "lot A: the seller's nickel result, 18.6%, is outside the contract's range of 0.5% to 3%"
    )
    expect run_provisional(example_contract(), incomplete)
      == refusal("lot A: the seller has no Fe result")
    expect run_provisional(example_contract(), copied) == refusal(
      "certificate KA-1101 from Kendari Assay is used twice: "
        + "as the seller's for lot A, and as the seller's for lot B"
    )
    expect run_provisional(Contract { ..example_contract(), umpires: none }, own_umpire)
      == refusal("lot B: the umpire is the buyer's own laboratory, Smelter Lab, which tested lot A")
  })
}

test "a poor lot is rejected, and payments are credited against what's left" with scenarios {
  var cargo = settled_cargo()
  cargo.lots[1] = made_poor(cargo.lots[1])
  with_tool(() => {
    expect total_of(run_final(example_contract(), cargo)) == "234,980.19"

    ran = run_final(with_limit(1.5), cargo)
    expect left_out_in(ran) == ["Lot B: Rejected: nickel is below 1.5%"]
    expect_lines(ran, [
      "Cargo: 4,120.350 t wet = 2,750.334 t dry + 1,370.016 t water",
      "nickel 1.84500% of dry mass",
      "Left out: 3,385.720 t wet",
      "Bonus, nickel 3.00 per dry t for each 0.1% above 1.8% 3,712.95",
      "Total owed by the buyer 159,353.67",
    ])

    paid = Cargo { ..cargo, payments: [payment("TT-1", 271_372.88)] }
    expect ending_of(run_final(with_limit(1.5), paid), 1)
      == ["Balance owed by the seller -112,019.21"]
  })
}

test "a lot at the limit is accepted, and one just below it is rejected" with scenarios {
  with_tool(() => {
    expect run_final(with_limit(1.845), settled_cargo()) == run_final(contract_json, settled_json)
    expect run_provisional(with_limit(1.845), settled_cargo())
      == run_provisional(example_contract(), settled_cargo())

    ran = run_final(with_limit(1.8451), settled_cargo())
    expect left_out_in(ran) == ["Lot A: Rejected: nickel is below 1.8451%"]
    expect_lines(ran, [
      "Cargo: 3,385.720 t wet = 2,187.175 t dry + 1,198.545 t water",
      "nickel 1.88000% of dry mass",
      "Total owed by the buyer 130,509.07",
    ])
  })
}

test "the umpire's figure can reject a lot that both parties would accept" with scenarios {
  cargo = changed(settled_json, "1.88", "1.79")
  with_tool(() => {
    ran = run_final(with_limit(1.8), cargo)
    expect left_out_in(ran) == ["Lot B: Rejected: nickel is below 1.8%"]
    expect total_of(ran) == "159,353.67"
  })
}

test "a rejected lot that's listed first is shown first" with scenarios {
  var cargo = settled_cargo()
  var poor = made_poor(Lot { ..cargo.lots[0], name: "C", wet_kg: 1_000_000 })
  poor.seller.number = "KA-1103"
  buyer_of(edit poor).number = "SL-7733"
  cargo.lots.insert(0, poor)
  with_tool(() => {
    ran = run_final(with_limit(1.5), cargo)
    expect lines_of(ran)[4].starts_with("Lot C: ")
    expect left_out_in(ran) == ["Lot C: Rejected: nickel is below 1.5%"]
    expect_lines(ran, ["Left out: 1,000.000 t wet", "Total owed by the buyer 289,859.07"])
    expect total_of(run_final(example_contract(), cargo)) == "305,378.06"
  })
}

test "at loading, the seller's nickel can leave a lot out for now" with scenarios {
  with_tool(() => {
    ran = run_provisional(with_limit(1.9), loaded_cargo())
    expect left_out_in(ran) == ["Lot A: Left out for now: nickel is below 1.9%"]
    expect_provisional(ran, [
      "Total 139,092.08",
      "Advance 90% share 125,182.87",
      "Due now 125,182.87",
    ])
  })
}

test "a lot that's left out for now is accepted once the umpire reports" with scenarios {
  payments = [payment("TT-1", 271_372.88)]
  with_tool(() => {
    ran = run_provisional(with_limit(1.82), Cargo { ..disputed_cargo(), payments })
    expect left_out_in(ran) == ["Lot B: Left out for now: nickel is below 1.82%"]
    expect_provisional(ran, ["Total 159,353.67", "Advance 90% share 143,418.30", "Due now 0.00"])

    final = run_final(with_limit(1.82), Cargo { ..settled_cargo(), payments })
    expect left_out_in(final) == []
    expect ending_of(final, 1) == ["Balance owed by the buyer 18,486.19"]
  })
}

test "a cargo whose lots are all below the limit gets neither invoice" with scenarios {
  refused = refusal("the ore is below the limit of 1.89% nickel, so no dry ore is left to bill")
  with_tool(() => {
    expect run_final(with_limit(1.89), settled_cargo()) == refused
    expect run_provisional(with_limit(1.89), settled_cargo()) == refused
  })
}

test "a nickel limit is from 0 to 100, with up to four places" with scenarios {
  (limit, problem) = each(
    ("-1", "must be 0 to 100"),
    ("101", "must be 0 to 100"),
    ("1.50001", "must have at most 4 digits after the point"),
  )

  contract = changed(contract_json, `"payable"`, `"reject_below": ` + limit + `, "payable"`)
  with_tool(() => {
    expect_both_refused(contract, settled_json, `contract: "nickel.reject_below": ` + problem)
  })
}

test "a null limit is no limit" with scenarios {
  with_tool(() => {
    expect run_final(
      changed(contract_json, `"payable"`, `"reject_below": null, "payable"`),
      settled_json,
    ) == run_final(contract_json, settled_json)
  })
}

test "a symbol in a laboratory's name doesn't let its certificate stand twice" with scenarios {
  (own, retyped) = each(
    ("Kendari Assay", "Kendari Assay®"),
    ("Kendari Assay", "Kendari Assay™"),
    ("Kendari Assay", "Kendari Assay℠"),
    ("Ma'ruf Lab", "Ma\u{b4}ruf Lab"),
  )

  var cargo = paid_cargo()
  cargo.lots[1].umpire = none
  cargo.lots[1].seller.laboratory = own
  cargo.lots[1].buyer = Certificate { ..cargo.lots[1].seller, laboratory: retyped }
  reason = "certificate KA-1102 from {retyped} is used twice: "
    + "as the seller's for lot B, and as the buyer's for lot B"
  with_tool(() => expect_both_refused(limited_contract(), cargo, reason))
}

test "a symbol in its name doesn't let a party's laboratory umpire" with scenarios {
  var cargo = paid_cargo()
  buyer_of(edit cargo.lots[1]).laboratory = "Jakarta Referee Lab™"
  reason =
    "lot B: the umpire is the buyer's own laboratory, Jakarta Referee Lab, " + "which tested lot B"
  with_tool(() => expect_both_refused(limited_contract(), cargo, reason))
}

test "a symbol in its name doesn't bar an agreed umpire" with scenarios {
  cargo = changed(umpired_json, "Referee Lab", "Referee Lab™")
  with_tool(() => expect_both_totals(limited_contract(), cargo, "289,859.07"))
}

test "a payment that's entered again with other punctuation is refused" with scenarios {
  again = each("TT 1", "TT1", "TT - 1", "tt/1", "TT-1.")
  var cargo = paid_cargo()
  cargo.payments.push(payment(again, 200_000))
  reason = "payment TT-1 is listed twice, the second time as '{again}'"
  with_tool(() => expect_both_refused(limited_contract(), cargo, reason))
}

test "a break between digits tells references apart, whatever its kind" with scenarios {
  var cargo = paid_cargo()
  cargo.payments += [payment("TT-1-11", 100), payment("TT-11-1", 100), payment("TT-111", 100)]
  repeated = Cargo { ..cargo, payments: cargo.payments + [payment("TT 1 / 11", 100)] }
  reason = "payment TT-1-11 is listed twice, the second time as 'TT 1 / 11'"
  with_tool(() => {
    expect ending_of(run_final(limited_contract(), cargo), 1)
      == ["Balance owed by the buyer 18,186.19"]
    expect_both_refused(limited_contract(), repeated, reason)
  })
}

test "punctuation or a symbol doesn't make a new lot" with scenarios {
  again = each("A.", "«A»", "A™")
  var cargo = paid_cargo()
  cargo.lots[1].name = again
  with_tool(() => expect_both_refused(limited_contract(), cargo, "lot {again} is listed twice"))
}

test "other punctuation doesn't make a new certificate" with scenarios {
  var cargo = paid_cargo()
  cargo.lots.push(Lot { ..cargo.lots[0], name: "C" })
  cargo.lots[2].seller.number = "KA 1101"
  buyer_of(edit cargo.lots[2]).number = "SL 7731"
  reason = "certificate KA 1101 from Kendari Assay is used twice: "
    + "as the seller's for lot A, and as the seller's for lot C"
  with_tool(() => expect_both_refused(limited_contract(), cargo, reason))
}

test "a break between digits, or another Chinese character, makes a new name" with scenarios {
  var numbered = paid_cargo(), named = paid_cargo()
  numbered.lots[0].seller.number = "KA-1101/2"
  numbered.lots[1].seller.number = "KA-11012"
  named.lots[0].name = "甲"
  named.lots[1].name = "乙"
  with_tool(() => expect_both_totals(limited_contract(), each(numbered, named), "289,859.07"))
}

test "a contract's name or reference with no letter or digit is blank" with scenarios {
  (name, path) =
    each(("NI-2027-014", "reference"), ("Fe", "impurities[0].name"), ("Makassar Lab", "umpires[1]"))

  contract = changed(limited_json, json.quote(name), each(`"-"`, `"™"`))
  with_tool(
    () => expect_both_refused(contract, umpired_json, "contract: \"{path}\": can't be blank")
  )
}

test "a cargo's name, number or reference with no letter or digit is blank" with scenarios {
  (name, path) = each(
    ("BG Sinar Laut 3001", "barge"),
    ("B", "lots[1].name"),
    ("Smelter Lab", "lots[0].buyer.laboratory"),
    ("JR-0420", "lots[1].umpire.number"),
    ("TT-2", "payments[1].reference"),
  )

  cargo = changed(umpired_json, json.quote(name), each(`"-"`, `"™"`))
  with_tool(() => expect_both_refused(limited_json, cargo, "cargo: \"{path}\": can't be blank"))
}

test "a blank umpire can't match a blank name on the contract's list" with scenarios {
  cargo = changed(umpired_json, "Jakarta Referee Lab", "?")
  contract = changed(limited_json, `"Jakarta Referee Lab", "Makassar Lab"`, `"-"`)
  with_tool(() => {
    expect_both_refused(limited_json, cargo, `cargo: "lots[1].umpire.laboratory": can't be blank`)
    expect_both_refused(contract, cargo, `contract: "umpires[0]": can't be blank`)
  })
}

const overlong_amounts: List<Text> = [
  "200.000",
  "200000.000",
  "16.250",
  "3.000",
  "0.500",
  "1.0000",
  `"200.000"`,
  `"200\u002e000"`,
  "2.000e5",
]

test "a payment with more than two digits after the point is refused" with scenarios {
  (amount, path) = each(("200000.00", "payments[0].usd"), ("71372.88", "payments[1].usd"))
  reason = "cargo: \"{path}\": must have at most 2 digits after the point"
  with_tool(() => {
    for typed in overlong_amounts {
      expect_both_refused(limited_json, changed(umpired_json, amount, typed), reason)
    }
  })
}

test "a price or a rate with more than two digits after the point is refused" with scenarios {
  (amount, path) = each(
    ("16250.00", "nickel.usd_per_tonne"),
    ("3.00", "nickel.bonuses[0].usd_per_dry_tonne"),
    ("0.50", "impurities[0].penalty.usd_per_dry_tonne"),
    ("0.20", "impurities[1].penalty.usd_per_dry_tonne"),
  )

  reason = "contract: \"{path}\": must have at most 2 digits after the point"
  with_tool(() => {
    for typed in overlong_amounts {
      expect_both_refused(changed(limited_json, amount, typed), umpired_json, reason)
    }
  })
}

test "an amount may have fewer digits after the point, and a result more" with scenarios {
  (from, to, balance) = each(
    ("200000.00", "200000", "18,486.19"),
    ("200000.00", "200000.0", "18,486.19"),
    ("200000.00", "2e5", "18,486.19"),
    ("200000.00", "2.00E+05", "18,486.19"),
    ("200000.00", `"200000.00"`, "18,486.19"),
    ("200000.00", "200.00", "218,286.19"),
    ("1.86", "1.860", "18,486.19"),
    ("TT-1", "200.000", "18,486.19"),
    (`"P": 0.006`, `"P": 0.006, "usd": 0.001`, "18,486.19"),
  )

  with_tool(() => {
    ran = run_final(limited_json, changed(umpired_json, from, to))
    expect_lines(ran, ["Total 289,859.07", "Balance owed by the buyer {balance}"])
  })
}

test "a threshold may have more than two digits after the point" with scenarios {
  with_tool(() => {
    ran = run_final(changed(limited_json, "1.80", "1.800000"), umpired_json)
    expect_lines(ran, ["Total 289,859.07", "Balance owed by the buyer 18,486.19"])
  })
}

test "a nickel limit outside nickel's range is refused, before any dispute" with scenarios {
  limit: Percent = each(0.015, 0.4999, 15)
  var cargo = paid_cargo()
  if each(false, true) { cargo.lots[1].umpire = none }
  reason = "the nickel limit, {limit.text().without_trailing_zeros()}%, "
    + "is outside the contract's nickel range of 0.5% to 3%"
  with_tool(() => expect_both_refused(with_limit(limit), cargo, reason))
}

test "a threshold outside its result's range is refused" with scenarios {
  (from, to, term, range) = each(
    ("1.80", "0.018", "bonus", "nickel range of 0.5% to 3%"),
    ("1.80", "3.0001", "bonus", "nickel range of 0.5% to 3%"),
    ("18", "0.18", "penalty", "Fe range of 5% to 50%"),
  )

  contract = changed(limited_json, `"above": ` + from, `"above": ` + to)
  reason = "the {term} threshold, {to}%, is outside the contract's {range}"
  with_tool(() => expect_both_refused(contract, umpired_json, reason))
}

test "a limit or a threshold may be 0, or at either end of its range" with scenarios {
  (from, to, total) = each(
    (`"reject_below": 1.5`, `"reject_below": 0.5`, "289,859.07"),
    (`"reject_below": 1.5`, `"reject_below": 0`, "289,859.07"),
    (`"above": 1.80`, `"above": 3`, "280,897.49"),
    (`"above": 18`, `"above": 0`, "245,421.49"),
  )

  contract = changed(limited_json, from, to)
  with_tool(() => expect_both_totals(contract, paid_cargo(), total))
}

test "with no range, any threshold is priced" with scenarios {
  var contract = limited_contract()
  contract.nickel.range = none
  contract.nickel.bonuses[0].above = 0.018
  with_tool(() => expect_both_totals(contract, paid_cargo(), "553,818.30"))
}

test "a repeated bonus is refused, wherever it stands and before any dispute" with scenarios {
  again = `{"above": 1.8, "step": 0.1, "usd_per_dry_tonne": 3}`
  added = each(again, changed(again, "3", "1") + ", " + again)
  contract = changed(limited_json, "3.00 }", "3.00 }, " + added)
  reason = "a bonus is listed twice: 3.00 per dry t for each 0.1% above 1.8%"
  with_tool(() => expect_both_refused(contract, each(paid_cargo(), disputed_cargo()), reason))
}

test "bonuses that differ in their amount, step or threshold add up" with scenarios {
  var contract = limited_contract()
  first = contract.nickel.bonuses[0]
  (second, total) = each(
    (Rate { ..first, usd_per_dry_tonne: 1 }, "292,846.26"),
    (Rate { ..first, step: 0.3 }, "292,846.26"),
    (Rate { ..first, above: 2 }, "289,859.07"),
  )

  contract.nickel.bonuses.push(second)
  with_tool(() => expect_both_totals(contract, paid_cargo(), total))
}

test "a cargo with no lots is refused" with scenarios {
  with_tool(() => {
    cargo = `{"barge": "BG 1", "lots": []}`
    expect run_final(contract_json, cargo) == refusal("the cargo has no lots")
  })
}

test "a lot's name can't add a line to a refusal" with scenarios {
  with_tool(() => {
    forged = `"A\nFINAL INVOICE"`
    cargo = changed(changed(settled_json, `"A"`, forged), `"B"`, forged)
    expect run_final(contract_json, cargo) == refusal(`lot A\x0aFINAL INVOICE is listed twice`)
  })
}

test "output that's lost exits with 3" with scenarios {
  with_tool(() => {
    write_papers(contract_json, settled_json)
    process = start_command("contract cargo")
    process.close_output()
    expect process.wait_for_exit(1m) == 3
  })
}

// Changes one byte of the cargo, or truncates it there.
test "a damaged cargo is invoiced or refused, and never panics" (position: u16, new_byte: u8?) {
  var damaged = copy settled_json.bytes
  index = Int(position) % damaged.size
  if new_byte is some(byte) { damaged[index] = byte } else { damaged.truncate(index) }
  contract = example_contract()
  issued = Invoice.issue(contract, json.decode_strict<Cargo>(damaged)) catch _ { return }
  expect invoice_text(issued).starts_with("FINAL INVOICE\n")
}
