// Runs the real main on a simulated machine, and tries its exit codes. The command's other tests
// are in tests/, with a file for each subject.
import server/scenarios { run_command, start_command, write_file }
import ../samples { changed }
import ./tests/command { refusal, run_final, run_provisional, write_papers }
import ./tests/examples { contract_json, disputed_json, open_contract, settled_json, umpired_json }

pub fn with_tool(scene: fn()) { scenarios.run(main, autostart: false, scene) }

test "a dispute exits with 1, and the umpire's result unblocks the invoice" with scenarios {
  with_tool(() => {
    blocked = run_final(contract_json, disputed_json)
    expect blocked.exit_code == 1
    expect blocked.stdout.lines()[2..] == ["B    nickel    1.9400   1.8100  0.1300     0.0500"]

    final = run_final(contract_json, settled_json)
    expect final.exit_code == 0
    expect final.stdout.starts_with("FINAL INVOICE\n")
  })
}

test "a missing file is refused" with scenarios {
  with_tool(() => {
    write_file("contract", contract_json)
    expect run_command("contract x") == refusal("x: no such file or folder")
  })
}

test "a mistake in the papers is refused" with scenarios {
  (from, to, reason) = each(
    (`"B"`, `"A"`, "lot A is listed twice"),
    (`"P": 0.007`, `"S": 0.007`, "lot A: the buyer has no P result"),
    (
      "Jakarta Referee Lab",
      "Kendari Assay",
      "lot B: the umpire is the seller's own laboratory, Kendari Assay, which tested lot B",
    ),
    ("4120350", "9223372036854775807", "a weight or an amount is too large to work out"),
  )

  cargo = changed(settled_json, from, to)
  with_tool(() => { expect run_final(contract_json, cargo) == refusal(reason) })
}

// One mistake of each kind, in the order in which they're looked for.
table Slip     | is_in_contract: Bool | from: Str | to: Str           | refusal_start: Str {
  lot          | false                | `"B"`     | `"A"`             | "lot A is listed twice"
  certificate  | false                | "KA-1102" | "KA-1101"         | "certificate KA-1101"
  own_umpire   | false                | "Smelter" | "Jakarta Referee" | "lot B: the umpire is"
  payment      | false                | "TT-2"    | "TT-1"            | "payment TT-1"
  other_umpire | true                 | "Jakarta" | "Bandung"         | "lot B: the umpire,"
  figure       | false                | "1.88"    | "18.8"            | "lot B: the umpire's nickel"
  threshold    | true                 | ": 18,"   | ": 0.18,"         | "the penalty threshold"
  bonus        | true                 | "[\{"     | repeated_bonus    | "a bonus is listed twice"
  result       | false                | `"P"`     | `"S"`             | "lot A: the seller has no P"
}

const repeated_bonus: Str = `[{"above": 1.8, "step": 0.1, "usd_per_dry_tonne": 3}, {`

test "of several mistakes, the first kind that's looked for is named" with scenarios {
  first = each(Slip.all)
  var contract: Text = contract_json, cargo: Text = umpired_json
  for slip in Slip.all[Int(first)..] {
    edit paper = if slip.is_in_contract { contract } else { cargo }
    paper = changed(paper, slip.from, slip.to)
  }

  with_tool(() => {
    for ran in [run_final(contract, cargo), run_provisional(contract, cargo)] {
      expect ran.exit_code == 2
      expect ran.stderr.starts_with("nickel-invoice: {first.refusal_start}")
    }
  })
}

test "a missing buyer's certificate is reported before any dispute" with scenarios {
  var cargo = json.decode_strict<Cargo>(each(settled_json, disputed_json))
  cargo.lots[0].buyer = none
  if each(false, true) { cargo.lots.reverse() }
  with_tool(() => {
    expect run_final(open_contract(), cargo) == refusal("lot A: the buyer has no nickel result")
  })
}

test "a cargo with no lots is refused" with scenarios {
  with_tool(() => {
    cargo = `{"barge": "BG 1", "lots": []}`
    expect run_final(contract_json, cargo) == refusal("the cargo has no lots")
  })
}

test "an invoice or a list of disputes that's lost exits with 3" with scenarios {
  with_tool(() => {
    write_papers(contract_json, each(settled_json, disputed_json))
    process = start_command("contract cargo")
    process.close_output()
    expect process.wait_for_exit(1m) == 3
    expect process.stderr().starts_with("nickel-invoice: the output is incomplete: ")
  })
}
