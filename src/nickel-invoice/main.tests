// Runs the real main on a simulated machine, and tries its exit codes. The command's other tests
// are in tests/, with a file for each subject.
import server/scenarios { run_command, start_command, write_file }
import ../samples { changed }
import ./tests/command { refusal, run_final, write_papers }
import ./tests/examples { contract_json, disputed_json, open_contract, settled_json }

pub fn with_tool(scene: fn()) { scenarios.run(main, autostart: false, scene) }

test "a dispute exits with 1, and the umpire's result unblocks the invoice" with scenarios {
  with_tool(() => {
    blocked = run_final(contract_json, disputed_json)
    expect blocked.exit_code == 1
    expect blocked.stdout.lines()[2..] == ["B    nickel    1.9400   1.8100  0.1300     0.0500"]

    final = run_final(contract_json, settled_json)
    expect final.exit_code == 0
    expect final.stdout.starts_with("FINAL INVOICE\n")
  })
}

test "a missing file is refused" with scenarios {
  with_tool(() => {
    write_file("contract", contract_json)
    expect run_command("contract x") == refusal("x: no such file or folder")
  })
}

test "a mistake in the papers is refused" with scenarios {
  (from, to, reason) = each(
    (`"B"`, `"A"`, "lot A is listed twice"),
    (`"P": 0.007`, `"S": 0.007`, "lot A: the buyer has no P result"),
    (
      "Jakarta Referee Lab",
      "Kendari Assay",
      "lot B: the umpire is the seller's own laboratory, Kendari Assay, which tested lot B",
    ),
    ("4120350", "9223372036854775807", "a weight or an amount is too large to work out"),
  )

  cargo = changed(settled_json, from, to)
  with_tool(() => { expect run_final(contract_json, cargo) == refusal(reason) })
}

test "a missing buyer's certificate is reported before any dispute" with scenarios {
  var cargo = json.decode_strict<Cargo>(each(settled_json, disputed_json))
  cargo.lots[0].buyer = none
  if each(false, true) { cargo.lots.reverse() }
  with_tool(() => {
    expect run_final(open_contract(), cargo) == refusal("lot A: the buyer has no nickel result")
  })
}

test "a cargo with no lots is refused" with scenarios {
  with_tool(() => {
    cargo = `{"barge": "BG 1", "lots": []}`
    expect run_final(contract_json, cargo) == refusal("the cargo has no lots")
  })
}

test "output that's lost exits with 3" with scenarios {
  with_tool(() => {
    write_papers(contract_json, settled_json)
    process = start_command("contract cargo")
    process.close_output()
    expect process.wait_for_exit(1m) == 3
  })
}
