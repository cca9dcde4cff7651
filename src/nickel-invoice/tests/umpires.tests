// Which laboratories may umpire.
import nickel_invoice { Contract }
import server/scenarios
import ../../samples { changed }
import ../main { with_tool }
import ./command { refusal, run_final, total_of }
import ./examples { contract_json, open_contract, settled_cargo, settled_json, umpired_by }

test "a laboratory that a party used on another lot can't umpire" with scenarios {
  var cargo = umpired_by("Kendari Assay"), contract = open_contract()
  cargo.lots[1].seller.laboratory = "Pomalaa Lab"
  if each(false, true) { cargo.lots.reverse() }
  if each(false, true) { contract.umpires = ["Kendari Assay"] }
  with_tool(() => {
    expect run_final(contract, cargo) == refusal(
      "lot B: the umpire is the seller's own laboratory, Kendari Assay, which tested lot A"
    )
  })
}

test "an umpire has to be on the contract's list, if there is one" with scenarios {
  contract = Contract { ..open_contract(), umpires: ["Makassar Lab", "jakarta referee lab."] }
  with_tool(() => {
    expect total_of(run_final(contract, settled_cargo())) == "289,859.07"
    expect run_final(contract, umpired_by("PT Kendari Assay"))
      == refusal("lot B: the umpire, PT Kendari Assay, isn't one of the contract's umpires")
    expect total_of(run_final(open_contract(), umpired_by("PT Kendari Assay"))) == "289,859.07"
  })
}

test "a list of umpires can't be empty, or have a blank name" with scenarios {
  empty = changed(contract_json, `"Jakarta Referee Lab", "Makassar Lab"`, "")
  blank = changed(contract_json, "Makassar Lab", each("", " ", "\u{200e}"))
  with_tool(() => {
    expect run_final(empty, settled_json) == refusal(`contract: "umpires": can't be empty`)
    expect run_final(blank, settled_json) == refusal(`contract: "umpires[1]": can't be blank`)
  })
}
