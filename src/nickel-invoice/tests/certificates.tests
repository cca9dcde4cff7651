// A certificate may stand only once in a cargo.
import nickel_invoice { Certificate, Lot }
import server/scenarios
import ../../samples { buyer_of }
import ../main { with_tool }
import ./command { refusal, run_final, total_of }
import ./examples { open_contract, settled_cargo }

test "the seller's certificate can't stand in for the buyer's" with scenarios {
  (laboratory, number) = each(("Kendari Assay", "KA-1102"), ("KENDARI ASSAY.", "ka-1102"))
  var cargo = settled_cargo()
  cargo.lots[1].umpire = none
  cargo.lots[1].buyer = Certificate { ..cargo.lots[1].seller, laboratory, number }
  with_tool(() => {
    expect run_final(open_contract(), cargo) == refusal(
      "certificate {number} from {laboratory} is used twice: "
        + "as the seller's for lot B, and as the buyer's for lot B"
    )
  })
}

test "a lot that's pasted in under a new name is refused" with scenarios {
  var cargo = settled_cargo()
  cargo.lots.push(Lot { ..cargo.lots[0], name: "C" })
  with_tool(() => {
    expect run_final(open_contract(), cargo) == refusal(
      "certificate KA-1101 from Kendari Assay is used twice: "
        + "as the seller's for lot A, and as the seller's for lot C"
    )
  })
}

test "two certificates may share a number, or a laboratory" with scenarios {
  var cargo = settled_cargo()
  cargo.lots[0].seller.number = "KA-1101/1"
  cargo.lots[1].seller.number = "KA-1101/2"
  buyer_of(edit cargo.lots[0]).number = "KA-1101/1"
  buyer_of(edit cargo.lots[1]).laboratory = "Kendari Assay"
  with_tool(() => {
    expect total_of(run_final(open_contract(), cargo)) == "289,859.07"
  })
}
