// Which of a certificate's impurities count.
import server/scenarios
import ../../samples { changed }
import ../main { with_tool }
import ./command { refusal, run_final }
import ./examples { contract_json, settled_json }

test "a certificate with two figures for one impurity is refused" with scenarios {
  with_tool(() => {
    expect run_final(contract_json, changed(settled_json, `"Fe": 18.90`, `"Fe": 18.90, "Fe ": 40`))
      == refusal(`cargo: "lots[0].buyer.impurities": an impurity is listed twice`)
  })
}
