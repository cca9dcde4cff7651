// Reading the files: bad figures, nulls and damage.
import json
import nickel_invoice { Cargo, Invoice, invoice_text }
import server/scenarios { CommandResult }
import ../../samples { changed }
import ../main { with_tool }
import ./command { refusal, run_final, run_provisional }
import ./examples {
  contract_json, example_contract, invoice_txt, loading_json, provisional_txt, settled_json,
}

test "a file that can't be read is refused, with where and why" with scenarios {
  (from, to, problem) = each(
    ("1.86", "101", `"lots[0].seller.nickel": must be 0 to 100`),
    ("1.86", "1.86001", `"lots[0].seller.nickel": must have at most 4 digits after the point`),
    ("4120350", "-1", `"lots[0].wet_kg": must be at least 0`),
    ("4120350", "4120350.5", `"lots[0].wet_kg": must be a whole number`),
    ("KA-1101", " ", `"lots[0].seller.number": can't be blank`),
    (`"umpire"`, `"umpier"`, `"lots[1]": line 27: umpier isn't allowed here. Did you mean umpire?`),
    (`"P": 0.006`, `"P": 0.006, "P": 0.06`, `"lots[0].seller.impurities.*, line 9": appears twice`),
  )

  cargo = changed(settled_json, from, to)
  with_tool(() => {
    expect run_final(contract_json, cargo) == refusal("cargo: {problem}")
  })
}

test "a null list of umpires, share or range is the same as none" with scenarios {
  var contract = changed(contract_json, `["Jakarta Referee Lab", "Makassar Lab"]`, "null")
  contract = changed(contract, ": 90", ": null")
  contract = changed(contract, `{ "from": 0.5, "to": 3 }`, "null")
  with_tool(() => {
    expect run_final(contract, settled_json) == CommandResult { exit_code: 0, stdout: invoice_txt }
    expect run_provisional(contract, settled_json)
      == refusal("the contract has no provisional_share, so it allows no provisional invoice")
  })
}

test "a null buyer's certificate is the same as none" with scenarios {
  cargo = changed(loading_json, `"seller":`, `"buyer": null, "seller":`)
  with_tool(() => {
    expect run_provisional(contract_json, cargo)
      == CommandResult { exit_code: 0, stdout: provisional_txt }
  })
}

// Changes one byte of the cargo, or truncates it there.
test "a damaged cargo is invoiced or refused, and never panics" (position: u16, new_byte: u8?) {
  var damaged = copy settled_json.bytes
  index = Int(position) % damaged.size
  if new_byte is some(byte) { damaged[index] = byte } else { damaged.truncate(index) }
  contract = example_contract()
  issued = Invoice.issue(contract, json.decode_strict<Cargo>(damaged)) catch _ { return }
  expect invoice_text(issued).starts_with("FINAL INVOICE\n")
}
