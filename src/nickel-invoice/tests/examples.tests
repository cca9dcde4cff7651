// The papers in examples/, as text and as values, which the command's tests start from.
import json
import nickel_invoice { Cargo, Contract, Percent }
import ../../samples { changed }

pub const contract_json: Str = embed "../../../examples/contract.json"
pub const limited_json: Str = embed "../../../examples/contract-with-limit.json"
pub const loading_json: Str = embed "../../../examples/loading.json"
pub const disputed_json: Str = embed "../../../examples/disputed.json"
pub const settled_json: Str = embed "../../../examples/settled.json"
pub const umpired_json: Str = embed "../../../examples/umpired.json"
pub const invoice_txt: Str = embed "../../../examples/invoice.txt"
pub const provisional_txt: Str = embed "../../../examples/provisional.txt"

pub fn example_contract() -> Contract { json.decode_strict<Contract>(contract_json) }

pub fn limited_contract() -> Contract { json.decode_strict<Contract>(limited_json) }

// The example's contract without its list of umpires or its ranges.
pub fn open_contract() -> Contract {
  var contract = example_contract()
  contract.umpires = none
  contract.nickel.range = none
  contract.moisture.range = none
  for edit terms in contract.impurities { terms.range = none }
  contract
}

pub fn with_limit(limit: Percent) -> Contract {
  var contract = example_contract()
  contract.nickel.reject_below = limit
  contract
}

// The cargo at loading, when only the seller has reported.
pub fn loaded_cargo() -> Cargo { json.decode_strict<Cargo>(loading_json) }

pub fn disputed_cargo() -> Cargo { json.decode_strict<Cargo>(disputed_json) }

pub fn settled_cargo() -> Cargo { json.decode_strict<Cargo>(settled_json) }

// The settled cargo, with two payments.
pub fn paid_cargo() -> Cargo { json.decode_strict<Cargo>(umpired_json) }

pub fn umpired_by(laboratory: Str) -> Cargo {
  json.decode_strict<Cargo>(changed(settled_json, "Jakarta Referee Lab", laboratory))
}
