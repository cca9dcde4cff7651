// Says which laboratories may umpire.
part of checks

// No umpire is a laboratory that either party used, on any lot.
internal spec fn has_independent_umpires(cargo: Cargo) -> Bool {
  every lot in cargo.lots, tested in cargo.lots {
    if lot.umpire is some(umpire) {
      tested.seller.issuer() != umpire.issuer() and tested.buyer?.issuer() != umpire.issuer()
    }
  }
}

// Whether this mistake names a lot's umpire, and a lot that it tested for that party.
spec fn lacks_independence_by(cargo: Cargo, mistake: Mistake) -> Bool {
  :umpire_not_independent(name, laboratory, party, tested_name) = mistake else return false
  (any lot in cargo.lots { lot.name == name and lot.umpire?.laboratory == laboratory })
    and any lot in cargo.lots {
      lot.name == tested_name and lot.certificate_of(party)?.issuer() == laboratory_key(laboratory)
    }
}

fn check_independence(cargo: Cargo) {
  claim succeeds == has_independent_umpires(cargo)
  claim if fails Mistake(mistake) { lacks_independence_by(cargo, mistake) }

  // For each of the parties' laboratories, a party that used it and a lot that it tested.
  var used = Map<Text, (Party, Text)>()
  for at, lot in cargo.lots {
    invariant every key, use in used {
      any i in 0..at {
        cargo.lots[i].name == use.1 and cargo.lots[i].certificate_of(use.0)?.issuer() == key
      }
    }

    invariant every i in 0..at {
      used.has(cargo.lots[i].seller.issuer())
        and if cargo.lots[i].buyer is some(buyer) { used.has(buyer.issuer()) }
    }

    used[laboratory_key(lot.seller.laboratory)] = (:seller, lot.name)
    if lot.buyer is some(buyer) { used[laboratory_key(buyer.laboratory)] = (:buyer, lot.name) }
  }

  for lot in cargo.lots {
    umpire = lot.umpire else continue
    if used.get(laboratory_key(umpire.laboratory)) is some((party, tested_lot)) {
      fail Mistake.umpire_not_independent(lot.name, umpire.laboratory, party, tested_lot)
    }
  }
}

spec fn has_agreed_umpire(lot: Lot, contract: Contract) -> Bool {
  agreed = contract.umpires else return true
  umpire = lot.umpire else return true
  any name in agreed { laboratory_key(name) == laboratory_key(umpire.laboratory) }
}

// If the contract lists its umpires, every umpire's certificate comes from one of them.
internal spec fn has_agreed_umpires(cargo: Cargo, contract: Contract) -> Bool {
  every lot in cargo.lots { has_agreed_umpire(lot, contract) }
}

// Whether this mistake names a lot's umpire, which the contract's list leaves out.
spec fn lacks_agreement_by(cargo: Cargo, mistake: Mistake, contract: Contract) -> Bool {
  mistake is :umpire_not_agreed(name, laboratory) and any lot in cargo.lots {
    lot.name == name
      and lot.umpire?.laboratory == laboratory
      and not has_agreed_umpire(lot, contract)
  }
}

fn check_agreed_umpires(cargo: Cargo, contract: Contract) {
  claim succeeds == has_agreed_umpires(cargo, contract)
  claim if fails Mistake(mistake) { lacks_agreement_by(cargo, mistake, contract) }

  names = contract.umpires else return
  agreed = Set.of(names.map(name => laboratory_key(name)))
  for lot in cargo.lots {
    umpire = lot.umpire else continue
    if not agreed.has(laboratory_key(umpire.laboratory)) {
      fail Mistake.umpire_not_agreed(lot.name, umpire.laboratory)
    }
  }
}
