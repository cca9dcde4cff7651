// Says which laboratories may umpire.
part of cargo

// This is opaque because the proofs only compare keys, and get lost in how they're made.
spec fn Certificate.issuer(self) -> Text {
  opaque
  laboratory_key(@laboratory)
}

// No umpire is a laboratory that either party used, on any lot.
internal spec fn Cargo.has_independent_umpires(self) -> Bool {
  every lot in @lots, tested in @lots {
    if lot.umpire is some(umpire) {
      tested.seller.issuer() != umpire.issuer() and tested.buyer?.issuer() != umpire.issuer()
    }
  }
}

// Whether this mistake names a lot's umpire, and a lot that it tested for that party.
spec fn Cargo.lacks_independence_by(self, mistake: Mistake) -> Bool {
  :umpire_not_independent(name, laboratory, party, tested_name) = mistake else return false
  (any lot in @lots { lot.name == name and lot.umpire?.laboratory == laboratory })
    and any lot in @lots {
      lot.name == tested_name and lot.certificate_of(party)?.issuer() == laboratory_key(laboratory)
    }
}

fn Cargo.check_independence(self) {
  claim succeeds == @has_independent_umpires()
  claim if fails Mistake(mistake) { @lacks_independence_by(mistake) }

  // For each of the parties' laboratories, a party that used it and a lot that it tested.
  var used = Map<Text, (Party, Text)>()
  for at, lot in @lots {
    invariant every key, use in used {
      any i in 0..at {
        @lots[i].name == use.1 and @lots[i].certificate_of(use.0)?.issuer() == key
      }
    }

    invariant every i in 0..at {
      used.has(@lots[i].seller.issuer())
        and if @lots[i].buyer is some(buyer) { used.has(buyer.issuer()) }
    }

    used[laboratory_key(lot.seller.laboratory)] = (:seller, lot.name)
    if lot.buyer is some(buyer) { used[laboratory_key(buyer.laboratory)] = (:buyer, lot.name) }
  }

  for lot in @lots {
    umpire = lot.umpire else continue
    if used.get(laboratory_key(umpire.laboratory)) is some((party, tested_lot)) {
      fail Mistake.umpire_not_independent(lot.name, umpire.laboratory, party, tested_lot)
    }
  }
}

spec fn Lot.has_agreed_umpire(self, contract: Contract) -> Bool {
  agreed = contract.umpires else return true
  umpire = @umpire else return true
  any name in agreed { laboratory_key(name) == laboratory_key(umpire.laboratory) }
}

// If the contract lists its umpires, every umpire's certificate comes from one of them.
internal spec fn Cargo.has_agreed_umpires(self, contract: Contract) -> Bool {
  every lot in @lots { lot.has_agreed_umpire(contract) }
}

// Whether this mistake names a lot's umpire, which the contract's list leaves out.
internal spec fn Cargo.lacks_agreement_by(self, mistake: Mistake, contract: Contract) -> Bool {
  mistake is :umpire_not_agreed(name, laboratory) and any lot in @lots {
    lot.name == name
      and lot.umpire?.laboratory == laboratory
      and not lot.has_agreed_umpire(contract)
  }
}

fn Cargo.check_agreed_umpires(self, contract: Contract) {
  claim succeeds == @has_agreed_umpires(contract)
  claim if fails Mistake(mistake) { @lacks_agreement_by(mistake, contract) }

  names = contract.umpires else return
  agreed = Set.of(names.map(name => laboratory_key(name)))
  for lot in @lots {
    umpire = lot.umpire else continue
    if not agreed.has(laboratory_key(umpire.laboratory)) {
      fail Mistake.umpire_not_agreed(lot.name, umpire.laboratory)
    }
  }
}
