// A lot's name or a payment's reference may stand only once in a cargo.
part of checks

fn check_lot_names(cargo: Cargo) {
  claim succeeds == cargo.lots.all_distinct(lot => label_key(lot.name))
  claim if fails Mistake(mistake) { is_out_of_order_by(cargo, mistake) }

  var seen = Set<Text>()
  for at, lot in cargo.lots {
    invariant every key: Text {
      seen.has(key) == any i in 0..at { label_key(cargo.lots[i].name) == key }
    }

    if not seen.add(label_key(lot.name)) { fail Mistake.repeated_lot(lot.name) }
  }
}

// Whether this mistake names two of the cargo's payments, whose references read the same.
spec fn repeats_payment_by(cargo: Cargo, mistake: Mistake) -> Bool {
  :repeated_payment(first, again) = mistake else return false
  label_key(first) == label_key(again) and any at, payment in cargo.payments {
    payment.reference == again and any i in 0..at { cargo.payments[i].reference == first }
  }
}

fn check_references(cargo: Cargo) {
  claim succeeds == cargo.payments.all_distinct(payment => label_key(payment.reference))
  claim if fails Mistake(mistake) { repeats_payment_by(cargo, mistake) }

  var spellings = Map<Text, Text>()
  for at, payment in cargo.payments {
    invariant every key, spelling in spellings {
      key == label_key(spelling) and any i in 0..at { cargo.payments[i].reference == spelling }
    }

    key = label_key(payment.reference)
    if spellings.get(key) is some(first) { fail Mistake.repeated_payment(first, payment.reference) }
    spellings[key] = payment.reference
  }
}
