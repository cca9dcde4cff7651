// A certificate may stand only once in a cargo, in any role.
part of checks

// A certificate is known by its laboratory and its number.
type CertificateKey = (Text, Text)

// This is opaque because the proofs only compare keys, and get lost in how they're made.
spec fn key_of(laboratory: Text, number: Text) -> CertificateKey {
  opaque
  (laboratory_key(laboratory), label_key(number))
}

spec fn key_in(lot: Lot, role: Role) -> CertificateKey? {
  certificate = lot.certificate_in(role) else return none
  key_of(certificate.laboratory, certificate.number)
}

internal spec fn uses_each_certificate_once(cargo: Cargo) -> Bool {
  every i in 0..cargo.lots.size, j in 0..cargo.lots.size, role: Role, other_role: Role {
    if key_in(cargo.lots[i], role) is some(key) and key_in(cargo.lots[j], other_role) == key {
      i == j and role == other_role
    }
  }
}

// Whether this mistake names a certificate, and two different places where it stands.
spec fn repeats_certificate_by(cargo: Cargo, mistake: Mistake) -> Bool {
  :repeated_certificate(laboratory, number, first, again) = mistake else return false
  key = key_of(laboratory, number)
  first != again
    and (any lot in cargo.lots { holds_certificate(lot, key, first) })
    and any lot in cargo.lots { holds_certificate(lot, key, again) }
}

spec fn holds_certificate(lot: Lot, key: CertificateKey, place: Place) -> Bool {
  lot.name == place.lot and key_in(lot, place.role) == key
}

fn check_certificates(cargo: Cargo) {
  proved require cargo.lots.all_distinct(lot => lot.name)
  claim succeeds == uses_each_certificate_once(cargo)
  claim if fails Mistake(mistake) { repeats_certificate_by(cargo, mistake) }

  var places = Map<CertificateKey, Place>()
  for at, lot in cargo.lots {
    invariant every key, place in places {
      any i in 0..at { holds_certificate(cargo.lots[i], key, place) }
    }

    invariant every i in 0..at, role: Role {
      if key_in(cargo.lots[i], role) is some(key) {
        places.get(key) == Place { lot: cargo.lots[i].name, role }
      }
    }

    record_certificate(lot, :seller, edit places)
    record_certificate(lot, :buyer, edit places)
    record_certificate(lot, :umpire, edit places)
  }
}

fn record_certificate(lot: Lot, role: Role, edit places: Map<CertificateKey, Place>) {
  certificate = lot.certificate_in(role) else return
  key = (laboratory_key(certificate.laboratory), label_key(certificate.number))
  place = Place { lot: lot.name, role }
  prove holds_certificate(lot, key, place)
  if places.get(key) is some(first) {
    fail Mistake.repeated_certificate(certificate.laboratory, certificate.number, first, place)
  }

  places[key] = place
}
