// A certificate may stand only once in a cargo, in any role.
part of cargo

// A certificate is known by its laboratory and its number.
type CertificateKey = (Text, Text)

// This is opaque because the proofs only compare keys, and get lost in how they're made.
spec fn key_of(laboratory: Text, number: Text) -> CertificateKey {
  opaque
  (laboratory_key(laboratory), label_key(number))
}

spec fn Lot.key_in(self, role: Role) -> CertificateKey? {
  certificate = @certificate_in(role) else return none
  key_of(certificate.laboratory, certificate.number)
}

internal spec fn Cargo.uses_each_certificate_once(self) -> Bool {
  every i in 0..@lots.size, j in 0..@lots.size, role: Role, other_role: Role {
    if @lots[i].key_in(role) is some(key) and @lots[j].key_in(other_role) == key {
      i == j and role == other_role
    }
  }
}

// Whether this mistake names a certificate, and two different places where it stands.
spec fn Cargo.repeats_certificate_by(self, mistake: Mistake) -> Bool {
  :repeated_certificate(laboratory, number, first, again) = mistake else return false
  key = key_of(laboratory, number)
  first != again
    and (any lot in @lots { lot.holds(key, first) })
    and any lot in @lots { lot.holds(key, again) }
}

spec fn Lot.holds(self, key: CertificateKey, place: Place) -> Bool {
  @name == place.lot and @key_in(place.role) == key
}

fn Cargo.check_certificates(self) {
  proved require @lots.all_distinct(lot => lot.name)
  claim succeeds == @uses_each_certificate_once()
  claim if fails Mistake(mistake) { @repeats_certificate_by(mistake) }

  var places = Map<CertificateKey, Place>()
  for at, lot in @lots {
    invariant every key, place in places {
      any i in 0..at { @lots[i].holds(key, place) }
    }

    invariant every i in 0..at, role: Role {
      if @lots[i].key_in(role) is some(key) {
        places.get(key) == Place { lot: @lots[i].name, role }
      }
    }

    lot.record_certificate(:seller, edit places)
    lot.record_certificate(:buyer, edit places)
    lot.record_certificate(:umpire, edit places)
  }
}

fn Lot.record_certificate(self, role: Role, edit places: Map<CertificateKey, Place>) {
  certificate = @certificate_in(role) else return
  key = (laboratory_key(certificate.laboratory), label_key(certificate.number))
  place = Place { lot: @name, role }
  prove @holds(key, place)
  if places.get(key) is some(first) {
    fail Mistake.repeated_certificate(certificate.laboratory, certificate.number, first, place)
  }

  places[key] = place
}
