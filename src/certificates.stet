// A certificate may stand only once in a cargo, in any role.
part of cargo

// A certificate is known by its laboratory and its number.
spec fn are_one_certificate(one: Certificate, other: Certificate) -> Bool {
  laboratory_key(one.laboratory) == laboratory_key(other.laboratory)
    and name_key(one.number) == name_key(other.number)
}

internal spec fn Cargo.uses_each_certificate_once(self) -> Bool {
  every i in 0..@lots.size, j in 0..@lots.size, role: Role, other_role: Role {
    if @lots[i].certificate_in(role) is some(one)
        and @lots[j].certificate_in(other_role) is some(other)
        and are_one_certificate(one, other) {
      i == j and role == other_role
    }
  }
}
