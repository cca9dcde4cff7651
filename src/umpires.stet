// Says which laboratories may umpire.
part of cargo

internal spec fn Lot.is_umpired_by(self, laboratory: Str) -> Bool {
  @umpire is some(umpire) and laboratory_key(umpire.laboratory) == laboratory_key(laboratory)
}

// No umpire is a laboratory that either party used, on any lot.
internal spec fn Cargo.has_independent_umpires(self) -> Bool {
  every lot in @lots, tested in @lots {
    not lot.is_umpired_by(tested.seller.laboratory)
      and not lot.is_umpired_by(tested.buyer.laboratory)
  }
}
