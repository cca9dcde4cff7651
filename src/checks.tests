import unicode
import ./retyped {
  Strokes, are_one_label, letters_and_digits, names_in_two_cases, plain_name, retyped_name,
}
import ./samples { agreed_lot, buyer_of, cargo_of, certificate, payment, refund }
import ./units { Name }

fn check_lots(lots: List<Lot>) { check_cargo_alone(cargo_of(lots)) }

test "a cargo has lots, each listed once however its name is typed" {
  check_lots([agreed_lot("A", 1000), agreed_lot("B", 1000)])
  expect check_lots([]) fails Mistake.no_lots

  again: Name = each("A", "a", " A ")
  lots = [agreed_lot("A", 1000), agreed_lot("B", 1000), agreed_lot(again, 5)]
  expect check_lots(lots) fails Mistake.repeated_lot(again)
}

test "the umpire is a third laboratory" {
  var lot = agreed_lot("A", 1000)
  lot.umpire = certificate("Third Lab", 1.8, 30, 18)
  check_lots([lot])
  lot.umpire = certificate("MINE LAB", 1.8, 30, 18)
  expect check_lots([lot]) fails Mistake.umpire_not_independent("A", "MINE LAB", :seller, "A")
  lot.umpire = certificate("Smelter Lab ", 1.8, 30, 18)
  expect check_lots([lot]) fails Mistake.umpire_not_independent("A", "Smelter Lab ", :buyer, "A")
}

test "spacing and invisible characters don't make a new lot or a third laboratory" {
  disguised: Name = each(
    "Mine Lab\u{200e}",
    "Mine Lab \u{200b}",
    "\u{feff}Mine Lab",
    "Mi\u{ad}ne Lab",
    "Mine\u{a0}Lab",
    "Mine  Lab",
  )

  lots = [agreed_lot("Mine Lab", 1000), agreed_lot(disguised, 1000)]
  expect check_lots(lots) fails Mistake.repeated_lot(disguised)

  var lot = agreed_lot("A", 1000)
  lot.umpire = certificate(disguised, 1.8, 30, 18)
  expect check_lots([lot]) fails Mistake.umpire_not_independent("A", disguised, :seller, "A")
}

test "a typeset hyphen or full-width letters don't make a new lot" {
  again: Name = each("A\u{2011}1", "\u{ff21}-\u{ff11}", "A-1\u{2800}")
  lots = [agreed_lot("A-1", 1000), agreed_lot(again, 1000)]
  expect check_lots(lots) fails Mistake.repeated_lot(again)
}

test "punctuation or full-width letters don't make a third laboratory" {
  var lot = agreed_lot("A", 1000)
  lot.seller.laboratory = "PT Mine Lab"
  again: Name = each("PT. Mine Lab", "PT MineLab", "\u{ff30}T Mine Lab")
  lot.umpire = certificate(again, 1.8, 30, 18)
  expect check_lots([lot]) fails Mistake.umpire_not_independent("A", again, :seller, "A")
}

test "names that read differently are different lots" {
  names: List<Name> = ["1 11", "11 1", "111", "1-1-1", "A", "\u{c4}", "\u{7532}", "\u{4e59}"]
  expect check_lots(names.map(name => agreed_lot(name, 1000))) succeeds
}

test "any run of spaces, punctuation and symbols between two digits is one break" {
  expect are_one_lot("1-11", each("1 11", "1/11", "1 - 11", "1™11", "(1)11.", "⑴11"))
  expect not are_one_lot("1-11", each("11-1", "111", "1\u{200b}11"))
  expect not are_one_lot("\u{661}-\u{661}", "\u{661}\u{661}")
}

fn is_refused(lots: List<Lot>) -> Bool {
  check_lots(lots) catch _ { return true }
  false
}

// The lots have different certificates, so only their names can clash.
fn are_one_lot(one: Name, other: Name) -> Bool {
  is_refused([
    Lot { ..agreed_lot("A", 1000), name: one },
    Lot { ..agreed_lot("B", 1000), name: other },
  ])
}

test "two lots are one just when their names read the same" (one: Strokes, other: Strokes) {
  expect are_one_lot(plain_name(one), retyped_name(one))
  expect are_one_lot(unicode.lower(retyped_name(one)), retyped_name(one))
  expect are_one_lot(retyped_name(one), retyped_name(other)) == are_one_label(one, other)
}

// One is the buyer's and the other the seller's, and their amounts differ.
fn are_one_payment(one: Name, other: Name) -> Bool {
  payments = [payment(one, 1), payment("TT-1", 1), refund(other, 2)]
  check_cargo_alone(Cargo { ..cargo_of([agreed_lot("A", 1000)]), payments }) catch e {
    expect e == Mistake.repeated_payment(one, other)
    return true
  }

  false
}

test "two payments are one just when their references read the same" (
  one: Strokes,
  other: Strokes,
) {
  expect are_one_payment(unicode.lower(plain_name(one)), retyped_name(one))
  expect are_one_payment(retyped_name(one), retyped_name(other)) == are_one_label(one, other)
}

fn is_own_umpire(party: Party, own: Name, umpire: Name) -> Bool {
  var lot = agreed_lot("A", 1000)
  if party == :seller { lot.seller.laboratory = own } else { buyer_of(edit lot).laboratory = own }
  lot.umpire = certificate(umpire, 1.8, 30, 18)
  is_refused([lot])
}

test "an umpire is a party's own laboratory just when their letters and digits match" (
  party: Party,
  one: Strokes,
  other: Strokes,
) {
  bare = "X" + letters_and_digits(one).map(sign => sign.plain).join("")
  expect is_own_umpire(party, unicode.lower(bare), retyped_name(one))
  expect is_own_umpire(party, retyped_name(one), retyped_name(other))
    == (letters_and_digits(one) == letters_and_digits(other))
}

// Each of two lots has a seller's certificate with this laboratory and number.
fn are_one_certificate(one: (Name, Name), other: (Name, Name)) -> Bool {
  is_refused([
    Lot { ..agreed_lot("A", 1000), seller: certificate(one.0, 1.8, 30, 18, number: one.1) },
    Lot { ..agreed_lot("B", 1000), seller: certificate(other.0, 1.8, 30, 18, number: other.1) },
  ])
}

test "no letter's case makes a new lot, certificate, payment or laboratory" {
  expect not are_one_certificate(("Lab", "1"), ("Lab", "2"))
  for (one, other) in names_in_two_cases() {
    expect are_one_lot(one, other)
    expect are_one_certificate(("Lab", one), ("Lab", other))
    expect are_one_certificate((one, "1"), (other, "1"))
    expect are_one_payment(one, other)
    expect is_own_umpire(:seller, one, other) and is_own_umpire(:buyer, one, other)
  }
}
