import unicode
import ./retyped { Strokes, plain_name, read_the_same, retyped_name }
import ./samples { agreed_lot, buyer_of, cargo_of, certificate, changed }

test "each result comes from its own certificate" {
  lot = Lot {
    name: "A",
    wet_kg: 1000,
    seller: certificate("Mine Lab", 1.9, 30, 17),
    buyer: certificate("Smelter Lab", 1.7, 31, 18),
    umpire: Certificate { laboratory: "Third Lab", number: "9", nickel: 1.8 },
  }

  expect lot.results(:nickel) == Results { seller: 1.9, buyer: 1.7, umpire: 1.8 }
  expect lot.results(:moisture) == Results { seller: 30, buyer: 31 }
  expect lot.results(:impurity("Fe")) == Results { seller: 17, buyer: 18 }
}

test "a missing result isn't taken for zero" {
  var lot = agreed_lot("A", 1000)
  buyer_of(edit lot).moisture = none
  expect lot.results(:moisture) fails Mistake.missing_result("A", :buyer, :moisture)
  expect lot.results(:impurity("P")) fails Mistake.missing_result("A", :seller, :impurity("P"))
}

// Whether a cargo can be read, if its certificates have a figure under each of these names.
fn can_report(names: [Text]) -> Bool {
  figures = names.map(name => "{json.encode(name)}: 1").join(",")
  source = changed(json.encode(cargo_of([agreed_lot("A", 1000)])), `"Fe":18.0000`, figures)
  _ = json.decode_strict<Cargo>(source) catch _ { return false }
  true
}

test "a certificate can report two impurities just when their names read differently" (
  one: Strokes,
  other: Strokes,
) {
  expect not can_report([plain_name(one), "P", retyped_name(one)])
  expect can_report([retyped_name(one), retyped_name(other)]) != read_the_same(one, other)
  expect can_report([retyped_name(one), unicode.lower(retyped_name(one))])
}
