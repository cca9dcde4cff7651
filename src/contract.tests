import unicode
import ./retyped { Strokes, plain_name, read_the_same, retyped_name }
import ./samples { changed, sample_contract }

// Reads the sample contract, with one piece of its JSON replaced.
fn read_changed(from: Str, to: Str) -> Contract {
  json.decode_strict<Contract>(changed(json.encode(sample_contract()), from, to))
}

test "an impurity can't be listed twice" {
  start = `"impurities":[`
  terms = `"tolerance":1,"penalty":{"above":1,"step":1,"usd_per_dry_tonne":1}},`
  expect read_changed(start, start + `{"name":"P",` + terms).impurities.size == 2
  expect read_changed(start, start + `{"name":"Fe",` + terms) fails json.Error { .. }
}

test "an impurity can't pass for nickel or moisture" {
  expect read_changed(`"Fe"`, each(`"nickel"`, `"moisture"`)) fails json.Error {
    path: "impurities[0].name",
    ..,
  }
}

test "a stray space or mark doesn't make a new impurity" {
  expect not can_list([each("Fe ", "Fe\u{200e}", "nickel ", "Moisture")])
}

test "terms that make no sense are refused as they're read" {
  expect read_changed(`"step":0.1000`, `"step":0`) fails json.Error {
    path: "nickel.bonuses[0].step",
    ..,
  }

  expect read_changed("16000.00", "-1") fails json.Error { path: "nickel.usd_per_tonne", .. }
  expect read_changed("19.0000", "100.0001") fails json.Error { path: "nickel.payable", .. }
}

// Whether the sample contract can be read, with these impurities added to it.
fn can_list(names: [Text]) -> Bool {
  start = `"impurities":[`
  terms = `,"tolerance":1,"penalty":{"above":1,"step":1,"usd_per_dry_tonne":1}},`
  added = names.map(name => `{"name":` + json.encode(name) + terms).join("")
  _ = read_changed(start, start + added) catch _ { return false }
  true
}

test "a contract can list two impurities just when their names read differently" (
  one: Strokes,
  other: Strokes,
) {
  expect not can_list([plain_name(one), "P", retyped_name(one)])
  expect can_list([retyped_name(one), retyped_name(other)]) != read_the_same(one, other)

  // Co isn't CO.
  expect can_list([retyped_name(one), unicode.lower(retyped_name(one))])
}

test "no impurity reads as nickel or moisture" (ending: Strokes) {
  label = each("nickel", "Nickel", "MOISTURE", "\u{ff4d}oisture")
  expect can_list([label + retyped_name(ending).trim_prefix("X")]) != read_the_same(ending, [])
}

test "punctuation and symbols still make a new impurity" {
  expect can_list(["Fe.", "Fe+", "Fe™", "nickel.", "moist-ure"])
}
