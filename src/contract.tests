import ./samples { sample_contract }

// Reads the sample contract, with one piece of its JSON replaced.
fn read_changed(from: Str, to: Str) -> Contract {
  json.decode_strict<Contract>(json.encode(sample_contract()).replace(from, to))
}

test "an impurity can't be listed twice" {
  start = `"impurities":[`
  terms = `"tolerance":1,"penalty":{"above":1,"step":1,"usd_per_dry_tonne":1}},`
  expect read_changed(start, start + `{"name":"P",` + terms).impurities.size == 2
  expect read_changed(start, start + `{"name":"Fe",` + terms) fails json.Error { .. }
}

test "an impurity can't pass for nickel or moisture" {
  expect read_changed(`"Fe"`, each(`"nickel"`, `"moisture"`)) fails json.Error {
    path: "impurities[0].name",
    ..,
  }
}

test "a stray space or mark doesn't make a new impurity" {
  start = `"impurities":[`
  terms = `"tolerance":1,"penalty":{"above":1,"step":1,"usd_per_dry_tonne":1}},`
  name = each("Fe ", "Fe\u{200e}", "nickel ", "Moisture")
  expect read_changed(start, start + `{"name":"` + name + `",` + terms) fails json.Error { .. }
}

test "terms that make no sense are refused as they're read" {
  expect read_changed(`"step":0.1000`, `"step":0`) fails json.Error {
    path: "nickel.bonuses[0].step",
    ..,
  }

  expect read_changed("16000.00", "-1") fails json.Error { path: "nickel.usd_per_tonne", .. }
  expect read_changed("19.0000", "100.0001") fails json.Error { path: "nickel.payable", .. }
}
