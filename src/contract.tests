import ./samples { sample_contract }

test "an impurity can't be listed twice" {
  iron = `{"name":"Fe","tolerance":0.5}`
  text = json.encode(sample_contract())
  expect json.decode_strict<Contract>(text) == sample_contract()
  expect json.decode_strict<Contract>(
    text.replace(`"impurities":[`, `"impurities":[` + iron + ",")
  ) fails json.Error { .. }
}
