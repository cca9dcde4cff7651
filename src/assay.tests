test "close results are averaged, with nothing rounded away" {
  results = Results { seller: 1.8201, buyer: 1.8 }
  expect settle(results, 0.05) == Settled { results, basis: :average, value: 1.81005 }
}

test "a gap of exactly the tolerance is averaged, and any more waits for the umpire" {
  expect settle(Results { seller: 1.85, buyer: 1.8 }, 0.05)?.value == 1.825
  expect settle(Results { seller: 1.8, buyer: 1.85 }, 0.05)?.value == 1.825
  expect settle(Results { seller: 1.8501, buyer: 1.8 }, 0.05) is none
  expect settle(Results { seller: 1.8, buyer: 1.8501 }, 0.05) is none
}

test "with no tolerance, only equal results agree" {
  expect settle(Results { seller: 100, buyer: 100 }, 0)?.value == 100
  expect settle(Results { seller: 0, buyer: 0.0001 }, 0) is none
}

test "the umpire's figure settles a wide gap, even from outside it" {
  between = Results { seller: 1.9, buyer: 1.7, umpire: 1.76 }
  expect settle(between, 0.05) == Settled { results: between, basis: :umpire, value: 1.76 }
  expect settle(Results { ..between, umpire: 1.6 }, 0.05)?.value == 1.6
}

test "an umpire can't overrule parties who agree" {
  results = Results { seller: 1.82, buyer: 1.8, umpire: 1.5 }
  expect settle(results, 0.05) == Settled { results, basis: :average, value: 1.81 }
}
