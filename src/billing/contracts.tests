const plain = Contract { retainer_minutes: 600 }

fn rounded(contract: Contract, minutes: [Size]) -> List<Size> {
  minutes.map(each => contract.round_alone(each * 60))
}

test "work is rounded up, down or to the nearest increment" {
  expect rounded(plain, [0, 1, 15, 16]) == [0, 15, 15, 30]
  expect rounded(Contract { ..plain, rounding: :down }, [14, 15, 29]) == [0, 15, 15]
  expect rounded(Contract { ..plain, rounding: :nearest }, [7, 8, 22, 23]) == [0, 15, 15, 30]
  expect rounded(Contract { ..plain, rounding: :nearest, increment_minutes: 6 }, [2, 3]) == [0, 6]
}

test "stray seconds don't cost an increment or a minimum" {
  expect plain.round_alone(15 * 60 + 29) == 15
  expect plain.round_alone(15 * 60 + 30) == 30
  expect Contract { ..plain, minimum_minutes: 60 }.round_alone(29) == 0
}

test "rush work after hours gets the higher rate, and not both" {
  contract = Contract { ..plain, rush_percent: 200, after_hours_percent: 150 }
  expect contract.rates(false).charge(10, 5) == 17
  expect contract.rates(true).charge(10, 5) == 30
  expect Contract { ..contract, rush_percent: 120 }.rates(true).charge(10, 10) == 27
}
