fn grade_for(price: Price, recovery: Recovery, cost: Cost) -> Grade? {
  Economics { price, recovery, cost }.break_even()
}

test "the break-even grade is rounded up, unless it's exact" {
  expect grade_for(4, 88, 15) == 0.193293  // It's 0.1932924….
  expect grade_for(1, 100, 22.0462) == 1
  expect grade_for(1, 100, 22.046201) == 1.000001
  expect grade_for(100, 100, 0.000001) == 0.000001
  expect grade_for(0.000001, 1.000001, 0) == 0
}

test "there's no break-even grade if pure copper loses money" {
  expect grade_for(1, 100, 2204.62) == 100
  expect grade_for(1, 100, 2204.620001) is none
  expect grade_for(0.000001, 1.000001, 10_000) is none
}

test "the grade follows the formula, as far as floats can tell" (economics: Economics) {
  price = F64(economics.price.units) / 1e6
  recovery = F64(economics.recovery.units) / 1e6
  cost = F64(economics.cost.units) / 1e6
  expected = cost * 10_000.0 / (price * 2204.62 * recovery)
  if economics.break_even() is some(grade) {
    expect -1e-12 <= F64(grade.units) / 1e6 - expected <= 1e-6 + 1e-12
  } else {
    expect expected > 100.0 - 1e-12
  }
}
