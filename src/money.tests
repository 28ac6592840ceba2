const largest: Money = 92233720368547758.07

test "a percentage is rounded to the nearest cent, and half a cent goes up" {
  expect percent_of(1000.00, 2.5) == 25.00
  expect percent_of(0.49, 1) == 0.00
  expect percent_of(0.50, 1) == 0.01
  expect percent_of(2.50, 1) == 0.03
  expect percent_of(largest, 100) == largest
}

test "a rate times a quantity is rounded the same way" {
  expect times(85.00, 2.5) == 212.50
  expect times(0.01, 0.49) == 0.00
  expect times(0.01, 0.5) == 0.01
}

test "a total that doesn't fit is refused" {
  expect total([]) == 0
  expect total([largest, 0]) == largest
  expect total([largest, 0.01]) fails TooLarge {}
  expect times(largest, 1.01) fails TooLarge {}
}
