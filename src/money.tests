import ./samples { largest }

test "a percentage is rounded to the nearest cent, and half a cent goes up" {
  expect percent_of(1000.00, 2.5) == 25.00
  expect percent_of(0.49, 1) == 0.00
  expect percent_of(0.50, 1) == 0.01
  expect percent_of(2.50, 1) == 0.03
  expect percent_of(largest, 100) == largest
}

test "a rate times a quantity is rounded to the nearest cent, and half a cent goes up" {
  expect times(85.00, 2.5) == 212.50
  expect times(0.01, 0.49) == 0.00
  expect times(0.01, 0.5) == 0.01
}

test "a total that doesn't fit is refused" {
  expect total([]) == 0
  expect total([largest, 0]) == largest
  expect total([largest, 0.01]) fails TooLarge {}
  expect times(largest, 1) == largest
  expect times(largest, 1.01) fails TooLarge {}
}

test "a product is refused if it's only the rounding that takes it over the limit" {
  expect times(61489146912365172.04, 1.5) == largest - 0.01
  expect times(61489146912365172.05, 1.5) fails TooLarge {}  // That's half a cent over.
}
