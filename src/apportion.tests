import ./samples { largest }

const longest: Seconds = 9223372036854775807

test "the odd cents go to the shares that lost most, wherever they are" {
  expect by_time(1.00, [1, 2, 4]) == [0.14, 0.29, 0.57]
  expect by_time(0.02, [1, 2, 4]) == [0.00, 0.01, 0.01]
  expect by_time(0.06, [4, 2, 1]) == [0.03, 0.02, 0.01]
}

test "of the shares that lost the same, the earlier ones get the odd cents" {
  expect by_time(0.05, [60, 60, 60]) == [0.02, 0.02, 0.01]
  expect by_time(0.02, [1, 3]) == [0.01, 0.01]
  expect by_time(0.02, [3, 1]) == [0.02, 0.00]
}

test "a share that comes out exact gets no odd cent" {
  expect by_time(0.02, [2, 1, 1]) == [0.01, 0.01, 0.00]
  expect by_time(0, [2, 1, 1]) == [0, 0, 0]
}

test "the largest amount is divided among the longest works" {
  expect by_time(largest, [1, longest, longest])
    == [0.01, 46116860184273879.03, 46116860184273879.03]
}

test "the shares are the same as std's" (net: Money, first: Seconds, rest: List<Seconds>) {
  times = [first] + rest
  expect net.split_by_weights(times.map(time => Int(time)))
    == by_time(net, times).map(share => Amount(share))
}
