// The stride is part of the format, so these must never change.
test stride {
  1             => 0
  2             => 1
  3             => 1
  4             => 3
  5             => 3
  6             => 5
  10            => 7
  100           => 61
  1000          => 619
  1_000_000     => 618_033
  1_000_000_000 => 618_033_989
}

// These were worked out from README.md's formula. The tiniest change to the ratio moves the stride
// of some counts, and the model only knows the ratio's first ten digits.
test "the stride uses the exact ratio" {
  expect stride(75_025) == 46_368
  expect stride(1 << 56) == 0x9e_3779_b97f_4a7d
}

test "the walk goes against the stride" {
  expect backward(5).map(visit => visit.index) == [2, 4, 1, 3, 0]
}

test "the walk visits each slot once" {
  for count in 0..300 {
    expect backward(count).map(visit => visit.index).sorted() == List.filled_by(count, slot => slot)
  }
}
