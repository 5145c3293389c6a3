// The stride is part of the format, so these must never change.
test stride {
  1             => 0
  2             => 1
  3             => 1
  4             => 3
  5             => 3
  6             => 5
  10            => 7
  100           => 61
  1000          => 619
  1_000_000     => 618_033
  1_000_000_000 => 618_033_989
}

test "the walk goes against the stride" {
  expect backward(5).map(visit => visit.index) == [2, 4, 1, 3, 0]
}

test "the walk visits each slot once" {
  for count in 0..300 {
    expect backward(count).map(visit => visit.index).sorted() == List.filled_by(count, slot => slot)
  }
}
