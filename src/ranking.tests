import ./samples { pair_of }

test "a pair is likely to work from 50%, before rounding, and the rest all tie" {
  (short, long) = (pair_of(0, 1), pair_of(0, 90))
  expect Rank.of(short, 0.5) < Rank.of(long, 0.99)
  expect Rank.of(long, 0.5) < Rank.of(short, 0.4999)
  expect Rank.of(long, 0.4999) == Rank.of(short, 0.1)
}
