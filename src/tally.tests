fn stretches(times: [(Int, Int)]) -> List<Stretch> {
  times.map(((from, to)) => Stretch { from, to })
}

fn tally_of(times: [(Int, Int)]) -> Tally {
  var counted = Tally.new()
  for stretch in stretches(times) { counted.add(stretch, 1) }
  counted
}

test "stretches that are back to back join up, and don't overlap" {
  counted = tally_of([(5, 9), (0, 5), (10, 12)])
  expect counted.at_least(1) == stretches([(0, 9), (10, 12)])
  expect counted.at_least(2) == []
}

test "a stretch is unbroken if one takes over from another" {
  expect tally_of([(0, 9), (2, 4), (4, 6), (3, 5)]).at_least(2) == stretches([(2, 6)])
}

test "what's added can be taken away" {
  var counted = tally_of([(0, 9), (2, 12)])
  counted.add(Stretch { from: 0, to: 9 }, -1)
  expect counted.at_least(1) == stretches([(2, 12)])
}

test "an overlap needs a shared minute" {
  apart = stretches([(2, 4), (6, 8)])
  expect first_overlap(apart, 4, 6) is none and first_overlap(apart, 8, 9) is none
  expect first_overlap(apart, 3, 7) == apart[0] and first_overlap(apart, 4, 7) == apart[1]
}

test "agrees with counting each minute" (drawn: List<(u8, u8)>, extra: u8) {
  times = drawn.map(((from, length)) => (Int(from % 32), Int(from % 32) + 1 + length % 8))
  least = 1 + Int(extra % 3)
  found = tally_of(times).at_least(least)
  for at in 0..41 {
    count = times.count(((from, to)) => from <= at < to)
    expect found.count(stretch => stretch.from <= at < stretch.to) == Int(count >= least)
  }

  for at in 1..found.size { expect found[at - 1].to < found[at].from }
}
