// Uses each time as its own id.
fn paired_times(published: [Int], operated: [Int], max_gap: Int) -> List<(Int, Int)> {
  pairs = pair(
    published.map(time => Departure { time, id: time }),
    operated.map(time => Departure { time, id: time }),
    max_gap,
  )

  pairs.map(found => (found.published, found.operated))
}

expect paired_times([0, 100], [90], 500) == [(100, 90)]
expect paired_times([0], [60], 60) == [(0, 60)]
expect paired_times([0], [61], 60).is_empty()

// A shuttle that moves by half its interval is a tie everywhere, and still moves as a whole.
expect paired_times([0, 60, 120], [30, 90, 150], 500) == [(0, 30), (60, 90), (120, 150)]
expect paired_times([30, 90, 150], [0, 60, 120], 500) == [(30, 0), (90, 60), (150, 120)]

// The comparison below takes cubic time.
type Times = List<u8> where it.size <= 30

test "each pair is the closest of those left, until none is close enough" (
  published: Times,
  operated: Times,
  max_gap: u8,
) {
  var left = published.map(time => Int(time)), right = operated.map(time => Int(time))
  for (from, to) in paired_times(left, right, max_gap) {
    gap = (from - to).abs()
    expect gap <= max_gap
    expect left.all(a => right.all(b => (a - b).abs() >= gap))
    _ = left.remove(left.find(from) else panic("it was paired twice"))
    _ = right.remove(right.find(to) else panic("it was paired twice"))
  }

  expect left.all(a => right.all(b => (a - b).abs() > max_gap))
}
