// Pairs published departures with operated ones, the closest two first.
import ./calendar { Minute }

pub data Departure { time: Minute, id: Int }

pub data Pair { published: Int, operated: Int }

// An entry in a list, in order of time, of the departures that aren't paired yet. The closest two
// from different sides are always neighbors in it, so no others need to be compared.
data Entry {
  departure: Departure,
  is_published: Bool,
  is_paired: Bool = false,
  previous: Int = 0,
  next: Int = 0,
}

// The order of the fields makes the earlier of two equal gaps come first.
data Gap { minutes: Int, earlier: Int, later: Int }

Gap is Ordered

// Returns pairs of ids. No two departures more than `max_gap` minutes apart are paired.
pub fn pair(published: [Departure], operated: [Departure], max_gap: Int) -> List<Pair> {
  var entries = published.map(departure => Entry { departure, is_published: true })
  entries.extend(operated.map(departure => Entry { departure, is_published: false }))
  entries.sort_by_int(entry => entry.departure.time)

  var gaps = Heap<Gap>()
  for at in 0..entries.size {
    entries[at].previous = at - 1
    entries[at].next = at + 1
    offer(edit gaps, entries, at - 1, at, max_gap)
  }

  var pairs = List<Pair>()
  while gaps.pop((a, b) => a < b) is some(gap) {
    earlier = entries[gap.earlier]
    later = entries[gap.later]
    if earlier.is_paired or later.is_paired { continue }
    (first, second) = if earlier.is_published { (earlier, later) } else { (later, earlier) }
    pairs.push(Pair { published: first.departure.id, operated: second.departure.id })

    entries[gap.earlier].is_paired = true
    entries[gap.later].is_paired = true
    if earlier.previous >= 0 { entries[earlier.previous].next = later.next }
    if later.next < entries.size { entries[later.next].previous = earlier.previous }
    offer(edit gaps, entries, earlier.previous, later.next, max_gap)
  }

  pairs
}

// Records the gap between two neighbors, if both exist and they could be a pair.
fn offer(edit gaps: Heap<Gap>, entries: [Entry], earlier: Int, later: Int, max_gap: Int) {
  first = entries.get(earlier) else return
  second = entries.get(later) else return
  minutes = second.departure.time - first.departure.time
  if first.is_published != second.is_published and minutes <= max_gap {
    gaps.push(Gap { minutes, earlier, later }, (a, b) => a < b)
  }
}
