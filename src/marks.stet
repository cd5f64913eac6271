// Sets of legs that are quick to look in.
import ./timetable { Flight }

// Some of a timetable's legs, by their positions. The list ends at the last of them.
pub data Marks { is_marked: List<Bool> = [] }

pub fn Marks.is_empty(self) -> Bool { @is_marked.is_empty() }

pub fn Marks.has(self, leg: Int) -> Bool { @is_marked.get(leg) == true }

pub fn Marks.add(edit self, leg: Int) {
  @is_marked.grow_to(leg + 1, false)
  @is_marked[leg] = true
}

// Some of our legs, and some of the partner's.
pub data MarkedLegs { operated: Marks = Marks {}, published: Marks = Marks {} }

// Returns true if a leg of the partner's flight is marked, or one of these operating legs is.
pub fn MarkedLegs.touch(self, flight: Flight, chain: [Int]) -> Bool {
  for leg in flight.first_leg..flight.end_leg {
    if @published.has(leg) { return true }
  }

  chain.any(leg => @operated.has(leg))
}
