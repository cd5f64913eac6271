// What a change to one of the partner's dated flights is.
import ./legs { Itinerary }
import ./schedule { FlightDate }

pub type Action = retime | stops | cancel | add

// An empty itinerary means that there's no flight.
pub data Edit { was: Itinerary, now: Itinerary }

pub fn Edit.action(self) -> Action {
  if @was.is_empty() { return :add }
  if @now.is_empty() { return :cancel }
  if legs.stops(@was) == legs.stops(@now) { :retime } else { :stops }
}

// Returns the legs that a flight gains before and after its own, if it keeps all of those.
pub fn Edit.new_ends(self) -> (Itinerary, Itinerary)? {
  start = try @now.find(try @was.first())
  if @now[start..].first_items(@was.size) != @was { return none }
  (@now[..start].list(), @now[start + @was.size..].list())
}

pub data Change { flight: FlightDate, update: Edit, operated_by: List<Text> }
