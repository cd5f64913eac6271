// Clock change tables, which convert between universal time and each station's local time.
import ./calendar { Minute, minutes_per_day }
import ./legs { Station }
import ./rows { Row }

// How many minutes a station's clocks are ahead of universal time.
pub type Offset = Int where -minutes_per_day < it < minutes_per_day

// The start of a row that has no date.
const since_always = Int.min_value()

// `from` is in universal time.
pub data Change { from: Minute, offset: Offset }

// One station's clock. `offsets` lists each offset once, to save trying every change.
pub type StationClock { changes: List<Change> = [], offsets: List<Offset> = [] }
  claim every j in 0..@changes.size {
    every i in 0..j { @changes[i].from < @changes[j].from }
  }
  claim every change in @changes { @offsets.has(change.offset) }

// Returns false if the clock already changes to another offset at that time.
fn StationClock.add(edit self, change: Change) -> Bool {
  at = @changes.partition_point(other => other.from < change.from)
  if @changes.get(at) is some(other) and other.from == change.from { return other == change }
  if not @offsets.has(change.offset) { @offsets.push(change.offset) }
  @changes.insert(at, change)
  true
}

// The offset of the latest change at or before an instant.
pub spec fn StationClock.offset(self, universal: Int) -> Int {
  @changes.last_where(change => change.from <= universal)?.offset else 0
}

// Returns none before the table's first row.
pub fn StationClock.to_local(self, universal: Minute) -> Minute? {
  // The offset is that of the latest change at or before that instant.
  claim (result is none) == @changes.all(change => universal < change.from)
  claim every change in @changes {
    if change.from <= universal
        and not @changes.any(later => change.from < later.from <= universal) {
      result is some(local) and local == universal + change.offset
    }
  }

  claim if result is some(local) { local == universal + @offset(universal) }

  universal + try @offset_at(universal)
}

fn StationClock.offset_at(self, universal: Minute) -> Offset? {
  claim if result is some(offset) { offset == @offset(universal) }

  begun = @changes.partition_point(change => change.from <= universal)
  if begun == 0 { none } else { @changes[begun - 1].offset }
}

// Returns the first instant after `after` at which the clock shows `local`. It shows some times
// twice when it goes back, and skips some when it goes forward.
pub fn StationClock.to_universal(self, local: Minute, after: Minute) -> Minute? {
  claim if result is some(universal) { universal > after and @to_local(universal) == local }
  claim if result is some(universal) { local == universal + @offset(universal) }
  claim every instant: Minute {
    if instant > after and @offset_at(instant) is some(offset) and instant + offset == local {
      result is some(universal) and universal <= instant
    }
  }

  var first: Minute? = none
  for at, offset in @offsets {
    invariant every tried in @offsets[..at] {
      if local - tried > after
          and Minute.of(local - tried) is some(instant)
          and @offset_at(instant) == tried {
        first is some(found) and found <= instant
      }
    }

    universal = local - offset
    if universal > after and @offset_at(universal) == offset {
      first = min(first else universal, universal)
    }
  }

  first
}

// Returns true if `local` is earlier than what the clock shows at the table's first row.
pub fn StationClock.begins_after(self, local: Minute) -> Bool {
  first = @changes.first() else return true
  local - first.offset < first.from
}

pub type Clocks { by_station: Map<Station, StationClock> }

pub fn Clocks.new() -> Clocks { Clocks { by_station: Map() } }

pub fn Clocks.get(self, station: Station) -> read StationClock? { @by_station.get(station) }

// Returns the least and the greatest offset of a station, or of any on Earth if it's in no table.
pub fn Clocks.offset_range(self, station: Station) -> (Int, Int) {
  clock = @by_station.get(station)
  (clock?.offsets.min() else (-12 * 60), clock?.offsets.max() else (14 * 60))
}

// What a station's clock shows at an instant.
pub spec fn Clocks.show(self, station: Station, universal: Int) -> Int {
  if @by_station.get(station) is some(clock) {
    universal + clock.offset(universal)
  } else {
    universal
  }
}

// Reads +01:00 or -03:30.
fn parse_offset(text: Str) -> Offset? {
  if text.strip_prefix("-") is some(behind) {
    return Offset.of(-(try calendar.parse_time_of_day(behind)))
  }

  Offset.of(try calendar.parse_time_of_day(try text.strip_prefix("+")))
}

fn parse_change(row: Row, from: Str, offset: Str) -> Change {
  start = if from.is_empty() { some(since_always) } else { calendar.parse_universal_time(from) }
  Change {
    from: start else fail row.problem("\"{from}\" isn't a time such as 2027-03-28 01:00"),
    offset: parse_offset(offset)
      else fail row.problem("\"{offset}\" isn't an offset such as +01:00"),
  }
}

pub fn Clocks.add_table(edit self, text: Str) {
  for row in rows.read(text, ["stations", "from_utc", "offset"]) {
    [stations, from, offset] = row.cells else panic("a row has every column")
    change = parse_change(row, from, offset)
    if stations.is_empty() { fail row.problem("the row names no station") }
    for code in stations.words() {
      station =
        legs.parse_station(code) else fail row.problem("{legs.ItineraryError.not_a_station(code)}")
      if not @by_station.get_or_insert(station, StationClock {}).add(change) {
        fail row.problem("{station} already has another offset from that time")
      }
    }
  }
}
