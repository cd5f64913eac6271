// What one flight number flies on each date. It's kept as spells in which every week is alike, so a
// period that runs until 9999 costs no more than a short one.
import ./calendar { Day, first_day, last_day, weekday }
import ./legs { Itinerary, Leg }
import ./periods { Period, Weekdays }

// An itinerary for each weekday, from Monday. An empty one means that the flight doesn't run.
data Spell { from: Day, until: Day, week: [Itinerary; 7] }

pub type Diary { spells: List<Spell> }
  claim every spell in @spells { spell.from <= spell.until }
  claim every j in 0..@spells.size {
    every i in 0..j { @spells[i].until < @spells[j].from }
  }
  claim every day: Day {
    any spell in @spells { spell.covers(day) }
  }

spec fn Spell.covers(self, day: Day) -> Bool { @from <= day <= @until }

pub spec fn Diary.entry(self, day: Day) -> [Leg] {
  opaque

  claim every spell in @spells {
    if spell.covers(day) { result == spell.week[weekday(day)] }
  }

  claim any spell in @spells { spell.covers(day) }

  at = @spells.find_where(spell => spell.covers(day)) else return []
  @spells[at].week[weekday(day)]
}

pub fn Diary.new() -> Diary {
  claim every day: Day { result.entry(day).size == 0 }

  Diary { spells: [Spell { from: first_day, until: last_day, week: [Itinerary(); 7] }] }
}

// Returns the position of the spell that has this day.
fn Diary.position(self, day: Day) -> Int {
  claim 0 <= result < @spells.size and @spells[result].covers(day)

  @spells.partition_point(spell => spell.until < day)
}

// Makes a spell begin on this day.
fn Diary.cut_before(edit self, day: Day) {
  claim every other: Day { @entry(other) == (old self).entry(other) }
  claim @is_cut_before(day)
  claim every other: Day {
    if (old self).is_cut_before(other) { @is_cut_before(other) }
  }

  at = @position(day)
  if @spells[at].from == day { return }
  rest = Spell { ..@spells[at], from: day }
  @spells[at].until = day - 1
  @spells.insert(at + 1, rest)
}

spec fn Diary.is_cut_before(self, day: Int) -> Bool {
  every spell in @spells { spell.until < day or day <= spell.from }
}

pub fn Diary.write(edit self, period: Period, itinerary: Itinerary) {
  claim every day: Day {
    @entry(day) == if period.has(day) { itinerary[..] } else { (old self).entry(day) }
  }

  @cut_before(period.from)
  if period.until < last_day { @cut_before(period.until + 1) }
  @write_spells(period, itinerary)
}

fn Diary.write_spells(edit self, period: Period, itinerary: Itinerary) {
  proved require @is_cut_before(period.from) and @is_cut_before(period.until + 1)
  claim every day: Day {
    @entry(day) == if period.has(day) { itinerary[..] } else { (old self).entry(day) }
  } by {
    spec at = (old self).position(day)
    prove @spells[at].covers(day)
  }

  first = @position(period.from)
  for at in first..@position(period.until) + 1 {
    invariant @spells.size == (old @spells).size
    invariant every other, spell in @spells {
      if first <= other < at {
        spell.is_written((old @spells)[other], period.weekdays, itinerary)
      } else {
        spell == (old @spells)[other]
      }
    }

    @spells[at].write(period.weekdays, itinerary)
  }
}

spec fn Spell.is_written(self, earlier: Spell, weekdays: Weekdays, itinerary: Itinerary) -> Bool {
  @from == earlier.from and @until == earlier.until and every at in 0..7 {
    @week[at] == if weekdays[at] { itinerary } else { earlier.week[at] }
  }
}

fn Spell.write(edit self, weekdays: Weekdays, itinerary: Itinerary) {
  claim @from == old @from and @until == old @until
  claim every at in 0..7 {
    @week[at] == if weekdays[at] { itinerary } else { (old @week)[at] }
  }

  for at in 0..7 {
    if weekdays[at] { @week[at] = itinerary }
  }
}

// Returns the dates of the spell on which it has this itinerary, or else those on which it hasn't.
fn Spell.dates(self, itinerary: [Leg], is_flown: Bool) -> Period {
  claim result.from == @from and result.until == @until
  claim every day: Day {
    result.has(day) == (@covers(day) and (@week[weekday(day)] == itinerary) == is_flown)
  }

  var weekdays = [false; 7]
  for at in 0..7 { weekdays[at] = (@week[at] == itinerary) == is_flown }
  Period { from: @from, until: @until, weekdays }
}

// Returns the period's first date that doesn't have this itinerary.
pub fn Diary.first_other(self, period: Period, itinerary: [Leg]) -> Day? {
  claim if result is some(day) { period.has(day) and @entry(day) != itinerary }
  claim every day: Day {
    if period.has(day) and @entry(day) != itinerary { result is some(first) and first <= day }
  }

  for at in @position(period.from)..@position(period.until) + 1 {
    others = @spells[at].dates(itinerary, is_flown: false)
    if others.shared_with(period).first() is some(day) { return day }
  }

  none
}

// Returns each itinerary that's flown, with its dates as periods that follow one another.
pub fn Diary.by_itinerary(self) -> Map<Itinerary, List<Period>> {
  claim every itinerary, parts in result {
    every day: Day {
      if periods.any_has(parts, day) { @entry(day) == itinerary }
    }
  }

  claim every day: Day { @entry(day).size == 0 or has_date(result, day) }

  var groups = Map<Itinerary, List<Period>>()
  for at, spell in @spells {
    invariant every done in 0..at { @spells[done].is_listed(groups, 7) }

    spell.list(edit groups)
  }

  groups
}

pub spec fn has_date(groups: Map<Itinerary, List<Period>>, day: Day) -> Bool {
  any _, parts in groups { periods.any_has(parts, day) }
}

// Says that each of the spell's flights is listed, on the weekdays before `end`.
spec fn Spell.is_listed(self, groups: Map<Itinerary, List<Period>>, end: Int) -> Bool {
  every day: Day {
    flown = @week[weekday(day)]
    if @covers(day) and weekday(day) < end and not flown.is_empty() {
      groups.get(flown) is some(parts) and periods.any_has(parts, day)
    }
  }
}

fn Spell.list(self, edit groups: Map<Itinerary, List<Period>>) {
  claim @is_listed(groups, 7)
  claim every itinerary, parts in groups {
    every day: Day {
      not periods.any_has(parts, day)
        or (@covers(day) and @week[weekday(day)] == itinerary)
        or ((old groups).get(itinerary) is some(earlier) and periods.any_has(earlier, day))
    }
  }

  claim every itinerary, parts in old groups {
    groups.get(itinerary) is some(more) and parts.is_prefix_of(more)
  }

  for at, itinerary in @week {
    invariant @is_listed(groups, at)

    if itinerary.is_empty() { continue }
    dates = @dates(itinerary, is_flown: true)
    edit parts = groups.get_or_insert(itinerary, [])
    if parts.last() != dates { parts.push(dates) }
  }
}
