// A drawing's busy periods. They're kept apart, so that the truck has taken the last of one's waste
// before the next begins, even if it only comes once a week.
import json { Json }
import time
import ./calendar { Day }
import ./complex { Period, PeriodStart, Settings }
import ./period { first_day, last_day }
import ./waste { comes_weekly, is_in_span, is_ordinary_outside_the_span, waiting }

pub const most_periods = 8
const days_between = 7

// A period keeps its id when its name or its dates change.
pub type Periods { pub readonly by_id: Map<Int, Period> = Map() }
  claim @by_id.size <= 8
  // allow(slow-guard): there are at most eight
  claim every id, period in @by_id {
    every other_id, other in @by_id { id == other_id or have_a_week_between(period, other) }
  }

pub Periods is Json

pub fn have_a_week_between(one: Period, other: Period) -> Bool {
  other.start.day_number() - one.start.day_number() >= one.days + 7
    or one.start.day_number() - other.start.day_number() >= other.days + 7
}

// A period's forecast starts from ordinary days. That's right, since on its eve and all through its
// span, no other period's waste or marks have any effect.
pub proof fn periods_never_meet(settings: Settings, one: Period, other: Period, day: Day) {
  require have_a_week_between(one, other)
  require is_in_span(settings, one, day) or day == first_day(one) - 1
  claim not is_in_span(settings, other, day)
  claim waiting(settings, other, day) == waiting(settings, none, day)

  comes_weekly(settings, last_day(one) + 1)
  comes_weekly(settings, last_day(other) + 1)
  is_ordinary_outside_the_span(settings, other, day)
}

pub fn Periods.new() -> Periods { Periods {} }

pub fn Periods.of_one(period: Period) -> Periods {
  claim result.by_id.size == 1 and result.by_id.get(0) == period

  var by_id = Map<Int, Period>()
  by_id[0] = period
  Periods { by_id }
}

pub fn Periods.is_full(self) -> Bool { @by_id.size == most_periods }

pub fn Periods.ids_by_first_day(self) -> List<Int> {
  @by_id.keys().sorted_by(id => first_day(@by_id[id]))
}

// The earliest of the other periods that this one is too close to.
fn Periods.in_the_way(self, id: Int, period: Period) -> Period? {
  claim (result is none)
    == every other_id, other in @by_id { other_id == id or have_a_week_between(period, other) }

  claim if result is some(found) {
    not have_a_week_between(period, found)
      and any other_id, other in @by_id { other_id != id and other == found }
  }

  var earliest: Period? = none
  for other_id, other in @by_id {
    between = max(first_day(other) - last_day(period), first_day(period) - last_day(other)) - 1
    if other_id == id or between >= days_between { continue }
    if earliest is some(found) and found.start < other.start { continue }
    earliest = other
  }

  earliest
}

// If the changed period is too close to another, this changes nothing, and returns that other one.
pub fn Periods.replace(edit self, id: Int, changed: Period) -> Period? {
  require @by_id.has(id)
  claim result == (old self).in_the_way(id, changed)
  claim if result is none { @by_id.get(id) == changed } else { identical(self, old self) }
  claim every other: Int { other == id or @by_id.get(other) == (old @by_id).get(other) }

  if @in_the_way(id, changed) is some(other) { return other }
  @by_id[id] = changed
  none
}

// Puts the period on the first free dates from its own on, and returns its id.
pub fn Periods.add(edit self, period: Period) -> Int? {
  claim (result is none) == (old @by_id.size == 8)
  claim if result is some(id) {
    not old @by_id.has(id)
      and @by_id.get(id) is some(added)
      and added == Period { ..period, start: added.start }
  }

  claim every other: Int {
    result == other or @by_id.get(other) == (old @by_id).get(other)
  }

  if @is_full() { return none }
  var id = 0, moved = period
  while @by_id.has(id) { id += 1 }
  while @in_the_way(id, moved) is not none { moved.start = day_after(moved.start) }
  @by_id[id] = moved
  id
}

// After the last date that a period may start on comes the first.
fn day_after(start: PeriodStart) -> PeriodStart {
  PeriodStart.of(time.Date.from_day_number(start.day_number() + 1))
    else time.Date { year: 2000, month: 1, day: 1 }
}

pub fn Periods.remove(edit self, id: Int) {
  claim not @by_id.has(id)
  claim every other: Int { other == id or @by_id.get(other) == (old @by_id).get(other) }

  _ = @by_id.swap_remove(id)
}
