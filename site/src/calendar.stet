// How waste builds up between pickups. A day is a count of days since January 1, 1970.
import json { Json }

pub table Weekday | label: Str  | short: Str {
  monday          | "Monday"    | "Mon"
  tuesday         | "Tuesday"   | "Tue"
  wednesday       | "Wednesday" | "Wed"
  thursday        | "Thursday"  | "Thu"
  friday          | "Friday"    | "Fri"
  saturday        | "Saturday"  | "Sat"
  sunday          | "Sunday"    | "Sun"
}

pub Weekday is Json

// This is beyond the year 9999.
pub const end_of_time = 3_000_000

pub type Day = Int where 0 <= it <= end_of_time

// The truck has always come since this day, which is a week before the first.
pub const long_ago = -7

// Any Monday will do to start an ordinary week.
pub const a_monday = 4

pub type Pickups = List<Weekday>
  where not it.is_empty(), "The truck has to come at least once a week."

pub type ExtraPercent = Int where 0 <= it <= 1000, "Enter 0 to 1,000 percent."

// What a busy period adds to the waste, on each day from its first to its last.
pub data PeriodExtra { percent: ExtraPercent, first_day: Int, last_day: Int }

pub table Mark | label: Str {
  no_truck     | "No truck"
  extra_pickup | "Extra pickup"
}

pub Mark is Json

// `marks` has just the marks that count, by their days.
pub data Calendar {
  pickups: Pickups,
  weekend_extra: ExtraPercent,
  period_extra: PeriodExtra? = none,
  marks: Map<Int, Mark> = Map(),
}

pub table weekday_at(days_after_monday: Int) -> Weekday {
  0    => :monday
  1    => :tuesday
  2    => :wednesday
  3    => :thursday
  4    => :friday
  5    => :saturday
  else => :sunday
}

pub fn weekday(day: Int) -> Weekday { weekday_at((day - a_monday).floor_mod(7)) }

pub fn Calendar.is_usual_pickup(self, day: Int) -> Bool { @pickups.has(weekday(day)) }

// Whether the truck really comes on this day's morning.
pub fn Calendar.is_pickup(self, day: Int) -> Bool {
  if @marks.get(day) is some(mark) { mark == :extra_pickup } else { @is_usual_pickup(day) }
}

pub type Pickup = usual | missed | extra

// "No truck" on a day without a usual pickup misses none, and a usual day has no extra one.
pub fn Calendar.pickup_on(self, day: Int) -> Pickup? {
  claim (result == :usual or result == :extra) == @is_pickup(day)
  claim (result == :usual or result == :missed) == @is_usual_pickup(day)

  match (@is_usual_pickup(day), @is_pickup(day)) {
    (true, true) => :usual
    (true, false) => :missed
    (false, true) => :extra
    (false, false) => none
  }
}

// An ordinary day's waste, with the most that a weekend and a period can each add.
const largest_share = 100 + 1000 + 1000

// The waste that's thrown away on this day, in percent of an ordinary weekday's.
pub fn Calendar.share(self, day: Int) -> Int {
  weekend = if weekday(day) is :saturday | :sunday { @weekend_extra } else { 0 }
  period = if @period_extra is some(extra) and extra.first_day <= day <= extra.last_day {
    extra.percent
  } else {
    0
  }

  100 + weekend + period
}

// All the waste that's waiting on this day's evening, in percent of an ordinary weekday's. The
// truck comes in the morning, and takes everything, including whatever has overflowed.
pub fn Calendar.backlog(self, day: Day) -> Int {
  claim result == @piled_up(long_ago, day) and 100 <= result

  // Without marks the truck comes every week, so no more than seven days' waste is ever waiting.
  claim if @marks.is_empty() { result <= 7 * largest_share }

  @backlog_since(long_ago, day)
}

// What the backlog would be if the truck came on the morning of `from` too.
pub fn Calendar.backlog_since(self, from: Int, day: Day) -> Int {
  require long_ago <= from <= day
  claim result == @piled_up(from, day)

  var total = @share(day), earliest: Int = day
  while earliest > from and not @is_pickup(earliest) {
    invariant from <= earliest <= day
    invariant total + @piled_up(from, earliest) - @share(earliest) == @piled_up(from, day)

    earliest -= 1
    total += @share(earliest)
  }

  total
}

pub spec fn Calendar.piled_up(self, from: Int, day: Int) -> Int {
  require long_ago <= from <= day <= end_of_time
  decreases day - from

  @share(day) + if day == from or @is_pickup(day) { 0 } else { @piled_up(from, day - 1) }
}

// The first usual pickup after this day.
pub fn Calendar.next_usual_pickup(self, day: Int) -> Int {
  claim result > day and @is_usual_pickup(result)
  claim every between in day + 1..result { not @is_usual_pickup(between) }

  var next = day + 1
  while not @is_usual_pickup(next) { next += 1 }
  next
}
