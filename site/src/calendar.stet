// How waste builds up between pickups. A day is a count of days since January 1, 1970.
import json { Json }

pub table Weekday | label: Str  | short: Str {
  monday          | "Monday"    | "Mon"
  tuesday         | "Tuesday"   | "Tue"
  wednesday       | "Wednesday" | "Wed"
  thursday        | "Thursday"  | "Thu"
  friday          | "Friday"    | "Fri"
  saturday        | "Saturday"  | "Sat"
  sunday          | "Sunday"    | "Sun"
}

pub Weekday is Json

// This is beyond the year 9999.
const last_day = 3_000_000

pub type Day = Int where 0 <= it <= last_day

// Any Monday will do to start an ordinary week.
pub const a_monday = 4

pub type Pickups = List<Weekday>
  where not it.is_empty(), "The truck has to come at least once a week."

pub type ExtraPercent = Int where 0 <= it <= 1000, "Enter 0 to 1,000 percent."

// A run of days with more waste than usual, such as the kimchi-making season.
pub data Rush { first_day: Int, last_day: Int, extra: ExtraPercent }

pub data Calendar { pickups: Pickups, weekend_extra: ExtraPercent, rush: Rush? = none }

pub table weekday_at(days_after_monday: Int) -> Weekday {
  0    => :monday
  1    => :tuesday
  2    => :wednesday
  3    => :thursday
  4    => :friday
  5    => :saturday
  else => :sunday
}

pub fn weekday(day: Int) -> Weekday { weekday_at((day - a_monday).floor_mod(7)) }

pub fn Calendar.is_pickup(self, day: Int) -> Bool { @pickups.has(weekday(day)) }

// The waste that's thrown away on this day, in percent of an ordinary weekday's.
pub fn Calendar.share(self, day: Int) -> Int {
  weekend = if weekday(day) is :saturday | :sunday { @weekend_extra } else { 0 }
  rush = if @rush is some(rush) and rush.first_day <= day <= rush.last_day { rush.extra } else { 0 }
  100 + weekend + rush
}

// All the waste that's waiting on this day's evening, in percent of an ordinary weekday's. The
// truck comes in the morning, and takes everything, including whatever has overflowed.
pub fn Calendar.backlog(self, day: Day) -> Int {
  claim result == @piled_up(day, 6) and 100 <= result <= 14_700

  var total = @share(day), back = 0
  while back < 6 and not @is_pickup(day - back) {
    back += 1
    total += @share(day - back)
  }

  total
}

// The backlog, looking no more than `days` days back for the last pickup.
spec fn Calendar.piled_up(self, day: Int, days: Int) -> Int {
  require 0 <= days <= 6 and -7 <= day - days and day <= last_day
  decreases days

  @share(day) + if days == 0 or @is_pickup(day) { 0 } else { @piled_up(day - 1, days - 1) }
}

// Each evening has that day's waste, and the previous evening's too unless the truck came.
pub proof fn waste_stays_until_a_pickup(calendar: Calendar, day: Day) {
  require day > 0
  claim calendar.backlog(day)
    == calendar.share(day) + if calendar.is_pickup(day) { 0 } else { calendar.backlog(day - 1) }

  prove any back in 0..7 { calendar.is_pickup(day - back) }
}

// Without a rush, every week is the same, so one week's forecast stands for them all.
pub proof fn weeks_repeat(calendar: Calendar, day: Day) {
  require calendar.rush is none and day + 7 <= last_day
  claim calendar.backlog(day + 7) == calendar.backlog(day)
}

// Before a rush, and from the first pickup after it, the days are ordinary ones. So a forecast of
// the days in between misses no overflow that the rush causes.
pub proof fn rush_ends_at_a_pickup(calendar: Calendar, rush: Rush, pickup: Day, day: Day) {
  require calendar.rush == rush and pickup > rush.last_day and calendar.is_pickup(pickup)
  require day < rush.first_day or day >= pickup
  claim calendar.backlog(day) == Calendar { ..calendar, rush: none }.backlog(day)
}

// The first pickup after this day.
pub fn Calendar.next_pickup(self, day: Int) -> Int {
  claim result > day and @is_pickup(result)
  claim every between in day + 1..result { not @is_pickup(between) }

  var next = day + 1
  while not @is_pickup(next) { next += 1 }
  next
}
