// How full one site gets, evening by evening, and when it overflows.
import ./calendar { Calendar, Day, long_ago }

pub data Evening { key day: Day, grams: Int }

// `capacity` is the grams that all of the site's bins hold together.
pub data Forecast { capacity: Size, evenings: List<Evening> }

// The grams that are waiting on an evening. They're rounded up, so no overflow is rounded away.
pub fn grams_waiting(daily_grams: Int, backlog: Int) -> Int {
  (daily_grams * backlog).ceil_div(100)
}

// Covers the days from `from` up to, but not including, `until`.
pub fn Forecast.new(
  calendar: Calendar,
  from: Day,
  until: Day,
  daily_grams: Int,
  capacity: Size,
) -> Forecast {
  require from <= until
  claim result.capacity == capacity and result.evenings.size == until - from
  claim every i, evening in result.evenings {
    evening.day == from + i
      and evening.grams == grams_waiting(daily_grams, calendar.piled_up(long_ago, from + i))
  }

  var evenings = List<Evening>()
  for day in from..until {
    evenings.push(Evening { day, grams: grams_waiting(daily_grams, calendar.backlog(day)) })
  }

  Forecast { capacity, evenings }
}

pub spec fn Forecast.never_overflows(self) -> Bool {
  every evening in @evenings { evening.grams <= @capacity }
}

pub fn Forecast.overflows(self) -> List<Evening> {
  claim result.is_empty() == @never_overflows()

  @evenings.filter(evening => evening.grams > @capacity)
}

// The first of the fullest evenings.
pub fn Forecast.peak(self) -> Evening {
  claim @evenings.has(result) and every evening in @evenings { evening.grams <= result.grams }

  @evenings.min_by(evening => -evening.grams) else panic("a forecast has at least one day")
}

// This is rounded up, so that it's over 100 exactly when the site overflows.
pub fn Forecast.percent_full(self, evening: Evening) -> Int {
  require @capacity > 0
  claim (result > 100) == (evening.grams > @capacity)

  (evening.grams * 100).ceil_div(@capacity)
}

// The days that are listed are exactly those with more waste waiting than the bins hold. The
// claims in warnings.stet say that none is missing, but only this says that no other is listed.
pub proof fn no_overflow_is_hidden(
  calendar: Calendar,
  from: Day,
  until: Day,
  daily_grams: Int,
  capacity: Size,
  day: Day,
) {
  require from <= day < until

  spec forecast = Forecast(calendar, from, until, daily_grams, capacity)
  claim forecast.overflows().any(evening => evening.day == day)
    == (daily_grams * calendar.backlog(day) > capacity * 100)
}
