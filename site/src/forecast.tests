import time
import ./calendar { PeriodExtra, Weekday, a_monday, weekday }

const three_a_week = Calendar { pickups: [:monday, :wednesday, :friday], weekend_extra: 20 }

fn week(calendar: Calendar, capacity: Size) -> Forecast {
  Forecast(calendar, a_monday, a_monday + 7, 1000, capacity)
}

expect weekday(time.Date { year: 2027, month: 11, day: 20 }.day_number()) == :saturday

test "waste builds up until the morning of the next pickup" {
  grams = week(three_a_week, 5000).evenings.map(evening => evening.grams)
  expect grams == [1000, 2000, 1000, 2000, 1000, 2200, 3400]
}

test "the weekend's waste is still there on Monday if the truck comes later" {
  forecast = week(Calendar { pickups: [:wednesday], weekend_extra: 0 }, 5000)
  expect forecast.evenings.map(evening => evening.grams)
    == [6000, 7000, 1000, 2000, 3000, 4000, 5000]
  expect forecast.overflows().map(evening => weekday(evening.day)) == [:monday, :tuesday]
}

test "a site that's exactly full doesn't overflow, and one gram more does" {
  expect week(three_a_week, 3400).overflows().is_empty()
  forecast = week(three_a_week, 3399)
  expect forecast.overflows().map(evening => weekday(evening.day)) == [:sunday]
  expect forecast.percent_full(forecast.peak()) == 101
}

test "a period adds to its own days, and its waste waits for a pickup" {
  period_extra = PeriodExtra { percent: 50, first_day: a_monday + 1, last_day: a_monday + 4 }
  grams =
    week(Calendar { ..three_a_week, period_extra }, 5000).evenings.map(evening => evening.grams)
  expect grams == [1000, 2500, 1500, 3000, 1500, 2700, 3900]
}
