// How figures and names are written on the page.
import time
import ./calendar { weekday }
import ./forecast { Forecast }

// While the sites are kept, a higher limit on them changes nothing.
pub const for_more_sites = "For more sites, turn off “Keep these sites”."

// Sites are lettered A to Z, and then AA, AB and so on.
pub fn letter(position: Int) -> Text {
  last = "{Char(u8(65 + position % 26))}"
  if position < 26 { last } else { letter(position / 26 - 1) + last }
}

// This rounds up to a tenth, so that a small overflow isn't written as nothing.
pub fn kilograms(grams: Int) -> Text {
  tenths = grams.ceil_div(100)
  fraction = if tenths % 10 == 0 { "" } else { ".{tenths % 10}" }
  "{(tenths / 10).with_commas()}{fraction} kg"
}

pub fn listed(items: [Text]) -> Text {
  claim every item in items { result.contains(item) }

  match items {
    [] => ""
    [only] => only
    else => "{items[..items.size - 1].join(", ")} and {items[items.size - 1]}"
  }
}

pub fn weekday_name(day: Int) -> Text { weekday(day).label }

const months = ["Jan", "Feb", "Mar", "Apr", "May", "Jun", "Jul", "Aug", "Sep", "Oct", "Nov", "Dec"]

pub fn month_and_day(day: Int) -> Text {
  date = time.Date.from_day_number(day)
  "{months[date.month - 1]} {date.day}"
}

pub fn date_name(day: Int) -> Text { "{weekday(day).short} {month_and_day(day)}" }

pub fn date_and_year(day: Int) -> Text { "{date_name(day)}, {time.Date.from_day_number(day).year}" }

pub fn day_of_month(day: Int) -> Text { "{time.Date.from_day_number(day).day}" }

// Names every day that overflows, and by how much.
pub fn overflow_days(forecast: Forecast, day_name: fn(Int) -> Text) -> Text {
  claim names_each_overflow(result, forecast, day_name)

  listed(forecast.overflows().map(evening => {
    "{day_name(evening.day)} (by {kilograms(evening.grams - forecast.capacity)})"
  }))
}

pub spec fn names_each_overflow(text: [u8], forecast: Forecast, day_name: fn(Int) -> Text) -> Bool {
  every evening in forecast.evenings {
    if evening.grams > forecast.capacity {
      text.contains("{day_name(evening.day)} (by {kilograms(evening.grams - forecast.capacity)})")
    }
  }
}

pub proof fn names_the_day(text: [u8], forecast: Forecast, day_name: fn(Int) -> Text, at: Int) {
  require 0 <= at < forecast.evenings.size and forecast.evenings[at].grams > forecast.capacity
  require names_each_overflow(text, forecast, day_name)
  claim text.contains(day_name(forecast.evenings[at].day))
}

expect [0, 1, 93_500, 1_200_000].map(kilograms) == ["0 kg", "0.1 kg", "93.5 kg", "1,200 kg"]
expect listed(["a", "b", "c"]) == "a, b and c"
expect [0, 25, 26, 53].map(letter) == ["A", "Z", "AA", "BB"]
