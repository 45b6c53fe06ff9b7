import json
import ./example_complexes { in_2027 }

fn three_days(name: Str, month: Int, day: Int) -> Period {
  Period { name, start: in_2027(month, day), days: 3 }
}

// Chuseok is September 14 to 16, and the other period has id 1.
fn two() -> Periods {
  var periods = Periods.of_one(three_days("Chuseok", 9, 14))
  _ = periods.add(three_days("Other", 2, 6))
  periods
}

test "seven days have to lie between two periods, on either side" {
  (day, is_taken) = each((4, true), (5, false), (14, false), (23, false), (24, true))
  var periods = two()
  moved = three_days("Other", 9, day)
  expect periods.replace(1, moved)?.name == if is_taken { none } else { "Chuseok" }
  expect periods.by_id[1] == if is_taken { moved } else { two().by_id[1] }
}

test "a period isn't in its own way" {
  var periods = two()
  expect periods.replace(0, three_days("Chuseok", 9, 15)) is none
}

test "new periods take the first free dates, and there's no ninth" {
  var periods = two()
  for _ in 0..6 { expect periods.add(three_days("New", 9, 1)) is not none }
  expect periods.add(three_days("New", 1, 1)) is none
  starts = periods.ids_by_first_day().map(id => periods.by_id[id].start)
  expect starts.map(start => (Int(start.month), Int(start.day)))
    == [(2, 6), (9, 1), (9, 14), (9, 24), (10, 4), (10, 14), (10, 24), (11, 3)]
}

test "a new period finds free dates at the very end of the calendar" {
  last = Period { start: time.Date { year: 2999, month: 12, day: 31 } }
  var periods = Periods.of_one(last)
  expect periods.add(last) == 1 and periods.by_id[1].start.year == 2000
}

test "nine periods can't be read" {
  count = each(8, 9)
  entries = List.filled_by(count, i => `[ID,{"start":"202ID-09-14"}]`.replace("ID", "{i}"))
  text = `{"by_id":[` + entries.join(",") + `]}`
  expect json.try_decode<Periods>(text)?.by_id.size == if count == 8 { 8 } else { none }
}
