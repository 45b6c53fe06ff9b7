// The field for a period's first day. A date goes from here to Undo in three stages.
//
// 1. It's entered. The field changes with each key, so a typed date waits for Enter, or for the
//    field to be left. One that's picked from the pop-up calendar goes on at once.
// 2. It's tried (`try_date`, and then project.try_change). The period moves there, which is shown
//    and saved, or else the date is refused. Some browsers report each date that's passed in the
//    calendar, so each try replaces the last, and a refusal takes them all back.
// 3. The trial ends (project.end_trial), and the move becomes one step to undo. That's at Enter, on
//    leaving the field or pressing in it again, or at the next edit, Undo or Redo.
import time
import ./agenda
import ./complex { PeriodStart }
import ./field { refuse, refuse_near }
import ./project

// The browser doesn't say what made a change, so one that comes while a key is down is taken as
// typed, and any other as picked.
type Source = typing | picking

type Entry {
  // What the field shows, which is none while it's blank or no real date.
  date: time.Date?,
  source: Source = :picking,
  // The last date that was tried, if it was too close to another period. It gets one notice, and
  // stays in the field until that's left, since the calendar may still be open.
  too_close: time.Date? = none,
}

fn Entry.first_day(self) -> PeriodStart? { PeriodStart.of(try @date) }

pub view FirstDayField(id: Int, start: time.Date) {
  var entry = Entry { date: start }

  // Undo, Redo and other tabs move the period too.
  task follow_period {
    restart on start

    if @entry.too_close is none { @entry.date = start }
  }

  // The field has to start from the newest first day, since leaving it enters whatever it shows.
  fn begin(source: Source) {
    project.catch_up_with_other_tabs()
    project.end_trial()
    @entry.source = source
  }

  // With no first day in the field, this only takes back an earlier try.
  fn try_date() {
    first_day = @entry.first_day()
    in_the_way = agenda.change(id, it => it.start = first_day else it.start, on_trial: true)
    if in_the_way is some(other) and @entry.too_close != @entry.date {
      refuse_near("First day", other)
    }

    @entry.too_close = if in_the_way is none { none } else { @entry.date }
  }

  fn finish() {
    try_date()
    project.end_trial()
    if @entry.first_day() is none { refuse("First day", "a date in the years 2000 to 2999") }
    @entry.too_close = none
    @entry.date = project.complex.periods.by_id.get(id)?.start
  }

  <label class="field">
    "First day"
    <input
      type="date"
      min="2000-01-01"
      max="2999-12-31"
      value={edit @entry.date}
      on.pointerdown={begin(:picking)}
      on.keydown={begin(source_of(event))}
      on.keyup={@entry.source = :picking}
      on.change={if @entry.source == :picking { try_date() }}
      on.blur={finish()}
      on.keydown.enter={finish()}
    />
  </label>
}

// A key that may open the calendar isn't typing. Its release would go to the calendar, so the field
// would think that it was still down.
fn source_of(event: KeyEvent) -> Source {
  may_open_calendar = event.key is " " | "Enter" | "F4" or (event.alt and event.key == "ArrowDown")
  if may_open_calendar { :picking } else { :typing }
}
