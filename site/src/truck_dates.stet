// A calendar of a period's span, on which the truck's dates are marked, and a list of the marks.
import time
import widgets/menus
import ./agenda
import ./calendar { Calendar, Mark, Weekday, weekday }
import ./complex { Period }
import ./period { calendar_for, first_day, span_end }
import ./project
import ./words { date_and_year, date_name, day_of_month, listed, month_and_day }

// The calendar is one stop for Tab, and the arrows go from date to date.
pub view TruckDates(id: Int, period: Period) {
  var last_focused = 0
  var menu_day: Int? = none

  live calendar = calendar_for(project.complex, period)
  live first = first_day(period)
  live last = span_end(project.complex, period) - 1

  // Undo or another tab can move the span from under an open menu.
  task close_menu {
    restart on @first, @last

    @menu_day = none
  }

  fn press(event: KeyEvent, day: Int) {
    next = match event.key {
      "ArrowLeft" => day - 1
      "ArrowRight" => day + 1
      "ArrowUp" => day - 7
      "ArrowDown" => day + 7
      "Home" => @first
      "End" => @last
      else => return
    }

    event.prevent_default()
    Window.focus("date-{next.clamp(@first, @last)}")
  }

  <section class="truck-dates">
    <h3>"The truck's dates " <small class="muted">"Choose one to mark it."</small></h3>
    <div class="span" role="group" aria-label="The truck's dates">
      for heading in Weekday.all { <span aria-hidden="true">{heading.short}</span> }
      for day in @first..=@last {
        mark = copy @calendar.marks.get(day)
        status = mark.map(it => "{it.label}")
          else if @calendar.is_pickup(day) { "Pickup" } else { "" }
        <button
          id="date-{day}"
          class="plain"
          data-mark={mark?.name}
          style.grid-column="{Int(weekday(day)) + 1}"
          tabindex={if day == @last_focused.clamp(@first, @last) { 0 } else { -1 }}
          aria-label="{date_name(day)}: {if status == "" { "No usual pickup" } else { status }}"
          aria-haspopup="menu"
          aria-expanded={@menu_day == day}
          on.focus={@last_focused = day}
          on.keydown={press(event, day)}
          on.click={@menu_day = day}
        >
          <b>
            {
              if day == @first or day_of_month(day) == "1" {
                month_and_day(day)
              } else {
                day_of_month(day)
              }
            }
          </b>
          <small>{status}</small>
        </button>
      }
    </div>
    if @menu_day is some(day) {
      <MarkMenu key={day} id={id} day={day} calendar={@calendar} on.close={@menu_day = none}/>
    }
    <MarkList id={id} period={period} calendar={@calendar}/>
  </section>
}

fn set_mark(id: Int, day: Int, mark: Mark?) {
  date = time.Date.from_day_number(day)
  agenda.change(id, it => {
    if mark is some(chosen) { it.marks[date] = chosen } else { _ = it.marks.swap_remove(date) }
  })
}

view MarkMenu(id: Int, day: Int, calendar: Calendar, on.close) {
  <menus.ContextMenu
    anchor={:element("#date-{day}")}
    popup_label={date_name(day)}
    on.close={on.close()}
  >
    for mark in Mark.all {
      if mark == :extra_pickup and calendar.is_usual_pickup(day) { continue }
      <menus.RadioItem checked={calendar.marks.get(day) == mark} on.click={set_mark(id, day, mark)}>
        {mark.label}
      </menus.RadioItem>
    }
    if calendar.marks.has(day) {
      <menus.MenuItem on.click={set_mark(id, day, none)}>"Clear the mark"</menus.MenuItem>
    }
  </menus.ContextMenu>
}

view MarkList(id: Int, period: Period, calendar: Calendar) {
  days = period.marks.keys().map(date => Int(date.day_number())).sorted()

  <ul class="marks" aria-label="Marks" tabindex="-1">
    for mark in Mark.all {
      dates = days.filter(day => calendar.marks.get(day) == mark).map(day => {
        is_idle = mark == :extra_pickup and calendar.is_usual_pickup(day)
        date_name(day) + if is_idle { " (now a usual day, so it adds nothing)" } else { "" }
      })
      if not dates.is_empty() { <li><strong>"{mark.label}:"</strong>" {listed(dates)}."</li> }
    }
    for day in days {
      mark = period.mark_on(day) else continue
      if calendar.marks.has(day) { continue }
      <li class="uncounted">
        <span>
          <strong>"Not counted:"</strong>
          " “{mark.label}” on {date_and_year(day)} is outside these dates."
        </span>
        <button
          class="small ghost"
          aria-label="Clear {date_and_year(day)}"
          on.click={set_mark(id, day, none)}
        >
          "Clear"
        </button>
      </li>
    }
  </ul>
}
