// A bar for each evening, against a line for what the site's bins hold.
import page
import widgets/list_keys
import ./calendar { Calendar }
import ./forecast { Forecast }
import ./words { kilograms }

// A day's `name` is for its tooltip, and its `tick` goes under its bar. With `names_pickups`, the
// tooltip also says whether a pickup is usual, missed or extra. A chart is one stop for Tab, and
// the arrows go from bar to bar, which shows their tooltips.
pub view FillChart(
  forecast: Forecast,
  calendar: Calendar,
  fill_goal: Int,
  name: fn(Int) -> Text,
  tick: fn(Int) -> Text,
  names_pickups: Bool = false,
  ...ol,
) {
  var id = page.uuid()
  var last_focused = 0

  fn press(event: KeyEvent, position: Size) {
    move = list_keys.move_for(event.key, :row) else return
    event.prevent_default()
    if list_keys.item_after(move, position, forecast.evenings.size, :stop, _ => true)
        is some(next) {
      Window.focus("bar-{@id}-{next}")
    }
  }

  tab_stop = min(@last_focused, forecast.evenings.size - 1)
  top = max(forecast.percent_full(forecast.peak()), 100)
  <ol class="chart" ...>
    for position, evening in forecast.evenings {
      percent = forecast.percent_full(evening)
      pickup = calendar.pickup_on(evening.day)
      truck = if names_pickups and pickup is some(kind) { " ({kind.name} pickup)" } else { "" }
      summary = "{name(evening.day)}{truck}: {kilograms(evening.grams)}, {percent}% full"
      <li
        id="bar-{@id}-{position}"
        tabindex={if position == tab_stop { 0 } else { -1 }}
        class.tight={fill_goal < percent <= 100}
        class.over={percent > 100}
        class.pickup={pickup == :usual}
        class.missed={pickup == :missed}
        class.extra={pickup == :extra}
        aria-label={summary}
        data-tip={summary}
        on.focus={@last_focused = position}
        on.keydown={press(event, position)}
      >
        <span class="percent">"{percent}"</span>
        <span class="track">
          <span class="room" style.height="{100 * 100 / top}%"></span>
          <span class="bar" style.height="{percent * 100 / top}%"></span>
        </span>
        <span class="tick">{tick(evening.day)}</span>
      </li>
    }
  </ol>
}
