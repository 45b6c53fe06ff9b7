// A bar for each evening, against a line for what the site's bins hold.
import ./calendar { Calendar }
import ./forecast { Forecast }
import ./words { kilograms }

// A day's `name` is for its tooltip, and its `tick` goes under its bar.
pub view FillChart(
  forecast: Forecast,
  calendar: Calendar,
  fill_goal: Int,
  name: fn(Int) -> Text,
  tick: fn(Int) -> Text,
  ...ol,
) {
  top = max(forecast.percent_full(forecast.peak()), 100)
  <ol class="chart" ...>
    for evening in forecast.evenings {
      percent = forecast.percent_full(evening)
      summary = "{name(evening.day)}: {kilograms(evening.grams)}, {percent}% full"
      <li
        class.tight={fill_goal < percent <= 100}
        class.over={percent > 100}
        class.pickup={calendar.is_pickup(evening.day)}
        aria-label={summary}
        data-tip={summary}
      >
        <span class="percent">"{percent}"</span>
        <span class="track">
          <span class="room" style.height="{100 * 100 / top}%"></span>
          <span class="bar" style.height="{percent * 100 / top}%"></span>
        </span>
        <span class="tick">{tick(evening.day)}</span>
      </li>
    }
  </ol>
}
