// How many bins a site gets.
import ./calendar { a_monday }
import ./complex { Bins, Complex, Settings }
import ./forecast { Forecast, grams_waiting }
import ./grid { Spot }
import ./roads { are_truck_stops }
import ./siting { is_allowed, suits_a_site }
import ./waste { is_true_week, waiting }

// Whether new bins may be put at this spot. A pin that breaks a rule stays, but never grows.
pub spec fn may_grow(complex: Complex, spot: Spot) -> Bool {
  suits_a_site(complex, spot) and if complex.pins.get(spot) is some(pin) { pin.has_room }
}

pub fn has_room(complex: Complex, stops: Set<Spot>, spot: Spot) -> Bool {
  proved require are_truck_stops(complex, stops)
  claim result == may_grow(complex, spot)

  is_allowed(complex, stops, spot) and (complex.pins.get(spot)?.has_room else true)
}

pub fn fewest_bins(complex: Complex, spot: Spot) -> Bins { complex.pins.get(spot)?.bins else 1 }

pub fn most_bins(complex: Complex, stops: Set<Spot>, spot: Spot) -> Bins {
  proved require are_truck_stops(complex, stops)
  spec wired = complex.pins.get(spot)?.bins else 1
  claim result
    == if may_grow(complex, spot) { max(wired, complex.settings.most_bins) } else { wired }

  fewest = fewest_bins(complex, spot)
  if has_room(complex, stops, spot) { max(fewest, complex.settings.most_bins) } else { fewest }
}

// The backlog on the fullest evening of an ordinary week.
pub fn worst_backlog(settings: Settings) -> Int {
  claim every day in a_monday..a_monday + 7 { waiting(settings, none, day) <= result }
  claim any day in a_monday..a_monday + 7 { waiting(settings, none, day) == result }

  calendar = settings.calendar()
  var worst = calendar.backlog(a_monday)
  for day in a_monday..a_monday + 7 { worst = max(worst, calendar.backlog(day)) }
  worst
}

// The fewest bins that keep the fullest evening within the fill goal, as far as the site allows.
pub fn bins_for(complex: Complex, stops: Set<Spot>, spot: Spot, daily_grams: Int) -> Bins {
  proved require are_truck_stops(complex, stops)
  spec settings = complex.settings
  spec peak = grams_waiting(daily_grams, worst_backlog(settings))
  claim fewest_bins(complex, spot) <= result <= most_bins(complex, stops, spot)
  claim result == most_bins(complex, stops, spot) or meets_goal(settings, peak, result)
  claim result == fewest_bins(complex, spot) or not meets_goal(settings, peak, result - 1)

  grams = grams_waiting(daily_grams, worst_backlog(complex.settings))
  needed = (grams * 100).ceil_div(complex.settings.bin_grams() * complex.settings.fill_goal)
  needed.clamp(fewest_bins(complex, spot), most_bins(complex, stops, spot))
}

spec fn meets_goal(settings: Settings, grams: Int, bins: Int) -> Bool {
  grams * 100 <= bins * (settings.bin_kilograms * 1000 * settings.fill_goal)
}

pub fn ordinary_week(settings: Settings, daily_grams: Int, bins: Bins) -> Forecast {
  claim is_true_week(result, settings, daily_grams, bins)

  Forecast(settings.calendar(), a_monday, a_monday + 7, daily_grams, bins * settings.bin_grams())
}
