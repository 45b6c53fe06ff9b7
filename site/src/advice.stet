// What would end a period's overflows, in words: more spares, or more pickups.
import ./booking { first_overflow_despite_pickups }
import ./calendar { Day }
import ./complex { Complex, Period }
import ./figures { Range }
import ./grid { Spot }
import ./period { Remedy }
import ./plan { Site }
import ./roads { are_truck_stops }
import ./sizing { has_room, may_grow }
import ./words { date_name, for_more_sites, letter, listed }

// `overflowing` has the positions of the sites that overflow.
pub fn spares_advice(
  complex: Complex,
  stops: Set<Spot>,
  period: Period,
  sites: [Site],
  overflowing: [Int],
) -> Text {
  proved require are_truck_stops(complex, stops)
  claim every position in overflowing {
    if may_grow(complex, sites[position].spot) {
      result.contains(figures_of(Remedy(complex, period, sites)))
    }
  }

  without_room = overflowing.filter(i => not has_room(complex, stops, sites[i].spot))
  is_any_short = overflowing.any(i => has_room(complex, stops, sites[i].spot))
  remedy = if is_any_short { Remedy(complex, period, sites) } else { none }
  remedy_in_words(remedy, without_room.map(letter), complex.keeps_sites())
}

// `without_room` has the letters of the sites where extras can't go.
fn remedy_in_words(remedy: Remedy?, without_room: [Text], keeps_sites: Bool) -> Text {
  claim if remedy is some(needed) { result.contains(figures_of(needed)) }

  var sentences = List<Text>()
  if remedy is some(needed) {
    scope = if without_room.is_empty() { "" } else { " at the sites that can take extras" }
    sentences.push("To end every overflow{scope}, it takes {figures_of(needed)}.")
    if not Range.spare_bins.has(needed.spare_bins) or not Range.bins.has(needed.most_at_a_site) {
      sentences.push(
        "That's more than this page allows, which is {Range.spare_bins.most} spares and a limit of {Range.bins.most}."
      )
      sentences.push(
        if keeps_sites {
          "More pickup days or larger bins may help. {for_more_sites}"
        } else {
          "More pickup days, more sites or larger bins may help."
        }
      )
    }
  }

  if not without_room.is_empty() {
    noun = if without_room.size == 1 { "site" } else { "sites" }
    sentences.push("No extras can go to {noun} {listed(without_room)}, so spares won't help there.")
  }

  sentences.join(" ")
}

pub fn figures_of(remedy: Remedy) -> Text {
  "{remedy.spare_bins.with_noun("spare bin")} in all, and a limit of {remedy.most_at_a_site.with_commas()} for “Most extras at one site”"
}

// `fewest` is the pickups that would end every overflow, or none if no pickups would.
pub fn pickups_advice(complex: Complex, period: Period, sites: [Site], fewest: List<Day>?) -> Text {
  claim says_what_to_book(result, fewest else [], fewest)

  if fewest is some(days) { suggestion(days) } else { no_suggestion(complex, period, sites) }
}

pub spec fn says_what_to_book(text: [u8], offered: [Day], fewest: List<Day>?) -> Bool {
  days = fewest else return offered.is_empty() and text.starts_with(pickups_wont_do)
  offered == days
    and not text.starts_with(pickups_wont_do)
    and every day in days { text.contains(date_name(day)) }
}

const pickups_wont_do = "Pickups can't end every overflow"

fn suggestion(days: [Day]) -> Text {
  claim not result.starts_with(pickups_wont_do)
  claim every day in days { result.contains(date_name(day)) }

  dates = listed(days.map(day => date_name(day)))
  "With the spares as they are, {days.size.with_noun("more pickup")} would end every overflow, on {dates}."
}

fn no_suggestion(complex: Complex, period: Period, sites: [Site]) -> Text {
  claim result.starts_with(pickups_wont_do)

  day = first_overflow_despite_pickups(complex, period, sites)
    else panic("no pickups end the overflows")
  "{pickups_wont_do} with the spares as they are. Even with one on every free date, {date_name(day)} would still overflow."
}
