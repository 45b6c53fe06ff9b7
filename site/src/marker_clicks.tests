// Clicks on the edge of a marker, which is wider than its spot.
import test_tabs { BrowserTab, css, open_tab }
import ./complex { Building, Complex, Entrance, Pin }
import ./grid { Area, Spot, line }
import ./example_complexes { kimchi_season }
import ./page_steps {
  click_spot, drag, notices, open_kept, open_with, path_of, places, saved_in, show_periods, six,
  totals,
}

with test_tabs

// These are the map's own units, of which there are ten from one spot to the next.
fn click_at(tab: BrowserTab, x: F64, y: F64) {
  tab.point_at(css("#map"), x, y)
  tab.pointer_down()
  tab.pointer_up()
}

fn pinned_place(tab: BrowserTab) -> Text? {
  tab.attribute(css("#map .site:has(.plug)"), "transform")
}

test "erasing at the end of an entrance's marker takes the entrance, and no window" {
  tab = open_tab("/")
  windows = path_of(tab, ".window")
  tab.click("Erase")
  click_at(tab, 47.0, 60.0)
  expect tab.count(css("#map .entrance")) == 23
  expect tab.count(css(`#map .entrance[transform="translate(40 60)"]`)) == 0
  expect path_of(tab, ".window") == windows and tab.count(css("#map .building")) == 8
}

test "erasing at the end of an entrance's marker leaves its building" {
  tab = open_with(Complex {})
  tab.click("Building")
  drag(tab, 2, 2, 14, 6)
  tab.click("Entrance")
  click_spot(tab, 4, 6)
  tab.click("Erase")
  click_at(tab, 47.0, 60.0)
  expect tab.count(css("#map .entrance")) == 0 and tab.count(css("#map .building")) == 1
}

test "pinning the side of a kept site's marker pins that site" {
  tab = open_kept()
  tab.click("Pin")
  click_spot(tab, 43, 8)
  expect pinned_place(tab) == "translate(440 80)" and places(tab) == six and totals(tab)[1] == "22"
}

test "pinning the side of a site that's only proposed pins the spot that's clicked" {
  tab = open_tab("/")
  tab.click("Pin")
  click_spot(tab, 43, 8)
  expect pinned_place(tab) == "translate(430 80)"
}

test "a left-out site that has no footpath can't be pinned, and nor is the spot beside it" {
  tab = open_kept()
  tab.click("Erase")
  click_spot(tab, 17, 21)
  saved = tab.stored(:local, "complex")
  tab.click("Pin")
  click_spot(tab, 17, 21)
  expect notices(tab) == ["A pin has to be on a footpath, so that people can reach it."]
  expect tab.count(css("#map .plug")) == 0 and tab.stored(:local, "complex") == saved
  tab.click("Footpath")
  click_spot(tab, 17, 21)
  expect places(tab) == six
}

const door = Spot(26, 16)
const kept = Spot(26, 22)
const pinned = Spot(30, 22)
const crossed = Spot(34, 22)

// Every spot round each marker has something else that a stray click could erase or pin.
fn yard() -> Complex {
  var complex = Complex {
    buildings: [Building { name: "101", area: Area.between(Spot(22, 14), Spot(30, 18)) }],
    footpaths: Set.of(
      [20, 21, 22, 23, 24].flat_map(y => line(Spot(22, y), Spot(38, y))) + line(door, kept)
    ),
    truck_roads: Set.of(line(Spot(22, 25), Spot(38, 25))),
    no_bin_areas: [Area.between(crossed, crossed)],
    kept_sites: Set.of([kept, crossed]),
  }

  complex.entrances[door] = Entrance { name: "101-1", households: 200 }
  complex.pins[pinned] = Pin { bins: 3 }
  _ = complex.periods.add(kimchi_season(100))
  complex
}

// This leaves out the layout that a pin remembers, which isn't something that's drawn.
fn drawing_in(tab: BrowserTab) -> Complex { Complex { ..saved_in(tab), remembered_layout: [] } }

// Eight points round an ellipse, from its middle.
fn rim(width: F64, height: F64) -> List<(F64, F64)> {
  List.filled_by(
    8,
    eighth => (width * (F64(eighth) * 0.7854).cos(), height * (F64(eighth) * 0.7854).sin()),
  )
}

// Each of these clicks has to give this drawing, and is then undone.
fn check_clicks(tab: BrowserTab, spot: Spot, offsets: [(F64, F64)], expected: Complex) {
  for (east, south) in offsets {
    click_at(tab, F64(spot.x * 10) + east, F64(spot.y * 10) + south)
    expect drawing_in(tab) == expected
    if expected != yard() { tab.press("ctrl+z") }
  }
}

fn with_pin(spot: Spot) -> Complex {
  var complex = yard()
  complex.pins[spot] = Pin { bins: 1 }
  complex
}

type Screen = desktop | zoomed | phone

test "a click anywhere on a marker acts on just that marker, and one beside it doesn't" {
  set_time_limit(120s)
  tab = open_with(yard())
  match each(Screen.all) {
    :desktop => {}
    :zoomed => tab.click("Zoom in")
    :phone => tab.resize(390, 800)
  }

  // A site's marker then has its extras too.
  show_periods(tab)
  expect tab.count(css("#map .extras")) == 1
  tab.click("Erase")
  corners = [(-6.0, -4.0), (6.0, -4.0), (-6.0, 4.0), (6.0, 4.0)]
  check_clicks(tab, door, rim(7.0, 5.2) + corners, Complex { ..yard(), entrances: Map() })
  check_clicks(tab, door, [(-11.0, 0.0), (11.0, 0.0)], Complex { ..yard(), buildings: [] })

  tab.click("Pin")
  count = (14.5, 11.5)
  extras = (19.0, -9.0)
  plug = (-14.5, 11.5)
  check_clicks(tab, kept, rim(14.0, 14.0) + [count, extras], with_pin(kept))
  check_clicks(tab, pinned, rim(14.0, 14.0) + [count, plug], yard())
  check_clicks(tab, crossed, rim(10.0, 10.0) + rim(7.0, 7.0), with_pin(crossed))
  check_clicks(tab, kept, [(-19.0, 0.0)], with_pin(Spot(24, 22)))
  check_clicks(tab, crossed, [(12.0, 12.0)], with_pin(Spot(35, 23)))
}

test "a drag from a marker's edge, and the keyboard, go by the spot" {
  tab = open_with(yard())
  tab.click("Erase")
  tab.point_at(css("#map"), 267.0, 160.0)
  tab.pointer_down()
  tab.point_at(css("#map"), 290.0, 170.0)
  tab.pointer_up()
  expect drawing_in(tab) == yard()

  tab.click("Pin")
  drag(tab, 27, 22, 25, 22)
  expect drawing_in(tab) == with_pin(Spot(25, 22))
  tab.click("Undo")
  tab.point_at(css("#map"), 250.0, 220.0)
  tab.press_in("The complex", "enter")
  expect drawing_in(tab) == with_pin(Spot(25, 22))
}

test "the ring shows the marker that a click means, even if the hand slips into the next spot" {
  tab = open_with(yard())
  tab.click("Erase")
  tab.point_at(css("#map"), 265.7, 160.0)
  expect tab.attribute(css(".stroke circle"), "cx") == "260"
  tab.pointer_down()
  tab.point_at(css("#map"), 264.3, 160.0)
  is_canceled = each(false, true)
  if is_canceled { tab.press("escape") }
  tab.pointer_up()
  expect drawing_in(tab)
    == if is_canceled { yard() } else { Complex { ..yard(), entrances: Map() } }
}

test "a finger's tap on a marker's edge means that marker" {
  tab = open_with(yard())
  tab.click("Erase")
  tab.finger_down(css("#map"), 267.0, 160.0)
  tab.finger_up()
  expect drawing_in(tab) == Complex { ..yard(), entrances: Map() }
}

test "where markers overlap, a click means the top one that its tool has a use for" {
  var complex = yard()
  next_door = Spot(27, 16)
  complex.entrances[next_door] = Entrance { name: "101-2", households: 1 }
  complex.entrances[Spot(30, 21)] = Entrance { name: "Under the pin", households: 1 }
  complex.entrances[Spot(26, 21)] = Entrance { name: "Under a site", households: 1 }
  tab = open_with(complex)
  tab.click("Erase")
  for (x, y) in [(264.0, 160.0), (306.0, 213.0), (266.0, 213.0)] { click_at(tab, x, y) }
  expect drawing_in(tab).entrances.keys() == [door, Spot(30, 21)]
    and drawing_in(tab).pins.is_empty()
}
