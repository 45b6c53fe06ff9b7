// Buildings that are drawn over the sample's truck road.
import test_tabs { BrowserTab, css, open_tab }
import ./complex { Complex }
import ./page_steps {
  bins, click_spot, drag, notes, open_kept, open_with, path_of, places, six, totals,
}

with test_tabs

fn is_all_well(tab: BrowserTab) -> Bool {
  notes(tab).size == 1 and tab.count(css(".note.success")) == 1
}

test "a building across the road leaves out the kept sites beyond it, until it's removed" {
  (west, north, east, south) = each((18, 23, 22, 27), (19, 24, 21, 25))
  tab = open_kept()
  tab.click("Building")
  drag(tab, west, north, east, south)
  expect places(tab) == ["150 340", "440 340"] and bins(tab) == "5 5"
  expect tab.texts(css(".site-card .load")).map(load => "{load.cut(',').0}")
    == ["386 households", "512 households"]
  expect notes(tab)[..2] == [
    "Site A overflows every Sunday (by 221.9 kg).",
    "Site B overflows every Tuesday (by 63.2 kg), Thursday (by 63.2 kg), Saturday (by 119.6 kg) and Sunday (by 457.5 kg).",
  ]
  expect notes(tab)[2].starts_with("Some truck road is cut off")
  expect notes(tab)[3..7] == [(15, 8), (44, 8), (17, 21), (44, 21)].map(((x, y)) => {
    "The kept site at column {x}, row {y} is left out, because it's beyond the truck's reach. It's crossed out on the map, and comes back once a site may go there."
  })

  tab.click("Select")
  click_spot(tab, 20, 25)
  tab.click("Remove")
  expect places(tab) == six and totals(tab)[1] == "22" and is_all_well(tab)
}

test "a building across the road gives the plan that erasing that road does" {
  tab = open_tab("/")
  tab.click("Building")
  drag(tab, 18, 23, 22, 27)
  (sites, said) = (places(tab), tab.texts(css(".totals, .verdict, .site-card")))
  expect not sites.is_empty()
    and sites.all(place => place.cut(' ').1?.to_int() is some(y) and y >= 280)
  tab.click("Erase")
  drag(tab, 20, 23, 20, 27)
  expect places(tab) == sites and tab.texts(css(".totals, .verdict, .site-card")) == said
}

test "with a building over the gate, the rest of the road counts, and there's no warning" {
  tab = open_tab("/")
  tab.click("Building")
  drag(tab, 0, 36, 2, 38)
  expect places(tab) == six and is_all_well(tab)
  expect path_of(tab, ".cut-off") == "M0 370L10 370M10 370L20 370"
  road = path_of(tab, ".road") else ""
  expect road.contains("M30 370L40 370") and not road.contains("M20 370")
  expect tab.is_visible("Road under a building") and not tab.is_visible("Road that's cut off")
}

test "a road that's all under a building is still to be drawn" {
  tab = open_with(Complex {})
  tab.click("Truck road")
  drag(tab, 10, 10, 14, 10)
  expect not tab.is_visible("Draw the truck's roads")
  tab.click("Building")
  drag(tab, 10, 10, 14, 12)
  expect tab.is_visible("Draw the truck's roads")
}

test "a gate that's put under a building only counts once the building is removed" {
  tab = open_kept()
  tab.click("Building")
  drag(tab, 40, 21, 42, 23)
  tab.click("Erase")
  drag(tab, 20, 24, 20, 25)
  tab.click("Truck gate")
  click_spot(tab, 41, 22)
  expect tab.count(css("#map .gate")) == 2 and places(tab) == ["150 340", "440 340"]
  expect notes(tab).any(note => note.starts_with("Some truck road is cut off"))
  tab.click("Select")
  click_spot(tab, 41, 22)
  tab.click("Remove")
  expect places(tab) == six and totals(tab)[1] == "22" and is_all_well(tab)
}
