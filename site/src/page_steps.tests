// What a person does on the page, for the page tests to share.
import json
import test_tabs { BoundingBox, BrowserTab, css, open_blank_tab, open_tab }
import ./complex { Complex }
import ./example_complexes { in_2027 }
import ./words { letter }

pub fn open_with(complex: Complex, browser: Str = "tab") -> BrowserTab {
  tab = open_blank_tab(browser: browser)
  tab.store(:local, "complex", json.encode(complex))
  tab.visit("/")
  tab
}

pub fn open_kept() -> BrowserTab {
  tab = open_tab("/")
  tab.click("Keep these sites")
  tab
}

// Chooses a file with these contents under "Open".
pub fn open_file(tab: BrowserTab, contents: [u8]) {
  tab.add_file("drawing.json", "application/json", contents)
  tab.type(css("[type=file]"), "drawing.json")
}

// Saves the drawing to a file, and opens that in another browser.
pub fn save_and_open_elsewhere(tab: BrowserTab) -> BrowserTab {
  tab.click("Save")
  other = open_tab("/", browser: "office")
  open_file(other, tab.downloads()[0].body)
  other
}

// The drawing that's in the browser's storage.
pub fn saved_in(tab: BrowserTab) -> Complex {
  json.try_decode<Complex>(tab.stored(:local, "complex") else "") else panic("nothing is saved")
}

pub fn point(tab: BrowserTab, x: Int, y: Int) {
  tab.point_at(css("#map"), F64(x * 10), F64(y * 10))
}

pub fn click_spot(tab: BrowserTab, x: Int, y: Int) { drag(tab, x, y, x, y) }

pub fn drag(tab: BrowserTab, x: Int, y: Int, to_x: Int, to_y: Int) {
  point(tab, x, y)
  tab.pointer_down()
  point(tab, to_x, to_y)
  tab.pointer_up()
}

// The sites, the bins, the average walk and the longest walk.
pub fn totals(tab: BrowserTab) -> List<Text> { tab.texts(css(".totals dd")) }

pub fn notes(tab: BrowserTab) -> List<Text> { tab.texts(css(".verdict .note")) }

// The dates and amounts that are given with the sites' charts.
pub fn overflows(tab: BrowserTab) -> List<Text> { tab.texts(css(".site-card .overflow")) }

// Each site's extras, as its card gives them.
pub fn extras(tab: BrowserTab) -> List<Int> {
  tab.texts(css(".site-card h3 > span")).map(heading => {
    count = heading.cut_text(" + ").1 else return 0
    count.replace(" extra", "").to_int() else panic("not a count")
  })
}

// The page's own toasts, and the notices that Stet shows by itself.
pub fn notices(tab: BrowserTab) -> List<Text> { tab.texts(css(".toast > :not(button), #notices")) }

// The SVG path of one of the map's layers.
pub fn path_of(tab: BrowserTab, selector: Str) -> Text? {
  tab.attribute(css("#map {selector}"), "d")
}

pub fn site_position(tab: BrowserTab, letter: Str) -> Text? {
  tab.attribute(css("#map .site", showing: letter), "transform")
}

pub fn enter(tab: BrowserTab, field: Str, text: Str) {
  tab.type(field, text)
  tab.press("enter")
}

// Where the map has each site, in the order of their letters.
pub fn places(tab: BrowserTab) -> List<Text> {
  List.filled_by(tab.count(css("#map .site")), i => {
    (site_position(tab, letter(i)) else "").replace("translate(", "").replace(")", "")
  })
}

pub fn bins(tab: BrowserTab) -> Text { tab.texts(css("#map .site .count")).join(" ") }

pub fn set(tab: BrowserTab, field: Str, figure: Int) {
  tab.click("Settings")
  enter(tab, field, "{figure}")
  tab.click(css("[role=tab]:first-child"))
}

// The places of the sample's sites.
pub const six: List<Text> = ["150 80", "440 80", "170 210", "440 210", "150 340", "440 340"]

pub fn open_periods(complex: Complex) -> BrowserTab {
  tab = open_with(complex)
  show_periods(tab)
  tab
}

pub fn show_periods(tab: BrowserTab) { tab.click(css("[role=tab]", showing: "Busy periods")) }

pub fn choose_period(tab: BrowserTab, name: Str) { tab.click(css(".periods strong", text: name)) }

pub fn period_badge(tab: BrowserTab) -> List<Text> {
  tab.texts(css("[role=tab]:nth-child(2) .badge"))
}

// Opens the menu of a date in 2027, and picks this item.
pub fn mark_date(tab: BrowserTab, month: Int, day: Int, item: Str) {
  tab.click(css("#date-{in_2027(month, day).day_number()}"))
  tab.click(css("[role=menu] button", text: item))
}

pub fn marks(tab: BrowserTab) -> List<Text> { tab.texts(css(".marks li")) }

pub fn is_inside(inner: BoundingBox, outer: BoundingBox) -> Bool {
  outer.x <= inner.x
    and inner.x + inner.width <= outer.x + outer.width
    and outer.y <= inner.y
    and inner.y + inner.height <= outer.y + outer.height
}
