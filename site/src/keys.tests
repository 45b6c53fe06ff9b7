import test_tabs { css, role, wait }
import ./helpers { street }
import ./steps { click_spot, drawn, open_with, point }

with test_tabs

test "windows can be drawn, undone and redone with the keys alone" {
  tab = open_with(street())
  tab.press("w")
  tab.focus("The complex")
  for key in ["up", "enter", "shift+right", "left", "left", "left", "enter"] { tab.press(key) }
  expect drawn(tab, ".window") == "M300 190h0M310 190h0M320 190h0"
  tab.press("ctrl+z")
  expect drawn(tab, ".window") == ""
  tab.press("ctrl+shift+z")
  expect drawn(tab, ".window") == "M300 190h0M310 190h0M320 190h0"
}

test "Escape or another tool cancels a stroke that's under way" {
  tab = open_with(street())
  tab.press("f")
  point(tab, 5, 20)
  tab.pointer_down()
  point(tab, 15, 20)
  tab.press(each("escape", "x"))
  tab.pointer_up()
  expect tab.is_disabled("Undo")
}

test "typing a name doesn't change the tool" {
  tab = open_with(street())
  click_spot(tab, 16, 9)
  tab.type("Entrance name", "few")
  tab.press("enter")
  expect tab.texts(css(".tools [aria-pressed=true]")) == ["Select"]
  expect tab.value("Entrance name") == "few"
}

test "a chart's figures can be read with the keys alone" {
  tab = open_with(street())
  tab.focus("Pin site A")
  for key in ["tab", "right"] { tab.press(key) }
  wait(1s)
  expect tab.texts(role(:tooltip)) == ["Tuesday: 160 kg, 54% full"]
  tab.press("tab")
  expect tab.is_focused("Select site B")
}

test "the help lists the keys" {
  tab = open_with(street())
  tab.click("Help")
  expect tab.has_text(css("dl.shortcuts"), "Truck road")
  tab.click("Close")
  expect tab.count(css("dialog")) == 0
}
