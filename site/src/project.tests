// A frozen tab doesn't hear of another's save, and still mustn't save over it.
import json
import test_tabs { BrowserTab }
import ./complex { Period }
import ./example_complexes { chuseok, in_2027, sample_with }
import ./page_steps { enter, open_periods, saved_in }

with test_tabs

fn moved_elsewhere() -> Complex { sample_with([Period { ..chuseok(), start: in_2027(9, 21) }]) }

// This has a step to undo and one to redo, and has missed a move of its period.
fn open_behind() -> BrowserTab {
  tab = open_periods(sample_with([chuseok()]))
  for name in ["To undo", "To redo"] { enter(tab, "Name", name) }
  tab.click("Undo")
  tab.store(:local, "complex", json.encode(moved_elsewhere()), is_heard: false)
  expect tab.value("First day") == "2027-09-14"
  tab
}

test "an edit is made to the drawing that another tab saved unheard" {
  tab = open_behind()
  enter(tab, "Name of the complex", "Maple Court")
  expect saved_in(tab) == Complex { ..moved_elsewhere(), name: "Maple Court" }
}

test "Undo and Redo leave the drawing that another tab saved unheard" {
  tab = open_behind()
  tab.click(each("Undo", "Redo"))
  expect saved_in(tab) == moved_elsewhere() and tab.is_disabled("Undo") and tab.is_disabled("Redo")
}

test "a key in the first day's field doesn't take back a move that another tab saved unheard" {
  tab = open_behind()
  tab.press_in("First day", "right")
  tab.focus("Length")
  expect saved_in(tab) == moved_elsewhere() and tab.value("First day") == "2027-09-21"
}
