// The complex that's being planned, which is saved in the browser, and the plan that follows from
// it.
import storage
import extra/undo
import ./complex { Complex }
import ./outlook { Outlook }
import ./sample { sample }
import ./search { best_plan }

var history = undo.History<Complex>.new(max_steps: 200)

// Undo would erase another tab's work, so it starts over when one saves.
live store = storage.slot("complex", sample(), on.outside_change: @history.clear())

pub live complex = @store.value

// The plan is worked out again after every change, so it's never out of date.
pub live plan = best_plan(@complex)
pub live outlook = @complex.season.map(season => Outlook(@complex, season, @plan))

pub live can_undo = @history.can_undo()
pub live can_redo = @history.can_redo()

// Makes a change as one step that can be undone.
pub fn change(make_change: fn(edit Complex)) {
  @store.read_again()
  var changed = copy @complex
  @history.change(edit changed, make_change)
  if changed != @complex { @store.set(changed) }
}

pub fn undo_change() {
  @store.read_again()
  var changed = copy @complex
  if @history.undo(edit changed) { @store.set(changed) }
}

pub fn redo_change() {
  @store.read_again()
  var changed = copy @complex
  if @history.redo(edit changed) { @store.set(changed) }
}
