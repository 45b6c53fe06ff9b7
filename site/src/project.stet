// The complex that's being planned, which is saved in the browser, and the plan that follows from
// it.
import storage
import extra/undo
import ./complex { Complex }
import ./outlook { Outlook }
import ./sample { sample }
import ./search { best_plan }

var history = undo.History<Complex>.new(max_steps: 200)

// Undo would erase another tab's work, so it starts over when one saves.
live store =
  storage.slot("complex", sample(), shows_notice: false, on.outside_change: @history.clear())

pub live complex = @store.value

pub live storage_trouble: Text? = if @store.has_failed {
  "This browser couldn't keep your changes. Save them to a file before you leave."
} else if @store.is_unreadable {
  "The drawing that this browser kept can't be read, so this is the sample."
} else {
  none
}

// The plan is worked out again after every change, so it's never out of date.
pub live plan = best_plan(@complex)

pub live outlooks = Map.of(@complex.periods.by_id.keys(), id => {
  (id, Outlook(@complex, @complex.periods.by_id[id], @plan))
})

pub live can_undo = @history.can_undo()
pub live can_redo = @history.can_redo()

// Makes a change as one step that can be undone.
pub fn change(make_change: fn(edit Complex)) {
  @store.read_again()
  var changed = copy @complex
  @history.change(edit changed, make_change)
  if changed != @complex { @store.set(changed) }
}

pub fn undo_change() {
  @store.read_again()
  var changed = copy @complex
  if @history.undo(edit changed) { @store.set(changed) }
}

pub fn redo_change() {
  @store.read_again()
  var changed = copy @complex
  if @history.redo(edit changed) { @store.set(changed) }
}
