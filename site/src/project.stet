// The complex that's being planned, which is saved in the browser, and the plan that follows from
// it.
import storage
import extra/undo
import ./complex { Complex }
import ./outlook { Outlook }
import ./sample { sample }
import ./search { best_plan }

var history = undo.History<Complex>.new(max_steps: 200)

// The drawing as it was before the change that's on trial, if there is one.
var before_trial: Complex? = none

// Undo would erase another tab's work, so it starts over when one saves.
live store =
  storage.slot("complex", sample(), shows_notice: false, on.outside_change: forget_history())

pub live complex = @store.value

pub live storage_trouble: Text? = if @store.has_failed {
  "This browser couldn't keep your changes. Save them to a file before you leave."
} else if @store.is_unreadable {
  "The drawing that this browser kept can't be read, so this is the sample."
} else {
  none
}

// The plan is worked out again after every change, so it's never out of date.
pub live plan = best_plan(@complex)

pub live outlooks = Map.of(@complex.periods.by_id.keys(), id => {
  (id, Outlook(@complex, @complex.periods.by_id[id], @plan))
})

pub live can_undo = @history.can_undo() or @before_trial is not none
pub live can_redo = @history.can_redo() and @before_trial is none

// Makes a change as one step that can be undone.
pub fn change(make_change: fn(edit Complex)) {
  var changed = start_step()
  @history.change(edit changed, make_change)
  if changed != @complex { @store.set(changed) }
}

pub fn undo_change() {
  var changed = start_step()
  if @history.undo(edit changed) { @store.set(changed) }
}

pub fn redo_change() {
  var changed = start_step()
  if @history.redo(edit changed) { @store.set(changed) }
}

// Gives the drawing that an edit, Undo or Redo starts from. A change that's still on trial came
// before it, and so becomes a step first.
fn start_step() -> Complex {
  catch_up_with_other_tabs()
  end_trial()
  copy @complex
}

// Puts a change on trial, in place of any that already is. It's shown and saved at once, but only
// becomes a step to undo when the trial ends. So a trial that ends as it began leaves no trace.
pub fn try_change(make_change: fn(edit Complex)) {
  catch_up_with_other_tabs()
  before = copy (@before_trial else @complex)
  var changed = copy before
  make_change(edit changed)
  @before_trial = if changed == before { none } else { before }
  if changed != @complex { @store.set(changed) }
}

// Makes the change that's on trial, if there is one, a step to undo.
pub fn end_trial() {
  if @before_trial.take() is some(before) { @history.record(before) }
}

// This tab may not have heard of another's save, as when it was frozen. Whatever saves has to read
// that first, or it would save over it.
pub fn catch_up_with_other_tabs() { @store.read_again() }

fn forget_history() {
  @history.clear()
  @before_trial = none
}
