// Keeps the desk in step with what her other tabs save, and takes up nothing else. It's a part of
// desk.stet so that `editor` can stay private.
part of desk

live history_watch = storage.watch(history.storage_key, on.outside_change: follow_history())

// A tab that the browser has frozen doesn't hear what the others save. If this one has missed a
// change, it catches up, tells her and returns false, since she was looking at an older plan.
// The history counts too, since the missed changes may have ended where they began.
pub fn check_up_to_date() -> Bool {
  seen = @editor.as_saved()
  @saved.read_again()
  follow_history()
  if @editor.as_saved() == seen { return true }
  toasts.show("Another tab has changed the plan, so nothing was done.", kind: :warning)
  false
}

// Another tab's history may arrive after its plan. If it's just this tab's own, as it was saved,
// the older steps that weren't saved are kept.
fn follow_history() {
  if saved_history() is some(theirs) and theirs != @editor.as_saved() { @editor = theirs }
}

// This tab's history is about an older plan, and an undo from it would erase the other's work.
fn follow_other_tab() {
  older = copy @plan
  @editor = load()
  dialogs.close_for_other_tab(older, @plan)
}
