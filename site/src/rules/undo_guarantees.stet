// What she can count on from Undo and Redo, across reloads and files. Nothing here runs: each
// function only acts out her steps, for the proof above it.
import ./book { Book, may_become }
import ./changes { Proposal }
import ./editor { Editor }
import ./plan { Plan }
import ./plan_file

pub proof fn one_undo_reverses_a_fix(editor: Editor, fix: Proposal) {
  require fix.outcome() != editor.plan
  claim after_accept_and_undo(editor, fix) == editor.plan
}

spec fn after_accept_and_undo(start: Editor, fix: Proposal) -> Plan {
  var editor = start
  if editor.accept(fix) { editor.undo() }
  editor.plan
}

pub proof fn one_redo_brings_it_back(editor: Editor, fix: Proposal) {
  require fix.base == editor.plan
    and fix.outcome() != editor.plan
    and may_become(fix.base, fix.outcome())
  claim after_accept_undo_and_redo(editor, fix) == fix.outcome()
}

spec fn after_accept_undo_and_redo(start: Editor, fix: Proposal) -> Plan {
  var editor = start
  _ = editor.accept(fix)
  editor.undo()
  editor.redo()
  editor.plan
}

pub proof fn one_undo_reverses_a_sending_or_a_reopening(editor: Editor, unfinished: [Int]) {
  claim after_send_and_undo(editor, unfinished) == editor.plan
  claim after_reopen_and_undo(editor) == editor.plan
}

spec fn after_send_and_undo(start: Editor, unfinished: [Int]) -> Plan {
  var editor = start
  if editor.send(start.plan, unfinished) { editor.undo() }
  editor.plan
}

spec fn after_reopen_and_undo(start: Editor) -> Plan {
  var editor = start
  if editor.reopen() { editor.undo() }
  editor.plan
}

// A reload, or another tab, gets all that was saved.
pub proof fn a_saved_history_reads_back(editor: Editor) {
  claim Editor.restore(editor.plan, editor.history_text()) == editor.as_saved()
}

pub proof fn undo_and_redo_outlast_a_reload(editor: Editor, fix: Proposal) {
  require fix.base == editor.plan
    and fix.outcome() != editor.plan
    and may_become(fix.base, fix.outcome())
  claim undone_and_redone_across_reloads(editor, fix) == (editor.plan, fix.outcome())
}

// A spec function has to return, and JSON could run out of memory. So these two are ordinary
// functions, though only the proof above calls them.
fn undone_and_redone_across_reloads(start: Editor, fix: Proposal) -> (Plan, Plan)? {
  var editor = copy start
  _ = editor.accept(fix)
  var second = try after_reload(editor)
  second.undo()
  var third = try after_reload(second)
  third.redo()
  (second.plan, third.plan)
}

fn after_reload(editor: Editor) -> Editor? {
  claim result == editor.as_saved()

  Editor.restore(editor.plan, editor.history_text())
}

// A fresh browser has nothing sent.
pub proof fn a_saved_plan_opens_as_itself(editor: Editor, saved: Book) {
  require editor.plan.sent.is_empty()
  claim after_opening(editor, plan_file.write(saved)) == saved
}

spec fn after_opening(start: Editor, text: Str) -> Plan {
  var editor = start
  _ = plan_file.open(edit editor, text)
  editor.plan
}

pub proof fn one_undo_reverses_an_opening(editor: Editor, text: Str) {
  claim after_opening_and_undo(editor, text) == editor.plan
}

spec fn after_opening_and_undo(start: Editor, text: Str) -> Plan {
  var editor = start
  if plan_file.open(edit editor, text) == :opened { editor.undo() }
  editor.plan
}
