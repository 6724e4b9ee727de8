// The plan that she's working on, with its history. Only the functions here can change it.
import json
import extra/undo
import ./changes { Proposal }
import ./plan { Plan }
import ./printer
import ./problems { can_be_made }

// A plan that the printer could make, so each of its sections' pages has a signature to go in.
pub type Book = Plan where can_be_made(it)

// Saved text may have been written by hand, so this checks what the page's controls would have.
pub fn read_book(saved: Str) -> Book? {
  plan = try json.try_decode<Plan>(saved)
  ids = Set.of(plan.sections.map(section => section.id))
  if ids.size < plan.sections.size or ids.size > printer.max_sections { return none }
  if can_be_made(plan) { plan } else { none }
}

pub type Editor { pub readonly plan: Book, history: undo.History<Book> }
  claim @history.max_steps > 0

pub fn Editor.new(plan: Book) -> Editor { Editor { plan, history: undo.History<Book>.new() } }

// Makes all of the changes as one step, or else none of them.
pub fn Editor.accept(edit self, proposal: Proposal) -> Bool {
  claim result == (proposal.base == old @plan and can_be_made(proposal.outcome()))
  claim if result { @plan == proposal.outcome() } else { identical(self, old self) }

  outcome = proposal.outcome()
  if proposal.base != @plan or not can_be_made(outcome) { return false }
  @open(outcome)
  true
}

// Puts another plan in this one's place, as one step.
pub fn Editor.open(edit self, plan: Book) {
  if plan != @plan { @history.record(replace(edit @plan, plan)) }
}

pub fn Editor.can_undo(self) -> Bool { @history.can_undo() }
pub fn Editor.can_redo(self) -> Bool { @history.can_redo() }
pub fn Editor.undo(edit self) { @history.undo(edit @plan) }
pub fn Editor.redo(edit self) { @history.redo(edit @plan) }

pub proof fn one_undo_reverses_a_fix(editor: Editor, fix: Proposal) {
  require fix.outcome() != editor.plan
  claim after_accept_and_undo(editor, fix) == editor.plan
}

fn after_accept_and_undo(take editor: Editor, fix: Proposal) -> Plan {
  if editor.accept(fix) { editor.undo() }
  editor.plan
}
