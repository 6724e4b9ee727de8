// The plan that she's working on, with its history. Only the functions here can change it.
import json
import extra/undo
import ./changes { Proposal }
import ./plan { Plan, Section }
import ./printer
import ./problems { can_be_made }

pub type Book = Plan where is_book(it)

// The printer could make it, so each of its sections' pages has a signature to go in. Its sections
// are within the printer's limit, and an id names just one of them.
pub fn is_book(plan: Plan) -> Bool {
  claim result
    == (can_be_made(plan)
      and plan.sections.size <= 30
      and plan.sections.all_distinct(section => section.id))

  can_be_made(plan) and plan.sections.size <= printer.max_sections and not has_twins(plan.sections)
}

fn has_twins(sections: [Section]) -> Bool {
  for at, section in sections {
    if sections[..at].any(earlier => earlier.id == section.id) { return true }
  }

  false
}

// Saved text may have been written by hand, so this checks what the page's controls would have.
pub fn read_book(saved: Str) -> Book? { Book.of(try json.try_decode<Plan>(saved)) }

// `past_ids` has the id of every section that Undo or Redo could bring back.
pub type Editor { pub readonly plan: Book, history: undo.History<Book>, past_ids: Set<Int> = Set() }
  claim @history.max_steps > 0

pub fn Editor.new(plan: Book) -> Editor { Editor { plan, history: undo.History<Book>.new() } }

// Makes all of the changes as one step, or else none of them.
pub fn Editor.accept(edit self, proposal: Proposal) -> Bool {
  claim result == (proposal.base == old @plan and is_book(proposal.outcome()))
  claim if result { @plan == proposal.outcome() } else { identical(self, old self) }

  outcome = proposal.outcome()
  if proposal.base != @plan or not is_book(outcome) { return false }
  @open(outcome)
  true
}

// Puts another plan in this one's place, as one step.
pub fn Editor.open(edit self, plan: Book) {
  if plan == @plan { return }
  note_ids(edit @past_ids, @plan.sections + plan.sections)
  @history.record(replace(edit @plan, plan))
}

fn note_ids(edit ids: Set<Int>, sections: [Section]) {
  for section in sections { ids.add(section.id) }
}

// An id for a new section. Compare matches sections by id, so with that of a past section, or of
// one that's `elsewhere`, the new one would pass for the old one renamed.
pub fn Editor.unused_id(self, elsewhere: [Section], first_try: Int = 1) -> Int {
  claim every section in @plan.sections + elsewhere { section.id != result }
  claim not @past_ids.has(result)

  known = @plan.sections + elsewhere
  var id = first_try
  while @past_ids.has(id) or known.any(section => section.id == id) { id += 1 }

  id
}

pub fn Editor.can_undo(self) -> Bool { @history.can_undo() }
pub fn Editor.can_redo(self) -> Bool { @history.can_redo() }
pub fn Editor.undo(edit self) { @history.undo(edit @plan) }
pub fn Editor.redo(edit self) { @history.redo(edit @plan) }

pub proof fn one_undo_reverses_a_fix(editor: Editor, fix: Proposal) {
  require fix.outcome() != editor.plan
  claim after_accept_and_undo(editor, fix) == editor.plan
}

fn after_accept_and_undo(take editor: Editor, fix: Proposal) -> Plan {
  if editor.accept(fix) { editor.undo() }
  editor.plan
}

pub proof fn one_redo_brings_it_back(editor: Editor, fix: Proposal) {
  require fix.base == editor.plan and fix.outcome() != editor.plan and is_book(fix.outcome())
  claim after_accept_undo_and_redo(editor, fix) == fix.outcome()
}

fn after_accept_undo_and_redo(take editor: Editor, fix: Proposal) -> Plan {
  _ = editor.accept(fix)
  editor.undo()
  editor.redo()
  editor.plan
}
