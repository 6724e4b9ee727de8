// The plan that she's working on, with its history. Only the functions here can change it.
import json { Json }
import ./changes { Proposal }
import ./clashes
import ./plan { Plan, Section, is_good_name }
import ./printer
import ./problems { can_be_made }
import ./shipping

// An open page remembers this many steps, and saves this many for its next visit.
const max_steps = 1000
const saved_steps = 100

pub type Book = Plan where is_book(it)

// The printer could make it, so each of its sections' pages has a signature to go in. Its sections
// are within the printer's limit, have names that their form would take, and an id names just one
// of them. What it says was sent could have been.
pub fn is_book(plan: Plan) -> Bool {
  claim result
    == (can_be_made(plan)
      and plan.sections.size <= 30
      and plan.sections.all_distinct(section => section.id)
      and (every section in plan.sections { is_good_name(section.name) })
      and shipping.is_possible(plan))

  can_be_made(plan)
    and plan.sections.size <= printer.max_sections
    and not has_twins(plan.sections)
    and plan.sections.all(section => is_good_name(section.name))
    and shipping.is_possible(plan)
}

fn has_twins(sections: [Section]) -> Bool {
  for at, section in sections {
    if sections[..at].any(earlier => earlier.id == section.id) { return true }
  }

  false
}

// Saved text may have been written by hand, so this checks what the page's controls would have.
pub fn read_book(saved: Str) -> Book? { Book.of(try json.try_decode<Plan>(saved)) }

// Undo brings back the last plan in `past`, and Redo the last in `future`.
pub type Editor { pub readonly plan: Book, past: List<Book>, future: List<Book> }
Editor is Json

pub fn Editor.new(plan: Book) -> Editor {
  claim result.plan == plan and not result.can_undo() and not result.can_redo()

  Editor { plan, past: [], future: [] }
}

// The history as it's saved, with the plan that it belongs to. Every step that can be redone is
// kept, since the furthest of them is her latest work.
pub fn Editor.history_text(self) -> Text { json.encode(@as_saved()) }

pub fn Editor.as_saved(self) -> Editor {
  spec kept = min(@past.size, 100)
  claim result.plan == @plan and result.future == @future
  claim result.past == @past[@past.size - kept..]

  Editor { plan: @plan, past: @past[max(0, @past.size - saved_steps)..], future: @future }
}

// Gives none unless the text is a history of this plan, with nothing but Books in it.
pub fn Editor.restore(plan: Book, history_text: Str) -> Editor? {
  // Whatever the text says, it can't change her plan.
  claim if result is some(editor) { editor.plan == plan }

  found = try json.try_decode<Editor>(history_text)
  if found.plan == plan { found } else { none }
}

// Whether she may go from one plan to the other without taking a sending back.
pub fn may_become(before: Plan, after: Plan) -> Bool {
  is_book(after) and not clashes.are_any(before, after)
}

// Makes all of the changes as one step, or else none of them.
pub fn Editor.accept(edit self, proposal: Proposal) -> Bool {
  claim result == (proposal.base == old @plan and may_become(proposal.base, proposal.outcome()))
  claim if result { @plan == proposal.outcome() } else { identical(self, old self) }
  claim @plan.sent == old @plan.sent

  outcome = proposal.outcome()
  if proposal.base != @plan or not may_become(@plan, outcome) { return false }
  @open(outcome)
  true
}

// What going back to a pinned plan would give. It never takes a sending back.
pub fn going_back(current: Plan, pinned: Plan) -> Plan {
  if current.sent.is_empty() { pinned } else { Plan { ..pinned, sent: current.sent } }
}

// Returns to the pinned plan as one step, unless that would change what has been sent.
pub fn Editor.go_back(edit self, pinned: Book) -> Bool {
  claim result == may_become(old @plan, going_back(old @plan, pinned))
  claim if not result {
    identical(self, old self)
  } else if old @plan.sent.is_empty() {
    @plan == pinned
  } else {
    @plan == Plan { ..pinned, sent: old @plan.sent }
  }

  outcome = going_back(@plan, pinned)
  may_become(@plan, outcome) and @open_if_book(outcome)
}

// Sends the earliest open shipment as one step, if this is still the plan that she was `shown`.
pub fn Editor.send(edit self, shown: Plan, unfinished: [Int]) -> Bool {
  claim if result {
    shown == old @plan and shipping.after_sending(shown, unfinished) == @plan
  } else {
    identical(self, old self)
  }

  shown == @plan and @open_if_book(shipping.after_sending(shown, unfinished))
}

// Reopens the latest sent shipment as one step, unless it would then be due too early.
pub fn Editor.reopen(edit self) -> Bool {
  claim if result {
    shipping.after_reopening(old @plan) == @plan
  } else {
    identical(self, old self)
  }

  @open_if_book(shipping.after_reopening(@plan))
}

fn Editor.open_if_book(edit self, take plan: Plan?) -> Bool {
  @open(Book.of(plan else return false) else return false)
  true
}

// Puts another plan in this one's place, as one step.
pub fn Editor.open(edit self, plan: Book) {
  if plan == @plan { return }
  if @past.size >= max_steps { @past.remove(0) }
  @past.push(replace(edit @plan, plan))
  @future.clear()
}

// An id for a new section. Compare matches sections by id, so with that of a past section, or of
// one that's `elsewhere`, the new one would pass for the old one renamed.
pub fn Editor.unused_id(self, elsewhere: [Section], first_try: Int = 1) -> Int {
  claim every section in @plan.sections + elsewhere { section.id != result }
  claim every book in @past + @future {
    every section in book.sections { section.id != result }
  }

  known = @plan.sections + elsewhere + (@past + @future).flat_map(book => book.sections)
  var id = first_try
  while known.any(section => section.id == id) { id += 1 }

  id
}

pub fn Editor.can_undo(self) -> Bool { not @past.is_empty() }
pub fn Editor.can_redo(self) -> Bool { not @future.is_empty() }

pub fn Editor.undo(edit self) {
  earlier = @past.pop() else return
  @future.push(replace(edit @plan, earlier))
}

pub fn Editor.redo(edit self) {
  later = @future.pop() else return
  @past.push(replace(edit @plan, later))
}

pub proof fn one_undo_reverses_a_fix(editor: Editor, fix: Proposal) {
  require fix.outcome() != editor.plan
  claim after_accept_and_undo(editor, fix) == editor.plan
}

fn after_accept_and_undo(take editor: Editor, fix: Proposal) -> Plan {
  if editor.accept(fix) { editor.undo() }
  editor.plan
}

pub proof fn one_redo_brings_it_back(editor: Editor, fix: Proposal) {
  require fix.base == editor.plan
    and fix.outcome() != editor.plan
    and may_become(fix.base, fix.outcome())
  claim after_accept_undo_and_redo(editor, fix) == fix.outcome()
}

fn after_accept_undo_and_redo(take editor: Editor, fix: Proposal) -> Plan {
  _ = editor.accept(fix)
  editor.undo()
  editor.redo()
  editor.plan
}

pub proof fn one_undo_reverses_a_sending_or_a_reopening(editor: Editor, unfinished: [Int]) {
  claim after_send_and_undo(editor, unfinished) == editor.plan
  claim after_reopen_and_undo(editor) == editor.plan
}

fn after_send_and_undo(take editor: Editor, unfinished: [Int]) -> Plan {
  if editor.send(copy editor.plan, unfinished) { editor.undo() }
  editor.plan
}

fn after_reopen_and_undo(take editor: Editor) -> Plan {
  if editor.reopen() { editor.undo() }
  editor.plan
}

// A reload, or another tab, gets all that was saved.
pub proof fn a_saved_history_reads_back(editor: Editor) {
  claim Editor.restore(editor.plan, editor.history_text()) == editor.as_saved()
}

pub proof fn undo_and_redo_outlast_a_reload(editor: Editor, fix: Proposal) {
  require fix.base == editor.plan
    and fix.outcome() != editor.plan
    and may_become(fix.base, fix.outcome())
  claim undone_and_redone_across_reloads(editor, fix) == (editor.plan, fix.outcome())
}

fn undone_and_redone_across_reloads(take editor: Editor, fix: Proposal) -> (Plan, Plan)? {
  _ = editor.accept(fix)
  var second = try after_reload(editor)
  second.undo()
  var third = try after_reload(second)
  third.redo()
  (second.plan, third.plan)
}

fn after_reload(editor: Editor) -> Editor? {
  claim result == editor.as_saved()

  Editor.restore(editor.plan, editor.history_text())
}
