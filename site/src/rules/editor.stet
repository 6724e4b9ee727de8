// The plan that she's working on, with its history. Only the functions here can change it.
import json { Json }
import ./book { Book, going_back, may_become }
import ./changes { Proposal }
import ./plan { Plan, Section }
import ./shipping

// An open page remembers this many steps, and saves this many for its next visit.
const max_steps = 1000
const saved_steps = 100

// Undo brings back the last plan in `past`, and Redo the last in `future`.
pub type Editor { pub readonly plan: Book, past: List<Book>, future: List<Book> }
Editor is Json

pub fn Editor.new(plan: Book) -> Editor {
  claim result.plan == plan and not result.can_undo() and not result.can_redo()

  Editor { plan, past: [], future: [] }
}

// The history as it's saved, with the plan that it belongs to. Every step that can be redone is
// kept, since the furthest of them is her latest work.
pub fn Editor.history_text(self) -> Text { json.encode(@as_saved()) }

pub fn Editor.as_saved(self) -> Editor {
  spec kept = min(@past.size, 100)
  claim result.plan == @plan and result.future == @future
  claim result.past == @past[@past.size - kept..]

  Editor { plan: @plan, past: @past[max(0, @past.size - saved_steps)..], future: @future }
}

// Gives none unless the text is a history of this plan, with nothing but Books in it.
pub fn Editor.restore(plan: Book, history_text: Str) -> Editor? {
  // Whatever the text says, it can't change her plan.
  claim if result is some(editor) { editor.plan == plan }

  found = try json.try_decode<Editor>(history_text)
  if found.plan == plan { found } else { none }
}

// Makes all of the changes as one step, or else none of them.
pub fn Editor.accept(edit self, proposal: Proposal) -> Bool {
  claim result == (proposal.base == old @plan and may_become(proposal.base, proposal.outcome()))
  claim if result { @plan == proposal.outcome() } else { identical(self, old self) }
  claim @plan.sent == old @plan.sent

  outcome = proposal.outcome()
  if proposal.base != @plan or not may_become(@plan, outcome) { return false }
  @switch_to(outcome)
  true
}

// Returns to the pinned plan as one step, unless that would change what has been sent.
pub fn Editor.go_back(edit self, pinned: Book) -> Bool {
  claim result == may_become(old @plan, going_back(old @plan, pinned))
  claim if not result {
    identical(self, old self)
  } else if old @plan.sent.is_empty() {
    @plan == pinned
  } else {
    @plan == Plan { ..pinned, sent: old @plan.sent }
  }

  outcome = going_back(@plan, pinned)
  may_become(@plan, outcome) and @switch_if_book(outcome)
}

// Sends the earliest open shipment as one step, if this is still the plan that she was `shown`.
pub fn Editor.send(edit self, shown: Plan, unfinished: [Int]) -> Bool {
  claim if result {
    shown == old @plan and shipping.after_sending(shown, unfinished) == @plan
  } else {
    identical(self, old self)
  }

  shown == @plan and @switch_if_book(shipping.after_sending(shown, unfinished))
}

// Reopens the latest sent shipment as one step, unless it would then be due too early.
pub fn Editor.reopen(edit self) -> Bool {
  claim if result {
    shipping.after_reopening(old @plan) == @plan
  } else {
    identical(self, old self)
  }

  @switch_if_book(shipping.after_reopening(@plan))
}

fn Editor.switch_if_book(edit self, take plan: Plan?) -> Bool {
  @switch_to(Book.of(plan else return false) else return false)
  true
}

// Puts another plan in this one's place, as one step.
pub fn Editor.switch_to(edit self, plan: Book) {
  if plan == @plan { return }
  if @past.size >= max_steps { @past.remove(0) }
  @past.push(replace(edit @plan, plan))
  @future.clear()
}

// An id for a new section. Compare matches sections by id, so with that of a past section, or of
// one that's `elsewhere`, the new one would pass for the old one renamed.
pub fn Editor.unused_id(self, elsewhere: [Section], first_try: Int = 1) -> Int {
  claim every section in @plan.sections + elsewhere { section.id != result }
  claim every book in @past + @future {
    every section in book.sections { section.id != result }
  }

  known = @plan.sections + elsewhere + (@past + @future).flat_map(book => book.sections)
  var id = first_try
  while known.any(section => section.id == id) { id += 1 }

  id
}

pub fn Editor.can_undo(self) -> Bool { not @past.is_empty() }
pub fn Editor.can_redo(self) -> Bool { not @future.is_empty() }

pub fn Editor.undo(edit self) {
  earlier = @past.pop() else return
  @future.push(replace(edit @plan, earlier))
}

pub fn Editor.redo(edit self) {
  later = @future.pop() else return
  @past.push(replace(edit @plan, later))
}
