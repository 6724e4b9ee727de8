// A Plan can be anything that a search tries out or a file holds. A Book is one that the page could
// have made, and her plan, its history and the pin are only ever Books.
import json
import ./clashes
import ./plan { Plan, Section, is_good_name }
import ./printer
import ./problems { can_be_made }
import ./shipping

pub type Book = Plan where is_book(it)

// The printer could make it, so each of its sections' pages has a signature to go in. Its sections
// are within the printer's limit, have names that their form would take, and an id names just one
// of them. What it says was sent could have been.
pub fn is_book(plan: Plan) -> Bool {
  claim result
    == (can_be_made(plan)
      and plan.sections.size <= 30
      and plan.sections.all_distinct(section => section.id)
      and (every section in plan.sections { is_good_name(section.name) })
      and shipping.is_possible(plan))

  can_be_made(plan)
    and plan.sections.size <= printer.max_sections
    and not has_twins(plan.sections)
    and plan.sections.all(section => is_good_name(section.name))
    and shipping.is_possible(plan)
}

fn has_twins(sections: [Section]) -> Bool {
  for at, section in sections {
    if sections[..at].any(earlier => earlier.id == section.id) { return true }
  }

  false
}

// Saved text may have been written by hand, so this checks what the page's controls would have.
pub fn read_book(saved: Str) -> Book? { Book.of(try json.try_decode<Plan>(saved)) }

// Whether she may go from one plan to the other without taking a sending back.
pub fn may_become(before: Plan, after: Plan) -> Bool {
  is_book(after) and not clashes.are_any(before, after)
}

// What going back to a pinned plan would give. It never takes a sending back.
pub fn going_back(current: Plan, pinned: Plan) -> Plan {
  if current.sent.is_empty() { pinned } else { Plan { ..pinned, sent: current.sent } }
}
