// Finds what differs between two books.
import ./bill
import ./book { Book }
import ./calendar { Day }
import ./plan { Plan, Sending }
import ./printer { Binding, Paper }
import ./problems { final_load }
import ./signatures { fold, pages_before, placed }

// The things that are compared about the book as a whole.
pub table Figure   | label: Str {
  pages            | "Pages"
  paper            | "Paper"
  binding          | "Binding"
  copies           | "Copies"
  delivery         | "Delivery week"
  final_deadline   | "Final deadline"
  final_shipment   | "Final shipment"
  color_signatures | "Color signatures"
  budget           | "Budget"
  cost             | "Cost"
  first_sent       | "First shipment sent"
  second_sent      | "Second shipment sent"
  third_sent       | "Third shipment sent"
  final_sent       | "Final shipment sent"
}

spec fn agree_on(one: Plan, other: Plan, figure: Figure) -> Bool {
  match figure {
    :pages => one.signatures == other.signatures
    :paper => one.paper == other.paper
    :binding => one.binding == other.binding
    :copies => one.copies == other.copies
    :delivery => one.delivery == other.delivery
    :final_deadline => one.deadline(:final) == other.deadline(:final)
    :final_shipment => one.binding.final_room == other.binding.final_room
      and fold(one).count(it => it.shipment == :final)
        == fold(other).count(it => it.shipment == :final)
    :color_signatures =>
      fold(one).count(it => it.ink == :color) == fold(other).count(it => it.ink == :color)
    :budget => one.budget == other.budget
    :cost => bill.total(one, fold(one)) == bill.total(other, fold(other))
    :first_sent => one.sent.get(0) == other.sent.get(0)
    :second_sent => one.sent.get(1) == other.sent.get(1)
    :third_sent => one.sent.get(2) == other.sent.get(2)
    :final_sent => one.sent.get(3) == other.sent.get(3)
  }
}

// What a plan has for one figure.
pub type Value =
  | count(Int)
  | paper(Paper)
  | binding(Binding)
  | day(Day)
  | load(signatures: Int, room: Int)
  | cents(Int)
  | sent(Sending?)

pub fn value(plan: Plan, figure: Figure) -> Value {
  match figure {
    :pages => :count(plan.page_count())
    :paper => :paper(plan.paper)
    :binding => :binding(plan.binding)
    :copies => :count(plan.copies)
    :delivery => :day(plan.delivery.monday)
    :final_deadline => :day(plan.deadline(:final))
    :final_shipment => :load(final_load(fold(plan)), plan.binding.final_room)
    :color_signatures => :count(fold(plan).count(signature => signature.ink == :color))
    :budget => :cents(plan.budget_cents())
    :cost => :cents(bill.cost_of(plan))
    :first_sent => :sent(plan.sending(:first))
    :second_sent => :sent(plan.sending(:second))
    :third_sent => :sent(plan.sending(:third))
    :final_sent => :sent(plan.sending(:final))
  }
}

pub fn figures(pinned: Plan, current: Plan) -> List<Figure> {
  claim every figure: Figure { result.has(figure) == not agree_on(pinned, current, figure) }
  claim result.all_distinct(figure => figure)

  Figure.all.filter(figure => value(pinned, figure) != value(current, figure))
}

// If one plan has this section then so has the other, on the same pages and alike in every way.
spec fn is_matched(one: Plan, other: Plan, id: Int) -> Bool {
  every here in 0..one.sections.size {
    if one.sections[here].id == id {
      any there in 0..other.sections.size {
        other.sections[there] == one.sections[here]
          and pages_before(other, there) == pages_before(one, here)
      }
    }
  }
}

// The ids of the sections that differ, in the current order, and then those that she has dropped.
pub fn sections(pinned: Book, current: Book) -> List<Int> {
  claim every id: Int {
    result.has(id) == not (is_matched(pinned, current, id) and is_matched(current, pinned, id))
  }

  claim result.all_distinct(id => id)

  changed = ids(current).filter(id => placed(pinned, id) != placed(current, id))
  dropped = ids(pinned).filter(id => placed(current, id) is none)
  changed + dropped
}

fn ids(plan: Plan) -> List<Int> { plan.sections.map(section => section.id) }

// Two books that aren't the same never look it. This covers a choice that Plan gains later, too.
pub proof fn no_difference_is_hidden(pinned: Book, current: Book) {
  claim (figures(pinned, current).is_empty() and sections(pinned, current).is_empty())
    == (pinned == current)

  if sections(pinned, current).is_empty() {
    matched_sections_line_up(pinned, current, pinned.sections.size)
    matched_sections_line_up(current, pinned, current.sections.size)
  }
}

proof fn matched_sections_line_up(one: Plan, other: Plan, count: Size) {
  require count <= one.sections.size
  require every id: Int { is_matched(one, other, id) }
  claim count <= other.sections.size and one.sections[..count] == other.sections[..count]

  if count > 0 {
    matched_sections_line_up(one, other, count - 1)
    prove is_matched(one, other, one.sections[count - 1].id)

    // No two sections start on one page, so the next one's match can only be in the same place.
    prove every there in 0..other.sections.size {
      there == count - 1 or pages_before(other, there) != pages_before(other, count - 1)
    }
  }
}
