// Puts into words whether a plan is ready, its problems, and the decisions behind them.
import ../rules/calendar { short_date }
import ../rules/changes { Decision }
import ../rules/money
import ../rules/plan { Plan }
import ../rules/printer
import ../rules/problems { Problem }
import ../rules/shipping
import ../rules/signatures
import ./names { Names }
import ./words

pub table Status | label: Str {
  all_sent       | "Every page is sent"
  ready          | "Ready for the printer"
  not_ready      | "Not ready"
}

// A plan that's all sent is called that even if it's over budget, since it's too late to be ready.
pub fn status(plan: Plan, is_ready: Bool) -> Status {
  if plan.is_all_sent() { :all_sent } else if is_ready { :ready } else { :not_ready }
}

pub fn headline(plan: Plan, problem: Problem, names: Names) -> Text {
  excess = problem.excess
  match problem.rule {
    :fit => "The sections run {excess.with_noun("page", "pages")} over"
    :spine if plan.spine() > plan.binding.max_spine => "The book is too thick for its binding"
    :spine => "The book is too thin for its binding"
    :minimum_run => "The order is too small for its binding"
    :deadline(id) => "{names.of_id(plan, id)} is {excess.with_noun("day", "days")} late"
    :final_shipment =>
      "The final shipment has {excess.with_noun("signature", "signatures")} too many"
    :budget => "The cost is {money.dollars(excess)} over budget"
  }
}

pub fn reason(plan: Plan, problem: Problem) -> Text {
  binding = plan.binding
  match problem.rule {
    :fit => "They need {plan.pages_used()} pages, and the book has {plan.page_count()}."
    :spine => {
      limit = if plan.spine() > binding.max_spine {
        "can be at most {words.millimeters(binding.max_spine)}"
      } else {
        "must be at least {words.millimeters(binding.min_spine)}"
      }

      "Its spine is {words.millimeters(plan.spine())}, and a {binding.name} book's {limit}."
    }
    :minimum_run => "A {binding.name} book needs a run of at least {binding.min_run} copies."
    :deadline(id) => {
      due = plan.deadline(:final)
      "Its photographs must exist by {short_date(due - printer.layout_days)} to be laid out for the final deadline, {short_date(due)}.{still_to_send(plan, id)}"
    }
    :final_shipment => {
      waiting = shipping.load(signatures.fold(plan), :final)
      numbers = words.listed(waiting.map(signature => "{signature.number}"))
      closed = if plan.is_open(:third) { "" } else { " Every earlier shipment has been sent." }
      "Signatures {numbers} wait for it, and a {binding.name} book may send only {binding.final_room}.{closed}"
    }
    :budget => "The bill comes to {money.dollars(plan.budget_cents() + problem.excess)}, and the budget is {money.dollars(plan.budget_cents())}."
  }
}

// Where part of a late section has gone, this names the rest.
fn still_to_send(plan: Plan, id: Int) -> Text {
  late = signatures.placed(plan, id) else panic("no section has this id")
  unsent = signatures.unsent_pages(plan, late)
  if unsent.size == late.section.pages { return "" }
  " It's late because of {words.page_ranges(unsent)}, still to be sent."
}

// Says what she has decided, as in "400 copies".
pub fn decided(plan: Plan, decision: Decision, names: Names) -> Text {
  match decision {
    :page_count => "{plan.page_count()} pages"
    :paper => plan.paper.label
    :binding => plan.binding.label
    :copies => "{plan.copies.with_commas()} copies"
    :delivery => "Week of {short_date(plan.delivery.monday)}"
    :budget => "{money.dollars(plan.budget_cents())} budget"
    :inclusion(id) | :name(id) => names.of_id(plan, id)
    :place(id) => "{names.of_id(plan, id)} on {words.place_of(plan, id)}"
    :size(id) =>
      "{names.of_id(plan, id)} at {plan.known_section(id).pages.with_noun("page", "pages")}"
    :ink(id) => "{names.of_id(plan, id)} in {words.ink(plan.known_section(id).ink)}"
    :photos(id) =>
      "{names.of_id(plan, id)} photographed {short_date(plan.known_section(id).photos_on)}"
  }
}
