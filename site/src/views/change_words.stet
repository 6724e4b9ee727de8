// Puts changes into words, for her to approve.
import ../rules/calendar { short_date }
import ../rules/changes { Change, applied }
import ../rules/money
import ../rules/plan { Plan }
import ../rules/printer
import ./names { Names }
import ./words

// Gives one sentence for each change, in terms of the plan as the earlier ones leave it.
pub fn describe_all(plan: Plan, changes: [Change], names: Names) -> List<Text> {
  List.filled_by(changes.size, at => describe(applied(plan, changes[..at]), changes[at], names))
}

fn describe(plan: Plan, change: Change, names: Names) -> Text {
  match change {
    :signatures(count) => "Go from {plan.page_count()} to {count * printer.signature_pages} pages"
    :paper(paper) => "Print on {paper.label} instead of {plan.paper.label}"
    :binding(binding) => "Make it {binding.name} instead of {plan.binding.name}"
    :copies(copies) => "Order {copies.with_commas()} copies instead of {plan.copies.with_commas()}"
    :delivery(week) => {
      warning = if week.is_after_school() { ", after school is out" } else { "" }
      "Move delivery from {short_date(plan.delivery.monday)} to {short_date(week.monday)}{warning}"
    }
    :budget(dollars) => "Change the budget from {money.dollars(plan.budget_cents())} to {money.dollars(dollars * 100)}"
    :add(section) => "Add {names.of(section)}, with {section.pages.with_noun("page", "pages")}"
    :remove(id) => "Leave {names.of_id(plan, id)} out of the book"
    :move(id, some(before)) => "Put {names.of_id(plan, id)} just before {names.of_id(plan, before)}"
    :move(id, none) => "Put {names.of_id(plan, id)} last"
    :rename(id, _) => "Rename {names.of_id(plan, id)} to {names.of_id(applied(plan, [change]), id)}"
    :resize(id, pages) => {
      was = plan.known_section(id).pages
      verb = if pages < was { "Cut" } else { "Grow" }
      "{verb} {names.of_id(plan, id)} from {was} to {pages.with_noun("page", "pages")}"
    }
    :ink(id, ink) => "Print {names.of_id(plan, id)} in {words.ink(ink)}"
    :photos(id, when) => "Expect the photographs for {names.of_id(plan, id)} on {short_date(when)}"
  }
}
