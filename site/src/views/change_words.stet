// Puts changes into words, for her to approve.
import ../rules/calendar { short_date }
import ../rules/changes { Change, applied }
import ../rules/money
import ../rules/plan { Plan }
import ./explanations { ink_words, name_of, section_of }
import ../rules/printer

// Gives one sentence for each change, in terms of the plan as the earlier ones leave it. Their
// moves and removals are left out of that, since they would renumber sections that share a name.
pub fn describe_all(plan: Plan, changes: [Change]) -> List<Text> {
  List.filled_by(changes.size, at => {
    earlier = changes[..at].filter(change => not (change is :move(_, _) | :remove(_)))
    describe(applied(plan, earlier), changes[at])
  })
}

fn describe(plan: Plan, change: Change) -> Text {
  match change {
    :signatures(count) => "Go from {plan.page_count()} to {count * printer.signature_pages} pages"
    :paper(paper) => "Print on {paper.label} instead of {plan.paper.label}"
    :binding(binding) => "Make it {binding.name} instead of {plan.binding.name}"
    :copies(copies) => "Order {copies.with_commas()} copies instead of {plan.copies.with_commas()}"
    :delivery(week) => {
      warning = if week.is_after_school() { ", after school is out" } else { "" }
      "Move delivery from {short_date(plan.delivery.monday)} to {short_date(week.monday)}{warning}"
    }
    :budget(dollars) => "Change the budget from {money.dollars(plan.budget_cents())} to {money.dollars(dollars * 100)}"
    :add(section) => "Add {section.name}, with {section.pages.with_noun("page", "pages")}"
    :remove(id) => "Leave {name_of(plan, id)} out of the book"
    :move(id, some(before)) => "Put {name_of(plan, id)} just before {name_of(plan, before)}"
    :move(id, none) => "Put {name_of(plan, id)} last"
    :rename(id, name) => "Rename {name_of(plan, id)} to {name}"
    :resize(id, pages) => {
      was = section_of(plan, id).pages
      verb = if pages < was { "Cut" } else { "Grow" }
      "{verb} {name_of(plan, id)} from {was} to {pages.with_noun("page", "pages")}"
    }
    :ink(id, ink) => "Print {name_of(plan, id)} in {ink_words(ink)}"
    :photos(id, when) => "Expect the photographs for {name_of(plan, id)} on {short_date(when)}"
  }
}
