// The rows that compare two plans.
import ../rules/bill
import ../rules/calendar { short_date }
import ../rules/money
import ../rules/plan { Plan }
import ../rules/problems
import ../rules/signatures
import ./explanations { ink_words, place_of }
import ./text_table { Row }

// Gives a row for each thing that differs, with its value in each plan.
pub fn differences(pinned: Plan, current: Plan) -> List<Row> {
  var rows = List<Row>()
  current_facts = facts(current)
  for at, (label, value) in facts(pinned) {
    rows.push(text_table.row([label, value, current_facts[at].1]))
  }

  dropped = pinned.sections.filter(section => current.section(section.id) is none)
  for section in current.sections + dropped {
    (id, name) = (section.id, section.name)
    rows.push(Row {
      id: "{id}",
      cells: [name, summary(pinned, id, name), summary(current, id, name)],
    })
  }

  rows.filter(row => row.cells[1] != row.cells[2])
}

fn facts(plan: Plan) -> List<(Text, Text)> {
  folded = signatures.fold(plan)
  [
    ("Pages", "{plan.page_count()}"),
    ("Paper", plan.paper.label),
    ("Binding", plan.binding.label),
    ("Copies", plan.copies.with_commas()),
    ("Delivery week", short_date(plan.delivery.monday)),
    ("Final deadline", short_date(plan.deadline(:final))),
    ("Final shipment", "{problems.final_load(folded)} with room for {plan.binding.final_room}"),
    ("Color signatures", "{folded.count(signature => signature.ink == :color)}"),
    ("Budget", money.dollars(plan.budget_cents())),
    ("Cost", money.dollars(bill.total(plan, folded))),
  ]
}

fn summary(plan: Plan, id: Int, row_name: Str) -> Text {
  section = plan.section(id) else return "Left out"
  renamed = if section.name == row_name { Text("") } else { "As {section.name}, " }
  "{renamed}{place_of(plan, id)}, {ink_words(section.ink)}, {short_date(section.photos_on)}"
}
