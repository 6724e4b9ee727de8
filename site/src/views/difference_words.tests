import ../rules/bill
import ../rules/calendar
import ../rules/examples { Edit, Stage, edited, under_way }
import ../rules/plan { Section }
import ../rules/sample { first_plan }

// A plain model: everything about the book as a whole, in words.
fn facts(plan: Plan) -> List<(Text, Text)> {
  folded = signatures.fold(plan)
  last = folded.count(signature => signature.shipment == :final)
  [
    ("Pages", "{plan.signatures * 16}"),
    ("Paper", plan.paper.label),
    ("Binding", plan.binding.label),
    ("Copies", plan.copies.with_commas()),
    ("Delivery week", short_date(plan.delivery.monday)),
    ("Final deadline", short_date(plan.deadline(:final))),
    ("Final shipment", "{last} with room for {plan.binding.final_room}"),
    ("Color signatures", "{folded.count(signature => signature.ink == :color)}"),
    ("Budget", "${plan.budget.with_commas()}"),
    ("Cost", money.dollars(bill.itemize(plan, folded).sum(line => line.amount()))),
    ("First shipment sent", sending_facts(plan, 0)),
    ("Second shipment sent", sending_facts(plan, 1)),
    ("Third shipment sent", sending_facts(plan, 2)),
    ("Final shipment sent", sending_facts(plan, 3)),
  ]
}

fn sending_facts(plan: Plan, at: Int) -> Text {
  if at >= plan.sent.size { return "Not sent" }
  "Sent {short_date(plan.sent[at].on)}, with {sent_words.signatures(plan.sent[at].signatures)}"
}

fn section_facts(plan: Plan, subject: Section) -> Text {
  var page = 1
  for section in plan.sections {
    if section.id == subject.id {
      var parts: List<Text> = [
        words.page_range(page, section.pages),
        words.ink(section.ink),
        short_date(section.photos_on),
      ]
      if section.name != subject.name { parts.insert(0, "As {section.name}") }
      return parts.join(", ")
    }

    page += section.pages
  }

  "Left out"
}

// Words everything about both plans, and keeps the rows whose two cells read differently.
fn model(pinned: Plan, current: Plan) -> List<List<Text>> {
  var all = List<List<Text>>()
  now = facts(current)
  for at, (label, was) in facts(pinned) { all.push([label, was, now[at].1]) }

  dropped = pinned.sections.filter(was => not current.sections.any(kept => kept.id == was.id))
  for section in current.sections + dropped {
    all.push([section.name, section_facts(pinned, section), section_facts(current, section)])
  }

  all.filter(cells => cells[1] != cells[2])
}

fn lines(pinned: Book, current: Book) -> List<Text> {
  rows(pinned, current).map(row => row.cells.join(" | "))
}

test "the rows of differences are those of a plain model" (
  shared: List<Edit>,
  here: List<Edit>,
  there: List<Edit>,
) {
  (pinned, current) = (edited(shared + here), edited(shared + there))
  shown = rows(pinned, current)
  expect shown.map(row => row.cells) == model(pinned, current)
  expect Set.of(shown.map(row => row.id)).size == shown.size
}

test "the rows of differences are those of a plain model when shipments have been sent" (
  first: Stage,
  other: Stage,
  later: List<Stage>,
) {
  current = under_way(first, later)
  for pinned in [edited(first.edits), under_way(first, []), under_way(other, later)] {
    expect rows(pinned, current).map(row => row.cells) == model(pinned, current)
  }
}

test "two sections of one length that swap places are both listed, and no others" {
  var swapped = first_plan
  swapped.sections.swap(9, 10)
  expect lines(first_plan, swapped) == [
    "Winter sports | pp. 124–133, color, Feb 27 | pp. 114–123, color, Feb 27",
    "Fall sports | pp. 114–123, color, Nov 14 | pp. 124–133, color, Nov 14",
  ]
}

test "no two days read the same, so a change of date always shows" {
  days = calendar.last_day + 1
  expect Set.of(List.filled_by(days, when => short_date(when))).size == days
}
