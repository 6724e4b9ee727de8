import ./book { is_book }
import ./changes { Change, Proposal, applied }
import ./editor { Editor }
import ./examples { Edit, Stage, first_sent, sent_without, softcover, under_way }
import ./plan { Section }
import ./printer { Shipment }

fn after(plan: Plan, change: Change) -> List<Clash> { between(plan, applied(plan, [change])) }

test "an edit clashes with just the sent signatures whose pages it would change" {
  plan = first_sent()
  expect after(plan, each(:resize(4, 8), :remove(4), :move(4, 12))) == [:pages([5, 6, 7])]
  expect after(plan, :resize(9, 14)) == [:pages([7])]
  expect after(plan, :ink(7, :color)) == [:pages([5, 6])]
  free: List<Change> = [
    :move(4, 6), :resize(9, 15), :ink(4, :black), :rename(7, "Juniors"), :photos(7, 390),
    :budget(0), :signatures(11), :binding(:hardcover),
  ]
  for change in free { expect after(plan, change).is_empty() }
}

test "a signature that's all one section clashes if that section slides under it" {
  expect after(sent_without(softcover, [[1, 6, 7]]), :resize(4, 5)) == [:pages([5])]
}

test "a page keeps its own ink, even in a signature that would be color anyway" {
  expect after(first_sent(), :ink(2, :black)) == [:pages([1])]
}

test "a sent blank page stays blank, and in the book" {
  plan = sent_without(Plan { ..softcover, signatures: 11 }, [[1, 5, 6, 7]])
  expect after(plan, :signatures(10)) == [:pages([11])]
  expect after(plan, :resize(13, 16)) == [:pages([11])]
  expect after(plan, each(:resize(13, 15), :signatures(12), :remove(4))).is_empty()
}

test "paper and copies are fixed by a signature, and not by an empty shipment" {
  expect after(first_sent(), :paper(:matte)) == [:choice(:paper)]
  expect after(first_sent(), :copies(450)) == [:choice(:copies)]
  expect after(sent_without(softcover, [[1, 5, 6, 7]]), each(:paper(:matte), :copies(450)))
    .is_empty()
}

test "the page count, the binding and the delivery week are fixed by the final shipment" {
  change: Change = each(:signatures(11), :binding(:hardcover), :delivery(:june_7))
  expect after(sent_without(softcover, [[], [], []]), change).is_empty()
  expect after(sent_without(softcover, [[], [], [], []]), change) == [:choice(change.decision())]
}

test "an open deadline has to fall after the last sent date, and not on it" {
  plan = sent_without(Plan { ..softcover, delivery: :june_21 }, [[]])
  expect after(plan, :delivery(:may_24)) == [:too_early]
    and after(plan, :delivery(:may_31)).is_empty()
}

// A plain model: all that the printer has, in words.
fn at_the_printer(plan: Plan) -> List<Text> {
  var pages = List<Text>()
  for section in plan.sections {
    for nth in 1..=section.pages { pages.push("{section.id}/{nth}/{section.ink.name}") }
  }

  while pages.size < plan.page_count() { pages.push("blank") }

  var facts = List<Text>()
  for sending in plan.sent {
    for number in sending.signatures {
      printed = if number > plan.signatures {
        Text("cut")
      } else {
        pages[16 * number - 16..16 * number].join(" ")
      }

      facts.push("{plan.copies} on {plan.paper.name}: {printed}")
    }
  }

  if plan.sent.size == 4 {
    facts.push("{plan.signatures} {plan.binding.name} {plan.delivery.name}")
  }

  facts
}

test "an edit is taken just when it leaves what the printer has, and the open dates after it" (
  first: Stage,
  later: List<Stage>,
  edits: List<Edit>,
) {
  var desk = Editor(under_way(first, later))
  for one in edits {
    (before, change) = (copy desk.plan, one.change(desk.plan))
    wanted = applied(before, [change])
    last_date = before.sent[before.sent.size - 1].on
    is_free = at_the_printer(wanted) == at_the_printer(before)
      and Shipment.all[before.sent.size..].all(
        shipment => wanted.counted_back(shipment) > last_date
      )
    expect between(before, wanted).is_empty() == is_free
    expect desk.accept(Proposal { base: before, changes: [change] })
      == (is_free and is_book(Plan { ..wanted, sent: [] }))
  }
}
