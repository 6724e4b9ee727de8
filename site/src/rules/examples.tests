// Plans for tests to share. The generated ones start from the first plan, since one that's wholly
// random seldom comes near any limit.
import ./book { Book, is_book }
import ./calendar { Day, short_date }
import ./changes { Change, Proposal, applied }
import ./editor { Editor }
import ./plan { Name, Pages, Plan, Section }
import ./printer { Binding, Copies, Delivery, Ink, Paper, Shipment, SignatureCount }
import ./sample { first_plan }
import ./shipping

pub type SectionId = Int where 1 <= it <= 13
pub type Thousands = Int where 0 <= it <= 30

pub type Edit =
  | signatures(SignatureCount)
  | paper(Paper)
  | binding(Binding)
  | copies(Copies)
  | delivery(Delivery)
  | budget(Thousands)
  | add(Pages, Ink, Day)
  | remove(SectionId)
  | move(SectionId, SectionId)
  | rename(SectionId, Name)
  | resize(SectionId, Pages)
  | ink(SectionId, Ink)
  | photos(SectionId, Day)

fn next_id(plan: Plan) -> Int { (plan.sections.map(section => section.id).max() else 0) + 1 }

pub fn Edit.change(self, plan: Plan) -> Change {
  match self {
    :signatures(count) => :signatures(count)
    :paper(paper) => :paper(paper)
    :binding(binding) => :binding(binding)
    :copies(copies) => :copies(copies)
    :delivery(week) => :delivery(week)
    :budget(thousands) => :budget(thousands * 1000)
    :add(pages, ink, photos_on) =>
      :add(Section { id: next_id(plan), name: "New", pages, ink, photos_on })
    :remove(id) => :remove(id)
    :move(id, before) => :move(id, before)
    :rename(id, name) => :rename(id, name)
    :resize(id, pages) => :resize(id, pages)
    :ink(id, ink) => :ink(id, ink)
    :photos(id, when) => :photos(id, when)
  }
}

pub fn edited(edits: [Edit]) -> Book {
  var plan: Book = first_plan
  for one in edits {
    next = applied(plan, [one.change(plan)])
    if is_book(next) { plan = next }
  }

  plan
}

// The longest book, in the last delivery week, with as many sections as there can be. Each one
// whose bit is set in `late` can make only the final shipment.
pub fn crowded(late: u32) -> Book {
  sections = List.filled_by(printer.max_sections, id => Section {
    id,
    name: "Section {id}",
    pages: 6,
    ink: if id % 3 == 0 { :black } else { :color },
    photos_on: calendar.day(if ((late >> id) & 1) == 1 { "2027-07-07" } else { "2026-09-10" }),
  })

  Plan { ..first_plan, signatures: 12, delivery: :august_16, sections }
}

// The first plan made ready, at $15,220. Most tests of sending start from it.
pub const softcover: Book = Plan { ..first_plan, binding: :softcover }

// The plan after a shipment has gone for each of the lists, without the signatures in that list.
pub fn sent_without(take plan: Book, unfinished: [List<Int>]) -> Book {
  for numbers in unfinished {
    plan = shipping.after_sending(plan, numbers) else panic("this shipment can't go")
  }

  plan
}

// Signatures 1, 5, 6 and 7 have gone.
pub fn first_sent() -> Book { sent_without(softcover, [[]]) }

// The numbers of the signatures whose bits are set.
pub fn numbers_in(bits: u16) -> List<Int> {
  List
    .filled_by(printer.max_signatures, at => at + 1)
    .filter(number => ((bits >> (number - 1)) & 1) == 1)
}

// What she does before a shipment, and the signatures that she then leaves out of it.
pub data Stage { edits: List<Edit>, unfinished: u16 }

// A plan that has sent its first shipment, and then as many of the `later` ones as could go.
pub fn under_way(first: Stage, later: [Stage]) -> Book {
  var desk = Editor(softcover)
  for stage in [first] + later[..min(later.size, 3)] {
    for one in stage.edits {
      _ = desk.accept(Proposal { base: desk.plan, changes: [one.change(desk.plan)] })
    }

    unfinished = if desk.plan.next_shipment() == :final { [] } else { numbers_in(stage.unfinished) }
    _ = desk.send(copy desk.plan, unfinished)
  }

  desk.plan
}

pub fn deadlines(plan: Plan) -> List<Text> {
  Shipment.all.map(shipment => short_date(plan.deadline(shipment)))
}
