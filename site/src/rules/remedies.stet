// The steps that might ease each problem. These are only guesses, which greedy_search.stet tries
// out. None of them changes the date of a section's photographs, since she can't move prom.
import ./bill
import ./changes { Change, Decision }
import ./clashes { Clash }
import ./plan { Budget, Pages, Plan, Section }
import ./printer { Binding, Copies, Delivery, Paper }
import ./problems { Problem }
import ./shipping
import ./signatures { pages_before }

// The first change is the point of the step, and any others make room for it.
pub type Step = List<Change>

// No step touches a decision that's to be `kept`.
pub fn for_problem(plan: Plan, problem: Problem, kept: [Decision]) -> List<Step> {
  steps = match problem.rule {
    :fit => page_counts(plan, kept)
      + [trim(plan, plan.page_count(), kept)]
      + removals(plan, plan.sections)
    :spine => papers() + bindings(plan) + page_counts(plan, kept)
    :minimum_run => bindings(plan) + only(:copies(plan.binding.min_run))
    :deadline(id) => later_deadlines(plan) + only(:remove(id))
    // Once the other shipments have gone, every unsent signature is in the final one.
    :final_shipment if not plan.is_open(:third) => bindings(plan) + page_counts(plan, kept)
    :final_shipment => {
      last = problems.last_sections(plan)
      later_deadlines(plan)
        + moves(plan)
        + shortenings(last)
        + removals(plan, last)
        + all_at_once(plan, last)
    }
    :budget => savings(plan, kept) + fewer_copies(plan) + more_money(plan, problem.excess)
  }

  sparing(steps, kept)
}

// The `plan` is what the `base` would become, and has this clash with it.
pub fn for_clash(base: Plan, plan: Plan, clash: Clash, kept: [Decision]) -> List<Step> {
  match clash {
    :choice(_) => []
    :too_early => sparing(later_deadlines(plan), kept)
    :pages(_) => realignments(base, plan, kept) + sparing(moves(plan), kept)
  }
}

// Ways to bring the first sent page that has slid back to its place, by changing the length of the
// sections ahead of it.
pub fn realignments(base: Plan, plan: Plan, kept: [Decision]) -> List<Step> {
  page = clashes.first_change(base, plan) else return []
  (position, now_on) = match clashes.content(base, page) {
    some(sent) => {
      at = plan.position_of(sent.section_id) else return []
      (at, pages_before(plan, at) + sent.nth)
    }
    none => (plan.sections.size, plan.pages_used() + 1)
  }

  var steps = List<Step>()
  for section in reverse plan.sections[..position] {
    length = section.pages + page - now_on
    if length == 0 { steps.push([:remove(section.id)]) }
    if Pages.of(length) is some(pages) { steps.push([:resize(section.id, pages)]) }
  }

  steps.push(cut(plan, now_on - page, position, last_sent_page(plan, page - 1), kept))
  sparing(steps, kept)
}

fn sparing(steps: [Step], kept: [Decision]) -> List<Step> {
  steps.filter(step => not step.is_empty() and not step.any(change => kept.has(change.decision())))
}

fn only(change: Change) -> List<Step> { [[change]] }

fn papers() -> List<Step> { Paper.all.flat_map(paper => only(:paper(paper))) }

fn deliveries() -> List<Step> { Delivery.all.flat_map(week => only(:delivery(week))) }

// Short sections are listed first, and the book's opening and close last.
fn removals(plan: Plan, sections: [Section]) -> List<Step> {
  ordered = sections.sorted_by(section => (is_at_an_end(plan, section), section.pages))
  ordered.flat_map(section => only(:remove(section.id)))
}

fn bindings(plan: Plan) -> List<Step> {
  Binding.all.filter(binding => binding != plan.binding).map(binding => {
    var step: Step = [:binding(binding)]
    if plan.copies < binding.min_run { step.push(:copies(binding.min_run)) }
    step
  })
}

fn later_deadlines(plan: Plan) -> List<Step> {
  deliveries() + bindings(plan) + papers() + only(:copies(min(plan.copies, printer.long_run)))
}

fn savings(plan: Plan, kept: [Decision]) -> List<Step> {
  in_black = plan.sections.flat_map(section => only(:ink(section.id, :black)))
  papers() + bindings(plan) + deliveries() + page_counts(plan, kept) + moves(plan) + in_black
}

fn page_counts(plan: Plan, kept: [Decision]) -> List<Step> {
  printer.signature_counts.filter(count => count != plan.signatures).map(count => {
    var step: Step = [:signatures(count)]
    step.append(trim(plan, count * printer.signature_pages, kept))
    step
  })
}

// Shortens the sections until they fit.
fn trim(plan: Plan, page_count: Int, kept: [Decision]) -> Step {
  settled = last_sent_page(plan, plan.page_count())
  cut(plan, plan.pages_used() - page_count, plan.sections.size, settled, kept)
}

// The last page, up to `limit`, that has been sent. It's 0 if none has.
fn last_sent_page(plan: Plan, limit: Int) -> Int {
  last = shipping.sent_numbers(plan)
      .last_where(number => (number - 1) * printer.signature_pages < limit)
    else return 0
  min(last * printer.signature_pages, limit)
}

data Cut { id: Int, was: Pages, pages: Pages, least: Int }

// Takes `count` pages from the sections ahead of `position`, a page at a time from whichever is
// longest. The book's first `settled` pages stay as they are.
fn cut(plan: Plan, count: Int, position: Size, settled: Int, kept: [Decision]) -> Step {
  var cuts = List<Cut>()
  for at, section in plan.sections[..position] {
    if kept.has(:size(section.id)) { continue }
    least = max(1, settled - pages_before(plan, at))
    cuts.push(Cut { id: section.id, was: section.pages, pages: section.pages, least })
  }

  for _ in 0..count {
    longest = cuts.filter(one => one.pages > one.least).map(one => one.pages).max() else break
    at = cuts.find_where(one => one.pages == longest and longest > one.least) else break
    cuts[at].pages -= 1
  }

  cuts.filter(one => one.pages != one.was).map(one => Change.resize(one.id, one.pages))
}

// Where several late sections share each signature, no one of them can free it. So these steps
// gather them all or drop them all, and the search later puts back as many as it can.
fn all_at_once(plan: Plan, sections: [Section]) -> List<Step> {
  closing = plan.sections.last()?.id
  movable = sections.filter(section => not is_at_an_end(plan, section))
  [
    movable.map(section => Change.move(section.id, closing)),
    sections.map(section => Change.remove(section.id)),
  ]
}

fn is_at_an_end(plan: Plan, section: Section) -> Bool {
  section.id == plan.sections.first()?.id or section.id == plan.sections.last()?.id
}

// A section that only just spills into another signature can be pulled back, by up to a third.
fn shortenings(sections: [Section]) -> List<Step> {
  var steps = List<Step>()
  for section in sections {
    for cut in 1..=section.pages / 3 { steps.push([:resize(section.id, section.pages - cut)]) }
  }

  steps
}

// The first and last sections open and close the book, so they stay where they are. The shortest
// moves are listed first, so that they win ties.
fn moves(plan: Plan) -> List<Step> {
  ids = plan.sections.map(section => section.id)
  var steps = List<Step>()
  for distance in 1..ids.size {
    for at in 1..ids.size - 1 {
      if at + distance + 1 < ids.size { steps.push([:move(ids[at], ids[at + distance + 1])]) }
      if at - distance >= 1 { steps.push([:move(ids[at], ids[at - distance])]) }
    }
  }

  steps
}

// The most copies that she can afford, rounded down to a ten. Each run is priced in full, since a
// shorter one may have later deadlines, and so fewer rush fees.
fn fewer_copies(plan: Plan) -> List<Step> {
  var smaller = copy plan
  for tens in reverse printer.min_copies.ceil_div(10)..=plan.copies / 10 {
    smaller.copies = 10 * tens
    if bill.cost_of(smaller) <= plan.budget_cents() { return only(:copies(smaller.copies)) }
  }

  []
}

// The budget that the plan needs, rounded up to $50.
fn more_money(plan: Plan, cents_over: Int) -> List<Step> {
  budget = Budget.of((plan.budget_cents() + cents_over).ceil_div(50_00) * 50) else return []
  only(:budget(budget))
}
