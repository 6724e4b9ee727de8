import ./bill
import ./book { may_become }
import ./examples { Edit, Stage, crowded, edited, first_sent, sent_without, softcover, under_way }
import ./plan { Pages }
import ./printer { Binding, Delivery }
import ./remedies
import ./sample { first_plan }
import ./signatures

test "the first plan is made ready by a later week and a move, another binding, or no prom" {
  expect find(Goal { base: first_plan })
    == [[:delivery(:june_7), :move(12, 5)], [:binding(:softcover)], [:remove(4)]]
}

test "a section that outgrows the book gets a signature, or another section's pages" {
  expect find(Goal.choosing(first_plan, [:resize(4, 11)]))
    == [[:signatures(11)], [:resize(7, 25)], [:remove(6)]]
}

test "fifty copies need staples, which need a thinner book, which needs shorter sections" {
  [fix] = find(Goal.choosing(first_plan, [:copies(50)])) else panic("expected one fix")
  expect fix[..3] == [:binding(:stapled), :paper(:matte), :signatures(8)]
  expect fix[3..].all(change => change is :resize(_, _))
}

test "a short budget is met by the most copies that it can buy, or by the least raise" {
  // The plan is $920 over, and a copy costs $26.65.
  fixes = find(Goal.mending(Plan { ..first_plan, budget: 17_000 }, :budget))
  expect fixes.has([:copies(360)]) and fixes.has([:budget(17_950)])
}

test "the copies offered for a short budget count what a shorter run saves in rush fees" {
  // 400 softcover copies cost exactly this.
  plan = Plan { ..softcover, copies: 700, budget: 15_220 }
  expect find(Goal.mending(plan, :budget)).has([:copies(400)])
}

test "whatever she had ordered, a budget that just buys some copies is offered that many" {
  (binding, delivery) = (each(Binding.softcover, Binding.hardcover), each(Delivery.all))
  affordable = Plan { ..first_plan, binding, delivery, copies: each(200, 590, 600) }
  budget = bill.cost_of(affordable).ceil_div(100)
  plan = Plan { ..affordable, budget, copies: each(601, 700, 2000) }
  over = problems.find(plan).last() else panic("it isn't over budget")
  expect remedies.for_problem(plan, over, []).has([:copies(affordable.copies)])
}

test "a section that she moves to an end is the one that stays there" {
  goal = Goal.choosing(first_plan, [:resize(4, 11), :move(4, 1)])
  expect find(goal)[0] == [:signatures(11)] and not goal.is_respected_by([:move(1, 4)])
}

test "a late section at either end stays there, though moving it would free its signature" {
  id = each(0, 29)
  goal = Goal.mending(crowded((u32(1) << id) | (1 << 10)), :final_shipment)
  expect goal.is_blocked() and goal.is_cleared_by([:move(id, 10)])
  expect_good_fixes(goal)
}

// The owner's words, as a plain model that doesn't use the list of problems.
fn does_harm(before: Plan, after: Plan) -> Bool {
  for was in before.sections {
    if not after.sections.any(now => now.id == was.id) { return true }
  }

  for now in after.sections {
    if lateness(after, now.id) > lateness(before, now.id) { return true }
  }

  too_many(after) > too_many(before) or overspend(after) > overspend(before)
}

fn lateness(plan: Plan, id: Int) -> Int {
  section = plan.section(id) else return 0
  max(0, section.photos_on + 2 - plan.deadline(:final))
}

fn too_many(plan: Plan) -> Int {
  max(0, signatures.fold(plan).count(one => one.shipment == :final) - plan.binding.final_room)
}

fn overspend(plan: Plan) -> Int { max(0, bill.cost_of(plan) - plan.budget * 100) }

// Checks what the proof of `find` leaves out. It also looks at the search's own answers, since a
// bad one would be dropped unseen, and she would be left with fewer fixes.
fn expect_good_fixes(goal: Goal) {
  fixes = find(goal)
  expect fixes.is_empty() != goal.is_blocked()
  expect candidates(goal).sorted_by(fix => does_harm(goal.base, goal.plan_after(fix))) == fixes

  asked = goal.plan_asked_for().sections
  for fix in fixes {
    for at, change in fix {
      expect not goal.is_cleared_by(fix[..at] + fix[at + 1..])
      expect not goal.wanted.any(wanted => wanted.decision() == change.decision())
      expect change is not :photos(_, _)
      if change is :move(id, before) {
        expect id != asked[0].id and id != asked.last()?.id
        expect before != asked[0].id and before is not none
      }
    }
  }
}

test "a blocked choice has a fix that keeps the choice, and changes nothing needlessly" (
  edits: List<Edit>,
  wanted: Edit,
) {
  plan = edited(edits)
  expect_good_fixes(Goal.choosing(plan, [wanted.change(plan)]))
}

test "any plan can be made ready, and each problem can be mended alone" (edits: List<Edit>) {
  plan = edited(edits)
  expect_good_fixes(Goal { base: plan })
  for rule in problems.broken_rules(plan) { expect_good_fixes(Goal.mending(plan, rule)) }
}

test "a book with late pages in every signature can be made ready" {
  expect_good_fixes(Goal { base: crowded(each(0x5555_5555, 0xffff_ffff, 0x1111_1111)) })
}

test "a full book with late pages anywhere can be made ready" (late: u32) {
  expect_good_fixes(Goal { base: crowded(late) })
}

test "a short budget isn't a reason to drop more sections" {
  dropped = [9_000, 90_000].map(budget => {
    plan = Plan { ..crowded(0x5555_5555), budget }
    find(Goal { base: plan })[0].count(change => change is :remove(_))
  })

  expect dropped[0] == dropped[1]
}

test "with the first shipment sent, a short budget isn't met from the paper, the copies or its pages" {
  plan = Plan { ..first_sent(), budget: 14_500 }
  fixes = find(Goal { base: plan })
  expect fixes.has([:budget(15_250)]) and fixes.size > 1
  expect_fixes_around_sent(Goal { base: plan })
}

test "a late section can be left out from between sent signatures, if another takes its pages" {
  plan = sent_without(first_plan, [[]])
  expect find(Goal.mending(plan, :deadline(4))).has([:remove(4), :resize(6, 12)])
}

test "a section that grows by more than any neighbor could give takes pages from several" {
  fixes = find(Goal.choosing(first_sent(), [:resize(4, 30)]))
  expect fixes.has([:resize(3, 7), :resize(5, 7)])
}

test "a move past sent signatures is freed by filling the gap and making room" {
  goal = Goal.choosing(first_sent(), [:move(4, 12)])
  expect not find(goal).is_empty()
  expect_fixes_around_sent(goal)
}

test "a fix doesn't take back her move by moving the neighbor" {
  goal = Goal.choosing(first_sent(), [:move(7, 6)])
  expect goal.is_cleared_by([:move(6, 7)]) and not goal.is_respected_by([:move(6, 7)])
  expect_fixes_around_sent(goal)
}

test "a binding that would bring a deadline too near is freed by a later week" {
  plan = Plan { ..sent_without(Plan { ..softcover, delivery: :june_21 }, [[]]), delivery: :may_31 }
  expect find(Goal.choosing(plan, [:binding(:hardcover)]))[0][0] is :delivery(_)
}

test "a book is trimmed to fit from the pages after the last that was sent" {
  fixes = find(Goal.choosing(first_sent(), [:signatures(9)]))
  expect fixes.has([:resize(9, 15), :resize(10, 8), :resize(11, 8), :resize(12, 8), :resize(13, 8)])
}

test "with only the final shipment left, it's relieved by dropping a blank signature" {
  plan = sent_without(Plan { ..softcover, signatures: 11 }, [[7, 11], [7, 11], [7, 11]])
  expect find(Goal { base: plan }) == [[:signatures(10)]]
}

// There may be no fix now. Each one that's found is one that she can accept, and needs all of it.
fn expect_fixes_around_sent(goal: Goal) {
  fixes = find(goal)
  expect candidates(goal).size == fixes.size
  for fix in fixes {
    expect may_become(goal.base, goal.plan_after(fix))
    for at in 0..fix.size { expect not goal.is_cleared_by(fix[..at] + fix[at + 1..]) }
  }
}

test "whatever has been sent, the fixes for a choice or a problem leave it alone" (
  first: Stage,
  later: List<Stage>,
  wanted: Edit,
) {
  plan = under_way(first, later)
  expect_fixes_around_sent(Goal.choosing(plan, [wanted.change(plan)]))
  expect_fixes_around_sent(Goal { base: plan })
}

// Every way to free the goal by resizing one section that isn't `hers`, found by trying them all.
fn every_resize(goal: Goal, hers: Int?) -> List<Fix> {
  var fixes = List<Fix>()
  for section in goal.base.sections {
    for pages in 1..=min(192, section.pages + goal.plan_asked_for().pages_left()) {
      fix: Fix = [:resize(section.id, pages)]
      if section.id != hers and may_become(goal.base, goal.plan_after(fix)) { fixes.push(fix) }
    }
  }

  fixes
}

type Shift = Int where -12 <= it <= 12

test "if one other section's length would free an edit, such a fix is offered" (
  first: Stage,
  later: List<Stage>,
  places: (u8, u8),
  shift: Shift,
) {
  plan = under_way(first, later)
  section = plan.sections.get(Int(places.0) % max(1, plan.sections.size)) else return
  other = plan.sections[Int(places.1) % plan.sections.size]
  resized = Pages.of(section.pages + shift) else return
  wanted: List<Change> = [
    :resize(section.id, resized),
    :remove(section.id),
    :move(section.id, other.id),
  ]
  for change in wanted {
    goal = Goal.choosing(plan, [change])
    if not goal.is_blocked() { continue }
    expect_fixes_around_sent(goal)
    possible = every_resize(goal, section.id)
    expect find(goal).any(fix => possible.has(fix)) == not possible.is_empty()
  }
}
