// Searches for sets of changes that would free a choice or clear a problem. The search is greedy,
// so it may miss the gentlest fix, but each one is checked before it's offered.
import ./changes { Change, Decision, Proposal, applied }
import ./clashes { Clash }
import ./plan { Pages, Plan, Section }
import ./printer
import ./problems { Problem, Rule }
import ./remedies { Step }
import ./revision { next_after }

const max_fixes = 5

// This many of them may just change another section's length, which leaves room for other kinds.
const max_resizes = 3

// In choosing a step, each problem that it leaves counts as this much sacrifice.
const problem_weight = 10

// She wants the `wanted` changes, in a plan that breaks no rule but the `tolerated` ones.
pub data Goal { base: Plan, wanted: List<Change> = [], tolerated: List<Rule> = [] }

// One of the printer's options is blocked by any rule that it would newly break. Her sections and
// her budget are often facts, such as the date of prom, so only the firm rules block those.
pub fn Goal.choosing(plan: Plan, wanted: [Change]) -> Goal {
  claim result.base == plan and result.wanted == wanted

  // She's never offered a book that can't be made.
  claim if problems.can_be_made(plan) {
    every rule in result.tolerated { not (rule is :fit | :spine | :minimum_run) }
  }

  tolerated = if wanted.any(is_printer_option) {
    problems.broken_rules(plan)
  } else {
    problems.rules(applied(plan, wanted)).filter(rule => not rule.is_firm())
  }

  Goal { base: plan, wanted, tolerated }
}

fn is_printer_option(change: Change) -> Bool {
  change.decision() is :page_count | :paper | :binding | :copies | :delivery
}

pub fn Goal.mending(plan: Plan, rule: Rule) -> Goal {
  claim result.base == plan and result.wanted.is_empty()

  // A fix for one problem clears that one, and brings no new one.
  claim every other in result.tolerated {
    other != rule and any problem in problems.find(plan) { problem.rule == other }
  }

  Goal { base: plan, tolerated: problems.broken_rules(plan).filter(other => other != rule) }
}

pub fn Goal.proposal(self, extras: [Change]) -> Proposal {
  Proposal { base: @base, changes: @wanted + extras }
}

// The problems that are still in the way after the wanted changes and these extra ones.
pub fn Goal.obstacles(self, extras: [Change]) -> List<Problem> {
  problems.beyond(applied(@base, @wanted + extras), @tolerated)
}

// What the wanted changes and these extra ones would do to what's sent. None of it is tolerated.
pub fn Goal.clashes(self, extras: [Change]) -> List<Clash> {
  if @base.sent.is_empty() { [] } else { clashes.between(@base, applied(@base, @wanted + extras)) }
}

pub fn Goal.works(self, extras: [Change]) -> Bool {
  outcome = applied(@base, @wanted + extras)
  not clashes.are_any(@base, outcome) and problems.beyond(outcome, @tolerated).is_empty()
}

// A fix doesn't take back what she asked for, or drop the section that she asked about. In adding a
// section, she has asked for its size and its ink too.
spec fn spares(extra: Change, wanted: Change) -> Bool {
  extra.decision() != wanted.decision()
    and (if extra is :remove(id) { wanted.decision().section_id() != id })
    and (if wanted is :add(new) { not (extra is :resize(id, _) | :ink(id, _) and id == new.id) })
}

// The first and the last section are still first and last, unless they've been left out.
spec fn ends_stay(before: [Section], after: [Section]) -> Bool {
  every at in 0..after.size {
    (after[at].id != before.first()?.id or at == 0)
      and (after[at].id != before.last()?.id or at == after.size - 1)
  }
}

// Something is sent and her choice is blocked, but would be freed by some length that the book has
// room for, of a section that she didn't ask about.
spec fn is_freed_by_a_length(goal: Goal) -> Bool {
  spec asked = goal.proposal([]).outcome()
  not goal.base.sent.is_empty()
    and not goal.wanted.is_empty()
    and not goal.works([])
    and any section in asked.sections {
      not goal.is_about(section.id)
        and has_a_length(goal, section.id, section.pages + asked.pages_left())
    }
}

spec fn has_a_length(goal: Goal, id: Int, longest: Int) -> Bool {
  any pages: Pages { pages <= longest and goal.is_fixed_by([:resize(id, pages)]) }
}

spec fn is_one_resize(goal: Goal, extras: [Change]) -> Bool {
  extras.size == 1 and extras[0] is :resize(id, _) and not goal.is_about(id)
}

// Whether the extra changes leave alone all that isn't the planner's to change.
fn Goal.allows(self, extras: [Change]) -> Bool {
  claim if result {
    every extra in extras {
      every wanted in @wanted { spares(extra, wanted) }
    }
  }

  hers = kept(self)
  (asked, fixed) = (@proposal([]).outcome(), @proposal(extras).outcome())
  not extras.any(change => hers.has(change.decision()) or is_only_hers(change))
    and keeps_the_ends(asked.sections, fixed.sections)
    and (not extras.any(change => change is :move(_, _)) or keeps_her_places(@wanted, asked, fixed))
}

// Moving its new neighbor would take back a move of hers as surely as moving the section would.
fn keeps_her_places(wanted: [Change], asked: Plan, fixed: Plan) -> Bool {
  wanted.all(
    change => not (change is :move(id, _) and next_after(fixed, id) != next_after(asked, id))
  )
}

fn Goal.is_fixed_by(self, extras: [Change]) -> Bool { @works(extras) and @allows(extras) }

fn is_only_hers(change: Change) -> Bool { change is :add(_) | :rename(_, _) | :photos(_, _) }

fn keeps_the_ends(before: [Section], after: [Section]) -> Bool {
  claim result == ends_stay(before, after)

  for at, section in after {
    if at > 0 and section.id == before.first()?.id { return false }
    if at < after.size - 1 and section.id == before.last()?.id { return false }
  }

  true
}

// A fix is measured against the plan that she has now, and not the one that she asked for.
fn Goal.is_harmless(self, extras: [Change]) -> Bool {
  spec after = applied(@base, @wanted + extras)
  claim result
    == ((every was in @base.sections {
      any now in after.sections { now.id == was.id }
    }) and problems.is_no_worse(after, @base))

  outcome = @proposal(extras).outcome()
  @base.sections.all(was => outcome.section(was.id) is not none)
    and problems.is_no_worse(outcome, @base)
}

// Returns the extra changes of each fix: the harmless ones and then the rest, each gentlest first.
pub fn find(goal: Goal) -> List<Step> {
  // No harmless fix is listed after one that isn't.
  claim every later in 0..result.size {
    every earlier in 0..later {
      goal.is_harmless(result[earlier]) or not goal.is_harmless(result[later])
    }
  }

  claim every extras in result {
    every problem in problems.find(goal.proposal(extras).outcome()) {
      goal.tolerated.has(problem.rule)
    }
  }

  // No fix touches what has been sent.
  claim every extras in result {
    clashes.between(goal.base, goal.proposal(extras).outcome()).is_empty()
  }

  claim every extras in result {
    every extra in extras {
      every wanted in goal.wanted { spares(extra, wanted) }
    }
  }

  claim every extras in result {
    every extra in extras { not (extra is :photos(_, _) | :add(_) | :rename(_, _)) }
  }

  claim every extras in result {
    ends_stay(goal.proposal([]).outcome().sections, goal.proposal(extras).outcome().sections)
  }

  // If making one other section longer or shorter would free her choice, a fix does just that.
  claim if is_freed_by_a_length(goal) {
    any extras in result { is_one_resize(goal, extras) }
  }

  checked = search(goal).filter(extras => goal.is_fixed_by(extras))
  prove every extras in checked {
    every problem in problems.find(goal.proposal(extras).outcome()) {
      goal.tolerated.has(problem.rule)
    }
  }

  harmless_first(goal, checked)
}

fn harmless_first(goal: Goal, fixes: [Step]) -> List<Step> {
  claim is_permutation(result, fixes)
  claim every extras in result { fixes.has(extras) }
  claim every extras in fixes { result.has(extras) }
  claim every later in 0..result.size {
    every earlier in 0..later {
      goal.is_harmless(result[earlier]) or not goal.is_harmless(result[later])
    }
  }

  fixes.filter(extras => goal.is_harmless(extras))
    + fixes.filter(extras => not goal.is_harmless(extras))
}

// Starts from the best step of each kind, so that the fixes are real alternatives.
fn search(goal: Goal) -> List<Step> {
  claim if is_freed_by_a_length(goal) {
    any extras in result { is_one_resize(goal, extras) and goal.is_fixed_by(extras) }
  }

  var kinds = List<Kind>(), found = List<Step>()
  for step in helpful_steps(goal, []) {
    if kinds.has(kind_of(step[0])) { continue }
    kinds.push(kind_of(step[0]))
    found.push(build_on(goal, step))
  }

  found.retain(extras => goal.works(extras))
  found.sort_by(extras => (sacrifice(goal.base, extras), extras.size))

  sure = resizes(goal)
  fixes = topped_up(goal.base, sure, found)
  prove if not sure.is_empty() {
    fixes.has(sure[0]) and is_one_resize(goal, sure[0]) and goal.is_fixed_by(sure[0])
  }

  fixes
}

// Adds to the `sure` fixes the first of the others that aren't just more of the same.
fn topped_up(plan: Plan, sure: [Step], others: [Step]) -> List<Step> {
  claim every extras in sure { result.has(extras) }

  var fixes: List<Step> = sure
  for extras in others {
    if fixes.size < max_fixes and not fixes.any(gentler => covers(extras, gentler)) {
      fixes.push(extras)
    }
  }

  fixes.sorted_by(extras => (sacrifice(plan, extras), extras.size))
}

// The fixes that free her choice by making one other section longer or shorter. Around sent pages
// only an exact length may do, so every length that the book has room for is tried.
fn resizes(goal: Goal) -> List<Step> {
  claim every extras in result { is_one_resize(goal, extras) and goal.is_fixed_by(extras) }
  claim result.is_empty() == not is_freed_by_a_length(goal)

  if goal.base.sent.is_empty() or goal.wanted.is_empty() or goal.works([]) { return [] }

  asked = goal.proposal([]).outcome()
  longest_first = asked.sections.sorted_by(section => -section.pages)
  var best = harmless_first(goal, resizes_of(goal, longest_first, asked.pages_left()))
  best.truncate(max_resizes)
  best
}

fn resizes_of(goal: Goal, sections: [Section], pages_left: Int) -> List<Step> {
  claim every extras in result { is_one_resize(goal, extras) and goal.is_fixed_by(extras) }
  claim result.is_empty() == every section in sections {
    goal.is_about(section.id) or not has_a_length(goal, section.id, section.pages + pages_left)
  }

  var found = List<Step>()
  for section in sections {
    if goal.is_about(section.id) { continue }
    if nearest_length(goal, section, section.pages + pages_left) is some(pages) {
      found.push([:resize(section.id, pages)])
    }
  }

  found
}

fn Goal.is_about(self, id: Int) -> Bool {
  @wanted.any(change => change.decision().section_id() == id)
}

fn nearest_length(goal: Goal, section: Section, longest: Int) -> Pages? {
  claim (result is not none) == has_a_length(goal, section.id, longest)
  claim if result is some(pages) { goal.is_fixed_by([:resize(section.id, pages)]) }

  var best: Pages? = none
  for length in 1..=min(longest, printer.max_pages) {
    if best is some(pages) and (pages - section.pages).abs() <= (length - section.pages).abs() {
      break
    }

    if goal.is_fixed_by([:resize(section.id, length)]) { best = length }
  }

  best
}

// Money is settled last. Otherwise a budget that was raised just enough would make every earlier
// cut look necessary.
fn build_on(goal: Goal, step: Step) -> Step {
  at_any_cost = Goal { ..goal, tolerated: goal.tolerated + [Rule.budget] }
  var extras = step
  if not at_any_cost.works([]) { extras = pare_down(at_any_cost, finish(at_any_cost, extras)) }
  pare_down(goal, finish(goal, extras))
}

// Whether one fix changes every decision that another does.
fn covers(fix: [Change], other: [Change]) -> Bool {
  other.all(theirs => fix.any(ours => ours.decision() == theirs.decision()))
}

// Every step lessens the `disturbance`, or leaves none and shortens the `distance`, so this ends.
fn finish(goal: Goal, take extras: Step) -> Step {
  loop {
    steps = helpful_steps(goal, extras)

    if steps.is_empty() { return extras }

    // Giving up color seldom saves enough in one section, so a fix that starts that way goes on.
    more_black = steps.find_where(step => extras[0] is :ink(_, _) and step[0] is :ink(_, _))
    extras.extend(steps[more_black else 0])
  }
}

// Drops changes until the fix needs every one that's left.
fn pare_down(goal: Goal, extras: [Change]) -> Step {
  for at in 0..extras.size {
    fewer = extras[..at] + extras[at + 1..]
    if goal.works(fewer) { return pare_down(goal, fewer) }
  }

  extras
}

// The steps that bring the goal nearer, best first.
fn helpful_steps(goal: Goal, extras: [Change]) -> List<Step> {
  if goal.clashes(extras).first() is some(clash) { return steps_out_of(clash, goal, extras) }

  obstacles = goal.obstacles(extras)
  worst = obstacles.min_by(problem => rank(problem.rule)) else return []
  plan = goal.proposal(extras).outcome()

  steps = around_what_is_sent(goal, plan, remedies.for_problem(plan, worst, kept(goal)))
  var tried = steps.map(step => (step, goal.obstacles(extras + step)))
  tried.retain(((_, left)) => distance(left) < distance(obstacles))
  tried.sort_by(
    ((step, left)) => (sacrifice(plan, step) + problem_weight * left.size, distance(left))
  )
  tried.map(((step, _)) => step)
}

// Keeps the steps that leave what's sent alone. A section can still be left out from between sent
// signatures, if another takes over its pages.
fn around_what_is_sent(goal: Goal, plan: Plan, take steps: List<Step>) -> List<Step> {
  if goal.base.sent.is_empty() { return steps }

  var safe = List<Step>()
  for step in take steps {
    after = applied(plan, step)
    if not clashes.are_any(goal.base, after) {
      safe.push(step)
    } else if step[0] is :remove(_) {
      refills = remedies.realignments(goal.base, after, kept(goal))
      safe.append(
        refills
          .filter(refill => not clashes.are_any(goal.base, applied(after, refill)))
          .map(refill => step + refill)
      )
    }
  }

  safe
}

// The steps that leave less of what's sent disturbed, best first.
fn steps_out_of(clash: Clash, goal: Goal, extras: [Change]) -> List<Step> {
  plan = goal.proposal(extras).outcome()
  now = disturbance(goal.base, plan)
  var steps = remedies.for_clash(goal.base, plan, clash, kept(goal))
  steps.retain(
    step => disturbance(goal.base, applied(plan, step)) < now and goal.allows(extras + step)
  )

  var tried = steps.map(step => {
    left = goal.clashes(extras + step).size + problems.find(applied(plan, step)).size
    (step, sacrifice(plan, step) + problem_weight * left)
  })

  tried.sort_by(((step, cost)) => (cost, step.size))
  tried.map(((step, _)) => step)
}

// Sent pages are put back from the front of the book, so they count from the first that's wrong.
fn disturbance(base: Plan, plan: Plan) -> (Int, Int) {
  pages = clashes.first_change(base, plan).map(page => base.page_count() - page + 1) else 0
  (clashes.apart_from_pages(base, plan).size, pages)
}

// The decisions that a fix has to leave as she asked for them.
fn kept(goal: Goal) -> List<Decision> {
  claim every wanted in goal.wanted {
    result.has(wanted.decision())
      and if wanted.decision().section_id() is some(id) { result.has(:inclusion(id)) }
  }

  claim every wanted in goal.wanted {
    if wanted is :add(new) { result.has(:size(new.id)) and result.has(:ink(new.id)) }
  }

  var decisions = List<Decision>()
  for change in goal.wanted {
    decisions.push(change.decision())
    if change.decision().section_id() is some(id) { decisions.push(:inclusion(id)) }
    if change is :add(section) { decisions.extend([:size(section.id), :ink(section.id)]) }
  }

  decisions
}

// A step may make a rule worse only for the sake of one that ranks before it.
table rank(rule: Rule) -> Size {
  :minimum_run    => 0
  :fit            => 1
  :spine          => 2
  :deadline(_)    => 3
  :final_shipment => 4
  :budget         => 5
}

fn distance(obstacles: [Problem]) -> List<Int> {
  var by_rank = List.filled(rank(:budget) + 1, 0)
  for problem in obstacles { by_rank[rank(problem.rule)] += problem.excess }
  by_rank
}

// How much a teacher is likely to mind each kind of change.
table Kind   | sacrifice: Int {
  order      | 2
  size       | 3
  budget     | 3
  paper      | 3
  delivery   | 3
  page_count | 3
  ink        | 4
  copies     | 6
  binding    | 7
  content    | 30
}

fn kind_of(change: Change) -> Kind {
  match change {
    :move(_, _) => :order
    :resize(_, _) => :size
    :budget(_) => :budget
    :paper(_) => :paper
    :delivery(_) => :delivery
    :signatures(_) => :page_count
    :ink(_, _) => :ink
    :copies(_) => :copies
    :binding(_) => :binding
    :add(_) | :remove(_) | :rename(_, _) | :photos(_, _) => :content
  }
}

fn sacrifice(plan: Plan, step: [Change]) -> Int {
  step.sum(change => kind_of(change).sacrifice + wait_for_books(plan, change))
}

// Each week that delivery moves counts, and missing the end of school counts for much more.
fn wait_for_books(plan: Plan, change: Change) -> Int {
  :delivery(week) = change else return 0
  weeks = (week.monday - plan.delivery.monday).abs() / 7
  if week.is_after_school() and not plan.delivery.is_after_school() { weeks + 12 } else { weeks }
}
