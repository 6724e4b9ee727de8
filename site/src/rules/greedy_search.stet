// Builds fixes a step at a time, from the guesses in remedies.stet. It takes the best step at each
// turn and never goes back, so it may miss the gentlest fix, or the only one.
import ./changes { Change, applied }
import ./clashes { Clash }
import ./goal { Fix, Goal }
import ./plan { Plan }
import ./problems { Problem, Rule }
import ./remedies { Step }
import ./weights { Kind, kind_of }

// Starts from the best step of each kind, so that the fixes are real alternatives.
pub fn fixes(goal: Goal) -> List<Fix> {
  var kinds = List<Kind>(), found = List<Fix>()
  for step in helpful_steps(goal, []) {
    if kinds.has(kind_of(step[0])) { continue }
    kinds.push(kind_of(step[0]))
    found.push(build_on(goal, step))
  }

  found.retain(fix => goal.is_cleared_by(fix))
  weights.gentlest_first(goal.base, found)
}

// Money is settled last. Otherwise a budget that was raised just enough would make every earlier
// cut look necessary.
fn build_on(goal: Goal, step: Step) -> Fix {
  at_any_cost = Goal { ..goal, tolerated: goal.tolerated + [Rule.budget] }
  var fix: Fix = step
  if at_any_cost.is_blocked() { fix = pare_down(at_any_cost, finish(at_any_cost, fix)) }
  pare_down(goal, finish(goal, fix))
}

// Every step lessens the `disturbance`, or leaves none and shortens the `distance`, so this ends.
fn finish(goal: Goal, take fix: Fix) -> Fix {
  loop {
    steps = helpful_steps(goal, fix)

    if steps.is_empty() { return fix }

    // Giving up color seldom saves enough in one section, so a fix that starts that way goes on.
    more_black = steps.find_where(step => fix[0] is :ink(_, _) and step[0] is :ink(_, _))
    fix.extend(steps[more_black else 0])
  }
}

// Drops changes until the fix needs every one that's left.
fn pare_down(goal: Goal, fix: [Change]) -> Fix {
  for at in 0..fix.size {
    fewer = fix[..at] + fix[at + 1..]
    if goal.is_cleared_by(fewer) { return pare_down(goal, fewer) }
  }

  fix
}

// The steps that would bring an unfinished fix nearer to the goal, best first.
fn helpful_steps(goal: Goal, fix: [Change]) -> List<Step> {
  plan = goal.plan_after(fix)
  if clashes.between(goal.base, plan).first() is some(clash) {
    return steps_out_of(clash, goal, fix)
  }

  obstacles = goal.obstacles_in(plan)
  worst = obstacles.min_by(problem => rank(problem.rule)) else return []

  steps = around_what_is_sent(goal, plan, remedies.for_problem(plan, worst, goal.kept_decisions()))
  var tried = steps.map(step => (step, goal.obstacles_in(goal.plan_after(fix + step))))
  tried.retain(((_, left)) => distance(left) < distance(obstacles))
  tried.sort_by(((step, left)) => (weights.of_step(plan, step, left.size), distance(left)))
  tried.map(((step, _)) => step)
}

// Keeps the steps that leave what's sent alone. A section can still be left out from between sent
// signatures, if another takes over its pages.
fn around_what_is_sent(goal: Goal, plan: Plan, take steps: List<Step>) -> List<Step> {
  if goal.base.sent.is_empty() { return steps }

  var safe = List<Step>()
  for step in take steps {
    after = applied(plan, step)
    if not clashes.are_any(goal.base, after) {
      safe.push(step)
    } else if step[0] is :remove(_) {
      refills = remedies.realignments(goal.base, after, goal.kept_decisions())
      safe.append(
        refills
          .filter(refill => not clashes.are_any(goal.base, applied(after, refill)))
          .map(refill => step + refill)
      )
    }
  }

  safe
}

// The steps that leave less of what's sent disturbed, best first.
fn steps_out_of(clash: Clash, goal: Goal, fix: [Change]) -> List<Step> {
  plan = goal.plan_after(fix)
  now = disturbance(goal.base, plan)
  var steps = remedies.for_clash(goal.base, plan, clash, goal.kept_decisions())
  steps.retain(
    step => disturbance(goal.base, applied(plan, step)) < now and goal.is_respected_by(fix + step)
  )

  var tried = steps.map(step => {
    after = applied(plan, step)
    left = clashes.between(goal.base, after).size + problems.find(after).size
    (step, weights.of_step(plan, step, left))
  })

  tried.sort_by(((step, cost)) => (cost, step.size))
  tried.map(((step, _)) => step)
}

// Sent pages are put back from the front of the book, so they count from the first that's wrong.
fn disturbance(base: Plan, plan: Plan) -> (Int, Int) {
  pages = clashes.first_change(base, plan).map(page => base.page_count() - page + 1) else 0
  (clashes.apart_from_pages(base, plan).size, pages)
}

// A step may make a rule worse only for the sake of one that ranks before it.
table rank(rule: Rule) -> Size {
  :minimum_run    => 0
  :fit            => 1
  :spine          => 2
  :deadline(_)    => 3
  :final_shipment => 4
  :budget         => 5
}

fn distance(obstacles: [Problem]) -> List<Int> {
  var by_rank = List.filled(rank(:budget) + 1, 0)
  for problem in obstacles { by_rank[rank(problem.rule)] += problem.excess }
  by_rank
}
