// What she wants, and what makes a fix for it acceptable. However a fix was found, it's offered
// only if it passes `is_acceptable` here.
import ./changes { Change, Decision, Proposal, applied }
import ./clashes
import ./plan { Plan, Section }
import ./problems { Problem, Rule }

// All the changes that the planner would make on top of hers.
pub type Fix = List<Change>

// She wants the `wanted` changes, in a plan that breaks no rule but the `tolerated` ones.
pub data Goal { base: Plan, wanted: List<Change> = [], tolerated: List<Rule> = [] }

// One of the printer's options is blocked by any rule that it would newly break. Her sections and
// her budget are often facts, such as the date of prom, so only the firm rules block those.
pub fn Goal.choosing(plan: Plan, wanted: [Change]) -> Goal {
  claim result.base == plan and result.wanted == wanted

  // She's never offered a book that can't be made.
  claim if problems.can_be_made(plan) {
    every rule in result.tolerated { not (rule is :fit | :spine | :minimum_run) }
  }

  tolerated = if wanted.any(is_printer_option) {
    problems.broken_rules(plan)
  } else {
    problems.rules(applied(plan, wanted)).filter(rule => not rule.is_firm())
  }

  Goal { base: plan, wanted, tolerated }
}

fn is_printer_option(change: Change) -> Bool {
  change.decision() is :page_count | :paper | :binding | :copies | :delivery
}

pub fn Goal.mending(plan: Plan, rule: Rule) -> Goal {
  claim result.base == plan and result.wanted.is_empty()

  // A fix for one problem clears that one, and brings no new one.
  claim every other in result.tolerated {
    other != rule and any problem in problems.find(plan) { problem.rule == other }
  }

  Goal { base: plan, tolerated: problems.broken_rules(plan).filter(other => other != rule) }
}

pub fn Goal.plan_asked_for(self) -> Plan { applied(@base, @wanted) }

pub fn Goal.plan_after(self, fix: [Change]) -> Plan { applied(@base, @wanted + fix) }

// What she approves if she takes her choice with no fix.
pub fn Goal.proposal_as_asked(self) -> Proposal {
  claim result.base == @base and result.outcome() == @plan_asked_for()

  Proposal { base: @base, changes: @wanted }
}

// What she approves by accepting a fix. It gives the very plan that was checked and shown to her.
pub fn Goal.proposal_with(self, fix: [Change]) -> Proposal {
  claim result.base == @base and result.outcome() == @plan_after(fix)

  Proposal { base: @base, changes: @wanted + fix }
}

// The plan's problems that the goal doesn't tolerate.
pub fn Goal.obstacles_in(self, plan: Plan) -> List<Problem> { problems.beyond(plan, @tolerated) }

// A clash with what's sent is never tolerated.
fn Goal.is_met_in(self, plan: Plan) -> Bool {
  not clashes.are_any(@base, plan) and @obstacles_in(plan).is_empty()
}

// Whether it takes a fix to give her what she wants.
pub fn Goal.is_blocked(self) -> Bool { not @is_met_in(@plan_asked_for()) }

// A fix has to do two things: clear the way, and leave alone what's hers to decide.
pub fn Goal.is_acceptable(self, fix: [Change]) -> Bool {
  @is_cleared_by(fix) and @is_respected_by(fix)
}

// Whether nothing is in the way after the fix, whatever it gave up to get there.
pub fn Goal.is_cleared_by(self, fix: [Change]) -> Bool { @is_met_in(@plan_after(fix)) }

// A fix doesn't take back what she asked for, or drop the section that she asked about. In adding a
// section, she has asked for its size and its ink too.
pub spec fn spares(extra: Change, wanted: Change) -> Bool {
  extra.decision() != wanted.decision()
    and (if extra is :remove(id) { wanted.decision().section_id() != id })
    and (if wanted is :add(new) { not (extra is :resize(id, _) | :ink(id, _) and id == new.id) })
}

// The first and the last section are still first and last, unless they've been left out.
pub spec fn ends_stay(before: [Section], after: [Section]) -> Bool {
  every at in 0..after.size {
    (after[at].id != before.first()?.id or at == 0)
      and (after[at].id != before.last()?.id or at == after.size - 1)
  }
}

// Whether the fix leaves alone all that isn't the planner's to change, whether or not it helps.
pub fn Goal.is_respected_by(self, fix: [Change]) -> Bool {
  claim if result {
    every extra in fix {
      every wanted in @wanted { spares(extra, wanted) }
    }
  }

  hers = @kept_decisions()
  (asked, fixed) = (@plan_asked_for(), @plan_after(fix))
  not fix.any(change => hers.has(change.decision()) or is_only_hers(change))
    and keeps_the_ends(asked.sections, fixed.sections)
    and (not fix.any(change => change is :move(_, _)) or keeps_her_places(@wanted, asked, fixed))
}

// The decisions that a fix has to leave as she asked for them.
pub fn Goal.kept_decisions(self) -> List<Decision> {
  claim every wanted in @wanted {
    result.has(wanted.decision())
      and if wanted.decision().section_id() is some(id) { result.has(:inclusion(id)) }
  }

  claim every wanted in @wanted {
    if wanted is :add(new) { result.has(:size(new.id)) and result.has(:ink(new.id)) }
  }

  var decisions = List<Decision>()
  for change in @wanted {
    decisions.push(change.decision())
    if change.decision().section_id() is some(id) { decisions.push(:inclusion(id)) }
    if change is :add(section) { decisions.extend([:size(section.id), :ink(section.id)]) }
  }

  decisions
}

fn is_only_hers(change: Change) -> Bool { change is :add(_) | :rename(_, _) | :photos(_, _) }

fn keeps_the_ends(before: [Section], after: [Section]) -> Bool {
  claim result == ends_stay(before, after)

  for at, section in after {
    if at > 0 and section.id == before.first()?.id { return false }
    if at < after.size - 1 and section.id == before.last()?.id { return false }
  }

  true
}

// Moving its new neighbor would take back a move of hers as surely as moving the section would.
fn keeps_her_places(wanted: [Change], asked: Plan, fixed: Plan) -> Bool {
  wanted.all(
    change => not (change is :move(id, _) and fixed.next_after(id) != asked.next_after(id))
  )
}
