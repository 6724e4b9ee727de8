// The fixes to offer for a blocked choice or a problem. Two searches propose them, and each one is
// checked against her goal before it's offered.
import ./changes { Change }
import ./clashes
import ./goal { Fix, Goal, ends_stay, spares }
import ./greedy_search
import ./harm { harmless_first, is_harmless }
import ./length_search { is_freed_by_a_length, is_one_resize }
import ./plan { Plan }
import ./problems
import ./weights

const max_fixes = 5

// Lists the harmless fixes and then the rest, each gentlest first.
pub fn find(goal: Goal) -> List<Fix> {
  // No harmless fix is listed after one that isn't.
  claim every later in 0..result.size {
    every earlier in 0..later {
      is_harmless(goal, result[earlier]) or not is_harmless(goal, result[later])
    }
  }

  claim every fix in result {
    every problem in problems.find(goal.plan_after(fix)) { goal.tolerated.has(problem.rule) }
  }

  // No fix touches what has been sent.
  claim every fix in result { clashes.between(goal.base, goal.plan_after(fix)).is_empty() }

  claim every fix in result {
    every extra in fix {
      every wanted in goal.wanted { spares(extra, wanted) }
    }
  }

  claim every fix in result {
    every extra in fix { not (extra is :photos(_, _) | :add(_) | :rename(_, _)) }
  }

  claim every fix in result {
    ends_stay(goal.plan_asked_for().sections, goal.plan_after(fix).sections)
  }

  // If making one other section longer or shorter would free her choice, a fix does just that.
  claim if is_freed_by_a_length(goal) {
    any fix in result { is_one_resize(goal, fix) }
  }

  checked = candidates(goal).filter(fix => goal.is_acceptable(fix))
  prove every fix in checked {
    every problem in problems.find(goal.plan_after(fix)) { goal.tolerated.has(problem.rule) }
  }

  harmless_first(goal, checked)
}

// What the two searches propose, gentlest first.
fn candidates(goal: Goal) -> List<Fix> {
  claim if is_freed_by_a_length(goal) {
    any fix in result { is_one_resize(goal, fix) and goal.is_acceptable(fix) }
  }

  sure = length_search.fixes(goal)
  fixes = topped_up(goal.base, sure, greedy_search.fixes(goal))
  prove if not sure.is_empty() {
    fixes.has(sure[0]) and is_one_resize(goal, sure[0]) and goal.is_acceptable(sure[0])
  }

  fixes
}

// Adds to the `sure` fixes the first of the others that aren't just more of the same.
fn topped_up(plan: Plan, sure: [Fix], others: [Fix]) -> List<Fix> {
  claim every fix in sure { result.has(fix) }

  var fixes: List<Fix> = sure
  for fix in others {
    if fixes.size < max_fixes and not fixes.any(gentler => covers(fix, gentler)) { fixes.push(fix) }
  }

  weights.gentlest_first(plan, fixes)
}

// Whether one fix changes every decision that another does.
fn covers(fix: [Change], other: [Change]) -> Bool {
  other.all(theirs => fix.any(ours => ours.decision() == theirs.decision()))
}
