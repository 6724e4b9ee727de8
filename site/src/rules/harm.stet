// Which fixes are harmless, and so are listed ahead of the rest.
import ./changes { Change, applied }
import ./goal { Fix, Goal }
import ./problems

// A fix is measured against the plan that she has now, and not the one that she asked for.
pub fn is_harmless(goal: Goal, fix: [Change]) -> Bool {
  spec after = applied(goal.base, goal.wanted + fix)
  claim result
    == ((every was in goal.base.sections {
      any now in after.sections { now.id == was.id }
    }) and problems.is_no_worse(after, goal.base))

  outcome = goal.plan_after(fix)
  goal.base.sections.all(was => outcome.section(was.id) is not none)
    and problems.is_no_worse(outcome, goal.base)
}

pub fn harmless_first(goal: Goal, fixes: [Fix]) -> List<Fix> {
  claim is_permutation(result, fixes)
  claim every fix in result { fixes.has(fix) }
  claim every fix in fixes { result.has(fix) }
  claim every later in 0..result.size {
    every earlier in 0..later {
      is_harmless(goal, result[earlier]) or not is_harmless(goal, result[later])
    }
  }

  fixes.filter(fix => is_harmless(goal, fix)) + fixes.filter(fix => not is_harmless(goal, fix))
}
