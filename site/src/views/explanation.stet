// Says what's in a plan's way, and why. The verdict, the fix dialog and Compare draw these.
import ../rules/blockers
import ../rules/changes { Decision }
import ../rules/clashes { Clash }
import ../rules/plan { Plan }
import ../rules/problems { Problem }
import ./names { Names }
import ./problem_words
import ./sent_words

// The decisions that she's `making` aren't named as blocking themselves.
pub view ProblemExplanation(plan: Plan, problem: Problem, names: Names, making: [Decision] = []) {
  <div class="explanation">
    <p>
      <strong>"{problem_words.headline(plan, problem, names)}."</strong>
      " {problem_words.reason(plan, problem)}"
    </p>
    <ul class="blockers" aria-label="The decisions behind this">
      for decision in blockers.behind(plan, problem.rule) key decision {
        if making.has(decision) { continue }
        <li>{problem_words.decided(plan, decision, names)}</li>
      }
    </ul>
  </div>
}

pub view ClashExplanation(before: Plan, after: Plan, clash: Clash) {
  <div class="explanation">
    <p>
      <strong>"Blocked by {sent_words.blocker(before, clash)}."</strong>
      " {sent_words.reason(after, clash)}"
    </p>
  </div>
}
