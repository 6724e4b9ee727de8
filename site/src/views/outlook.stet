// The verdict in one line, for a plan that a fix would give or that's being compared.
import icons { Icon }
import ../rules/plan { Plan }
import ../rules/problems
import ./names { Names }
import ./problem_words

pub view Outlook(plan: Plan, names: Names) {
  left = problems.find(plan).map(problem => problem_words.headline(plan, problem, names))
  status = problem_words.status(plan, left.is_empty())

  <p class="outlook" class.ready={left.is_empty()}>
    if left.is_empty() {
      <Icon name={icons.circle_check}/>
      {status.label}
    } else {
      <Icon name={icons.triangle_alert}/>
      if status == :not_ready { "{status.label}: " } else { "{status.label}. " }
      "{left.join(". ")}."
    }
  </p>
}
