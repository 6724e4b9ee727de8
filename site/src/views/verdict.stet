// Says whether the plan is ready, how near it is to each limit, and what's in its way or wasted.
import icons { Icon }
import ../desk
import ../dialogs
import ../rules/calendar { short_date }
import ../rules/goal { Goal }
import ../rules/money
import ../rules/problems
import ../rules/shipping
import ../today
import ./explanation { ProblemExplanation }
import ./names { Names }
import ./problem_words

pub view Verdict() {
  live names = Names(desk.plan)
  live status = problem_words.status(desk.plan, desk.is_ready)

  <section class="verdict panel" class.ready={desk.is_ready} aria-label="Verdict" tabindex="-1">
    <header>
      <Icon name={if desk.is_ready { icons.circle_check } else { icons.triangle_alert }}/>
      <h2 aria-live="polite">
        if @status == :not_ready {
          "{@status.label}: {desk.found.size.with_noun("problem", "problems")}"
        } else {
          {@status.label}
        }
      </h2>
      if not desk.is_ready {
        <button class="primary" on.click={dialogs.open_fixes(Goal { base: desk.plan })}>
          <Icon name={icons.wand_sparkles}/>"Make it ready…"
        </button>
      }
    </header>
    <Gauges/>
    if today.date is some(date)
        and shipping.overdue(desk.plan, calendar.day_count(date)) is some(shipment) {
      <p class="reminder">
        <Icon name={icons.calendar_clock}/>
        "The {shipment.name} shipment, due {short_date(desk.plan.deadline(shipment))}, isn't recorded as sent"
      </p>
    }
    if desk.plan.blank_pages_to_warn_of() is some(count) {
      <p class="caution"><Icon name={icons.info}/>"{count} pages will be printed blank"</p>
    }
    for problem in desk.found key problem.rule {
      <div class="problem">
        <ProblemExplanation plan={desk.plan} problem={problem} names={@names}/>
        <button
          class="small"
          aria-label="Fix: {problem_words.headline(desk.plan, problem, @names)}"
          on.click={dialogs.open_fixes(Goal.mending(desk.plan, problem.rule))}
        >
          "Fix…"
        </button>
      </div>
    }
  </section>
}

view Gauges() {
  load = problems.final_load(desk.folded)
  on_time = desk.folded.sum(signature => if signature.is_late { 0 } else { signature.pages.size })

  <dl class="gauges">
    <div class.over={on_time < desk.plan.page_count()}>
      <dt>"Pages on time"</dt>
      <dd><b>"{on_time}"</b>" of {desk.plan.page_count()}"</dd>
    </div>
    <div class.over={load > desk.plan.binding.final_room}>
      <dt>"Final shipment, {short_date(desk.plan.deadline(:final))}"</dt>
      <dd><b>"{load}"</b>" with room for {desk.plan.binding.final_room}"</dd>
    </div>
    <div class.over={desk.cost > desk.plan.budget_cents()}>
      <dt>"Cost"</dt>
      <dd><b>{money.dollars(desk.cost)}</b>" of {money.dollars(desk.plan.budget_cents())}"</dd>
    </div>
  </dl>
}
