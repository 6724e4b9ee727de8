// The choices about the book as a whole. Each option says what it would cost, or what blocks it.
import icons { Icon }
import ../desk
import ../rules/bill
import ../rules/blockers
import ../rules/calendar { short_date }
import ../rules/changes { Change, applied }
import ../rules/clashes
import ../rules/goal { Goal }
import ../rules/money
import ../rules/plan { Plan }
import ../rules/printer { Binding, Delivery, Paper }
import ../rules/problems { Problem, Rule }
import ./controls { BudgetField, ChoiceButton, CopiesField }
import ./names { Names }
import ./problem_words
import ./sent_words
import ./words

live names = Names(desk.plan)

pub view Options() {
  <section class="options panel" aria-labelledby="options-title">
    <h2 id="options-title" class="panel-title">"The book"</h2>
    <div class="amounts">
      <label>
        "Copies"
        <CopiesField class="amount" inputmode="numeric"/>
      </label>
      <label>
        "Budget ($)"
        <BudgetField class="amount" inputmode="numeric"/>
      </label>
    </div>
    <Group title="Pages" note="{desk.plan.signatures} signatures of 16 pages.">
      for count in printer.signature_counts {
        <Option change={:signatures(count)} label="{count * printer.signature_pages}"/>
      }
    </Group>
    <Group title="Paper" note="The spine is {words.millimeters(desk.plan.spine())} thick.">
      for paper in Paper.all {
        <Option change={:paper(paper)} label={paper.label}/>
      }
    </Group>
    <Group
      title="Binding"
      note="The last pages are due {desk.plan.lead_weeks()} weeks before delivery."
    >
      for binding in Binding.all {
        <Option change={:binding(binding)} label={binding.label}/>
      }
    </Group>
    <Group
      title="Delivery week"
      note="School ends {short_date(calendar.last_day_of_school)}. Later books are mailed home."
    >
      for week in Delivery.all {
        <Option change={:delivery(week)} label={short_date(week.monday)}/>
      }
    </Group>
  </section>
}

view Group(title: Str, note: Str, children: view()) {
  <fieldset>
    <legend>{title}</legend>
    <div class="tiles">children()</div>
    <small class="note">{note}</small>
  </fieldset>
}

// A blocked option isn't disabled, since pressing it is how she learns what would free it.
view Option(change: Change, label: Str) {
  live outcome = applied(desk.plan, [change])
  live block = block_on(desk.plan, change, @names)
  live worse = problems.worsened(@outcome, desk.found)
  live is_chosen = @outcome == desk.plan
  live hint = match @block {
    some(block) => block.hint
    none if @is_chosen => "chosen"
    none => money.difference(bill.cost_of(@outcome) - desk.cost)
  }

  live warning: Text? = match @block {
    some(block) => block.tip
    none => @worse.map(
      problem => "This makes a problem worse: {problem_words.headline(@outcome, problem, @names)}."
    )
  }

  <ChoiceButton
    class="plain option"
    class.blocked={@block is not none}
    aria-pressed={@is_chosen}
    aria-label={problem_words.decided(@outcome, change.decision(), @names)}
    aria-description={if @block is none { @hint } else { "Blocked: {@hint}" }}
    data-tip={@warning}
    wanted={[change]}
  >
    <b>
      if @warning is not none {
        <Icon name={if @block is none { icons.triangle_alert } else { icons.lock }}/>
      }
      {label}
    </b>
    <small>{@hint}</small>
  </ChoiceButton>
}

data Block { hint: Text, tip: Text }

fn block_on(plan: Plan, change: Change, names: Names) -> Block? {
  goal = Goal.choosing(plan, [change])
  asked = goal.plan_asked_for()
  if clashes.between(plan, asked).first() is some(clash) {
    hint = if clash == :too_early { "too early" } else { "pages sent" }
    return Block { hint, tip: "Blocked by {sent_words.blocker(plan, clash)}. Press to see why." }
  }

  problem = try goal.obstacles_in(asked).first()
  Block { hint: short_reason(problem.rule), tip: blocked_by(asked, problem, change, names) }
}

table short_reason(rule: Rule) -> Str {
  :fit            => "won't fit"
  :spine          => "won't bind"
  :minimum_run    => "too few copies"
  :deadline(_)    => "pages late"
  :final_shipment => "can't ship"
  :budget         => "too costly"
}

fn blocked_by(outcome: Plan, problem: Problem, change: Change, names: Names) -> Text {
  others = blockers.behind(outcome, problem.rule).filter(decision => decision != change.decision())
  "Blocked by {words.listed(others.map(decision => problem_words.decided(outcome, decision, names)))}. Press for ways to free it."
}
