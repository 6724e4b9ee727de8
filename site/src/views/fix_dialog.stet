// Says why a choice is blocked, and offers fixes. Nothing changes until she accepts one.
import widgets/dialog
import ../dialogs
import ../rules/bill
import ../rules/book { may_become }
import ../rules/clashes
import ../rules/fixes
import ../rules/goal { Fix, Goal }
import ../rules/money
import ./change_words { describe_all }
import ./controls { AcceptButton }
import ./explanation { ClashExplanation, ProblemExplanation }
import ./names { Names }
import ./outlook { Outlook }
import ./strip { Strip }

pub view FixDialog(goal: Goal) {
  live offered = fixes.find(goal)
  live asked = goal.plan_asked_for()
  live in_the_way = clashes.between(goal.base, @asked)
  live names = Names(goal.base, wanted: goal.wanted)
  live is_choice = not goal.wanted.is_empty()

  <dialog.AlertDialog class="fixes" aria-labelledby="fixes-title" on.close={dialogs.close_fixes()}>
    <h2 id="fixes-title" tabindex="-1" autofocus>
      if @is_choice { "That choice is blocked" } else { "What's in the way" }
    </h2>
    if @is_choice {
      <p class="wanted">"You asked: {describe_all(goal.base, goal.wanted, @names).join(". ")}."</p>
    }
    <div class="obstacles">
      for at, clash in @in_the_way key at {
        <ClashExplanation before={goal.base} after={@asked} clash={clash}/>
      }
      for problem in goal.obstacles_in(@asked) key problem.rule {
        // A schedule and a bill mean nothing for a book that differs from what was printed.
        if not @in_the_way.is_empty() and not problem.rule.is_firm() { continue }
        <ProblemExplanation
          plan={@asked}
          problem={problem}
          names={@names}
          making={goal.wanted.map(change => change.decision())}
        />
      }
    </div>
    if @offered.is_empty() {
      <p class="no-fix">"The planner found no changes that would do it."</p>
    } else {
      <h3>
        if @is_choice { "You can have it if you also…" } else { "Ways to fix it" }
      </h3>
    }
    for at, fix in @offered key at {
      <FixCard goal={goal} fix={fix} number={at + 1} names={@names}/>
    }
    <footer>
      <small>"A fix makes only the changes that it lists, and one Undo takes them all back."</small>
      if @is_choice and may_become(goal.base, @asked) {
        <AcceptButton proposal={goal.proposal_as_asked()}>"Choose it anyway"</AcceptButton>
      }
      <button on.click={dialogs.close_fixes()}>"Keep my plan"</button>
    </footer>
  </dialog.AlertDialog>
}

view FixCard(goal: Goal, fix: Fix, number: Int, names: Names) {
  live outcome = goal.plan_after(fix)
  live cost = bill.cost_of(@outcome)

  <article class="fix">
    <ul class="changes">
      for at, sentence in describe_all(goal.plan_asked_for(), fix, names) key at {
        <li>{sentence}</li>
      }
    </ul>
    <p class="price">
      <b>{money.dollars(@cost)}</b>
      <small>" {money.difference(@cost - bill.cost_of(goal.base))}"</small>
    </p>
    <AcceptButton
      class.primary={number == 1}
      aria-label="Accept fix {number}"
      proposal={goal.proposal_with(fix)}
    >
      "Accept"
    </AcceptButton>
    <div class="preview">
      <Strip plan={@outcome} names={names}/><Outlook plan={@outcome} names={names}/>
    </div>
  </article>
}
