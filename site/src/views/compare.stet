// The pinned plan beside the one that she's working on.
import icons { Icon }
import ../desk
import ../pin
import ../rules/bill
import ../rules/book { Book, going_back }
import ../rules/clashes
import ../rules/money
import ../rules/plan { Plan }
import ./controls { GoBackButton, SetPinButton }
import ./difference_words
import ./explanation { ClashExplanation }
import ./names { Names, unnumbered }
import ./outlook { Outlook }
import ./strip { Strip }
import ./text_table { TextTable }

pub view PinButton() {
  <SetPinButton class="small" book={desk.plan}>
    <Icon name={icons.pin}/>
    if pin.pinned == desk.plan { "Pinned" } else { "Pin this plan" }
  </SetPinButton>
}

pub view Compare() {
  if pin.is_unreadable {
    <p class="alert warning">"Your pinned plan couldn't be read."</p>
  }
  match pin.pinned {
    some(pinned) => <SideBySide pinned={pinned} current={desk.plan}/>
    none => <p class="empty">
      "Nothing is pinned. Pin this plan, try something else, and see the two here."
    </p>
  }
}

view SideBySide(pinned: Book, current: Book) {
  live restored = going_back(current, pinned)
  live in_the_way = clashes.between(current, @restored)

  <div class="compare stack">
    <Overview title="Pinned plan" plan={pinned}>
      <GoBackButton
        class="small"
        disabled={@restored == current or not @in_the_way.is_empty()}
        pinned={pinned}
      >
        "Go back to it"
      </GoBackButton>
      <SetPinButton class="small ghost" book={none}>"Unpin"</SetPinButton>
    </Overview>
    if not @in_the_way.is_empty() {
      <div class="refusal">
        <p>"You can't go back to it, since that would change what has been sent."</p>
        for at, clash in @in_the_way key at {
          <ClashExplanation before={current} after={@restored} clash={clash}/>
        }
      </div>
    } else if @restored != pinned {
      <p class="note">"Going back to it keeps today's shipments."</p>
    }
    <Overview title="Current plan" plan={current}>
      <span class="badge">{money.difference(bill.cost_of(current) - bill.cost_of(pinned))}</span>
    </Overview>
    if pinned == current {
      <p class="empty">
        "The two are the same. Change something, and the differences will show here."
      </p>
    } else {
      <TextTable
        label="Differences"
        headings={["What differs", "Pinned", "Current"]}
        rows={difference_words.rows(pinned, current)}
        has_figures={false}
      />
    }
  </div>
}

view Overview(title: Str, plan: Plan, children: view()) {
  <div>
    <header><h3>"{title}, {money.dollars(bill.cost_of(plan))}"</h3>children()</header>
    <Strip plan={plan} names={unnumbered}/>
    <Outlook plan={plan} names={Names(plan)}/>
  </div>
}
