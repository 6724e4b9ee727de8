// The pinned plan beside the one that she's working on.
import icons { Icon }
import ../desk
import ../pin
import ../rules/bill
import ../rules/editor { Book }
import ../rules/money
import ../rules/plan { Plan }
import ./comparison
import ./controls { OpenButton, SetPinButton }
import ./fix_dialog { Outlook }
import ./strip { Strip }
import ./text_table { TextTable }

pub view PinButton() {
  <SetPinButton class="small" book={desk.plan}>
    <Icon name={icons.pin}/>
    if pin.pinned == desk.plan { "Pinned" } else { "Pin this plan" }
  </SetPinButton>
}

pub view Compare() {
  if pin.is_unreadable {
    <p class="alert warning">"Your pinned plan couldn't be read."</p>
  }
  match pin.pinned {
    some(pinned) => <SideBySide pinned={pinned} current={desk.plan}/>
    none => <p class="empty">
      "Nothing is pinned. Pin this plan, try something else, and see the two here."
    </p>
  }
}

view SideBySide(pinned: Book, current: Book) {
  <div class="compare stack">
    <Overview title="Pinned plan" plan={pinned}>
      <OpenButton class="small" book={pinned}>"Go back to it"</OpenButton>
      <SetPinButton class="small ghost" book={none}>"Unpin"</SetPinButton>
    </Overview>
    <Overview title="Current plan" plan={current}>
      <span class="badge">{money.difference(bill.cost_of(current) - bill.cost_of(pinned))}</span>
    </Overview>
    if pinned == current {
      <p class="empty">
        "The two are the same. Change something, and the differences will show here."
      </p>
    } else {
      <TextTable
        label="Differences"
        headings={["What differs", "Pinned", "Current"]}
        rows={comparison.rows(pinned, current)}
        has_figures={false}
      />
    }
  </div>
}

view Overview(title: Str, plan: Plan, children: view()) {
  <div>
    <header><h3>"{title}, {money.dollars(bill.cost_of(plan))}"</h3>children()</header>
    <Strip plan={plan}/>
    <Outlook plan={plan}/>
  </div>
}
