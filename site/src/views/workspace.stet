// The tabs in the middle of the page, which are different ways to look at the plan.
import widgets/tabs
import ../desk
import ./compare { Compare, PinButton }
import ./invoice { Invoice }
import ./schedule { Schedule }
import ./spreads { SpreadMap }
import ./terms { Terms }

table Pane | title: Str {
  spreads  | "Spreads"
  schedule | "Schedule"
  bill     | "Bill"
  compare  | "Compare"
  terms    | "Terms"
}

pub view Workspace() {
  var shown = Pane.spreads

  <section class="work panel" aria-label="The plan">
    <header>
      <tabs.Tabs
        id="panes"
        class="panes"
        aria-label="Views"
        items={Pane.all}
        selected={@shown}
        on.select={@shown = value}
      >
        view label(pane) { {pane.title} }
      </tabs.Tabs>
      <PinButton/>
    </header>
    <tabs.Panel id="panes" class="pane">
      match @shown {
        :spreads => <SpreadMap/>
        :schedule => <Schedule/>
        :bill => <Invoice/>
        :compare => <Compare/>
        :terms => <Terms/>
      }
    </tabs.Panel>
  </section>
}
