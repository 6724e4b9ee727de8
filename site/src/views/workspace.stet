// The tabs in the middle of the page, which are different ways to look at the plan.
import widgets/tabs
import ../desk
import ./invoice { Invoice }
import ./schedule { Schedule }
import ./spreads { SpreadMap }
import ./terms { Terms }

table Pane | title: Str {
  spreads  | "Spreads"
  schedule | "Schedule"
  bill     | "Bill"
  terms    | "Printer's rules"
}

pub view Workspace() {
  var shown = Pane.spreads

  <section class="work panel" aria-label="The plan">
    <tabs.Tabs
      id="panes"
      aria-label="Views"
      items={Pane.all}
      selected={@shown}
      on.select={@shown = value}
    >
      view label(pane) { {pane.title} }
    </tabs.Tabs>
    <tabs.Panel id="panes">
      match @shown {
        :spreads => <SpreadMap/>
        :schedule => <Schedule plan={desk.plan}/>
        :bill => <Invoice plan={desk.plan}/>
        :terms => <Terms/>
      }
    </tabs.Panel>
  </section>
}
