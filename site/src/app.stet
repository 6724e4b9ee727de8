// A planner that fits a yearbook to its printer's deadlines and to a budget.
import widgets/tooltips
import ./views/spreads { SpreadMap }

view Page() {
  <div class="planner">
    <header class="masthead">
      <hgroup>
        <h1>"The Heron " <span>"2027"</span></h1>
        <p>"Signature planner · Alder Creek High School"</p>
      </hgroup>
    </header>
    <main><SpreadMap/></main>
    <tooltips.Tooltips/>
  </div>
}
