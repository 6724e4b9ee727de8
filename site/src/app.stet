// A planner that fits a yearbook to its printer's deadlines and to a budget.
import widgets/tooltips
import ./views/spreads { SpreadMap }
import ./views/verdict { Verdict }

view Page() {
  <div class="planner">
    <header class="masthead">
      <hgroup>
        <h1>"The Heron " <span>"2027"</span></h1>
        <p>"Signature planner · Alder Creek High School"</p>
      </hgroup>
    </header>
    <main>
      <Verdict/>
      <section class="work panel"><SpreadMap/></section>
    </main>
    <tooltips.Tooltips/>
  </div>
}
