// The map: a row of spreads for each signature, with its deadline, ink and cost.
import ../desk
import ../dialogs
import ../rules/bill
import ../rules/calendar { short_date }
import ../rules/money
import ../rules/plan { Plan, Section }
import ../rules/printer { signature_pages }
import ../rules/runs { Run }
import ../rules/signatures { Signature }
import ./marks { InkMark }
import ./names { unnumbered }
import ./spotlight
import ./words

pub view SpreadMap() {
  <p class="legend">
    "Each row is a signature of 16 pages. One late page holds it all back, and one color page makes it all color."
  </p>
  <ol class="map" aria-label="Signatures">
    for signature in desk.folded { <SignatureRow plan={desk.plan} signature={signature}/> }
  </ol>
  <p class="legend">
    "A row's last page faces the first page of the next. Striped pages miss the final deadline, and ruled pages are left blank for autographs."
  </p>
}

view SignatureRow(plan: Plan, signature: Signature) {
  due = short_date(plan.deadline(signature.shipment))

  <li
    class="signature shipment-{signature.shipment.name}"
    class.late={signature.is_late}
    class.sent={signature.is_sent}
  >
    <div class="folio">
      <b>"{signature.number}"</b>
      <small>{words.page_range(signature.pages[0].number, signature.pages.size)}</small>
    </div>
    <div class="sheet">
      for run in runs.within(plan, signature) {
        <PageRun plan={plan} run={run}/>
        if not has_room_for_name(run) { <Callout plan={plan} run={run}/> }
      }
    </div>
    <div class="facts">
      <span class="due">
        if signature.is_sent {
          "Sent {due}"
        } else if signature.is_late {
          "Misses {due}"
        } else {
          "Due {due}"
        }
      </span>
      <span class="ink">
        <InkMark ink={signature.ink}/>if signature.ink == :color { "Color" } else { "B&W" }
      </span>
      <span class="cost">{money.dollars(bill.signature_cost(plan, signature))}</span>
    </div>
    <p class="why">{why(plan, signature)}</p>
  </li>
}

fn why(plan: Plan, signature: Signature) -> Text {
  var notes = List<Text>()
  holding = runs.holding_back(plan, signature)
    .map(run => "{run.pages.size.with_noun("page", "pages")} of {unnumbered.of_run(run)}")
  if not holding.is_empty() { notes.push("Waits for {words.listed(holding)}") }

  unused = runs.unused_color(signature)
  if unused > 0 {
    notes.push("{unused.with_noun("page pays", "pages pay")} for unused color")
  }

  notes.join(" · ")
}

view PageRun(plan: Plan, run: Run) {
  match run.section {
    some(section) => <button
      class="plain run ink-{section.ink.name}"
      class.dimmed={spotlight.dims(section.id)}
      class.overdue={run.is_late(plan)}
      style.grid-column="{first_column(run)} / span {run.pages.size}"
      style.--hue="{marks.hue(section)}"
      data-tip="{section.name}: photographs on {short_date(section.photos_on)}"
      aria-label="{section.name}, {words.page_range(run.first_page, run.pages.size)}"
      on.click={dialogs.open_form(section)}
    >
      <Leaves run={run}/>
    </button>
    none => <div class="run blank" style.grid-column="{first_column(run)} / span {run.pages.size}">
      <Leaves run={run}/>
    </div>
  }
}

// The pictures on a page are only decoration, and take turns among four layouts.
view Leaves(run: Run) {
  if has_room_for_name(run) { <span class="run-name">{unnumbered.of_run(run)}</span> }
  for page in run.pages {
    <span class="page layout-{(page.number * 7 / 3) % 4}" class.left={page.number % 2 == 0}>
      "{page.number}"
    </span>
  }
}

// About this many letters fit over a page on a phone. A name that proves wider wraps.
const letters_a_page = 3

// Whether the name fits over the run's pages in two lines, with no word broken.
fn has_room_for_name(run: Run) -> Bool {
  (name, room) = (unnumbered.of_run(run), letters_a_page * run.pages.size)
  name.char_count() <= 2 * room and name.split(' ').list().all(word => word.char_count() <= room)
}

fn first_column(run: Run) -> Int { (run.first_page - 1) % signature_pages + 1 }

// The name of a short run goes under it, with an arrow, and spreads toward the middle of the row.
view Callout(plan: Plan, run: Run) {
  first = first_column(run)
  past_last = first + run.pages.size
  width = (unnumbered.of_run(run).char_count() + 2).ceil_div(letters_a_page)
  spreads_left = first > signature_pages / 2
  (from, to) = if spreads_left {
    (max(1, past_last - width), past_last)
  } else {
    (first, min(first + width, signature_pages + 1))
  }

  <span
    class="run-name callout"
    class.spreads-left={spreads_left}
    class.dimmed={run.section is some(section) and spotlight.dims(section.id)}
    class.overdue={run.is_late(plan)}
    style.grid-column="{from} / {to}"
  >
    {unnumbered.of_run(run)}
  </span>
}
