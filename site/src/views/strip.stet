// The whole book in one line: a sliver for each page, over each signature's deadline.
import ../rules/calendar { short_date }
import ../rules/plan { Plan }
import ../rules/runs
import ../rules/signatures
import ./marks
import ./names { Names }
import ./words

pub view Strip(plan: Plan, names: Names) {
  <ol
    class="strip"
    aria-label="Each signature's deadline"
    tabindex="0"
    data-tip={contents(plan, names)}
  >
    for signature in signatures.fold(plan) {
      <li
        class="shipment-{signature.shipment.name}"
        class.late={signature.is_late}
        class.sent={signature.is_sent}
      >
        <div class="slivers">
          for run in runs.within(plan, signature) {
            <span
              class.color={run.section?.ink == :color}
              class.blank={run.section is none}
              style.flex-grow="{run.pages.size}"
              style.--hue="{run.section.map(marks.hue) else 0}"
              data-tip={names.of_run(run)}
            ></span>
          }
        </div>
        if signature.is_sent {
          "Sent"
        } else if signature.is_late {
          "Late"
        } else {
          {short_date(plan.deadline(signature.shipment))}
        }
      </li>
    }
  </ol>
}

// Only a pointer can reach the slivers' own tips, so the keyboard gets them all in one.
fn contents(plan: Plan, names: Names) -> Text {
  if plan.sections.is_empty() { return "The book is blank." }
  plan.sections.map(section => "{names.of(section)} {words.place_of(plan, section.id)}").join(", ")
}
