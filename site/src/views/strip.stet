// The whole book in one line: a sliver for each page, over each signature's deadline.
import ../rules/calendar { short_date }
import ../rules/plan { Plan }
import ../rules/runs
import ../rules/signatures
import ./explanations { place_of }
import ./marks

pub view Strip(plan: Plan) {
  <ol class="strip" aria-label="Each signature's deadline" tabindex="0" data-tip={contents(plan)}>
    for signature in signatures.fold(plan) {
      <li
        class="shipment-{signature.shipment.name}"
        class.late={signature.is_late}
        class.sent={signature.is_sent}
      >
        <div class="slivers">
          for run in runs.within(plan, signature) {
            <span
              class.color={run.section?.ink == :color}
              class.blank={run.section is none}
              style.flex-grow="{run.pages.size}"
              style.--hue="{run.section.map(marks.hue) else 0}"
              data-tip={run.name()}
            ></span>
          }
        </div>
        if signature.is_sent {
          "Sent"
        } else if signature.is_late {
          "Late"
        } else {
          {short_date(plan.deadline(signature.shipment))}
        }
      </li>
    }
  </ol>
}

// Only a pointer can reach the slivers' own tips, so the keyboard gets them all in one.
fn contents(plan: Plan) -> Text {
  if plan.sections.is_empty() { return "The book is blank." }
  plan.sections.map(section => "{section.name} {place_of(plan, section.id)}").join(", ")
}
