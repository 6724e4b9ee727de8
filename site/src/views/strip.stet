// The whole book in one line: a sliver for each page, over each signature's deadline.
import ../rules/calendar { short_date }
import ../rules/plan { Plan }
import ../rules/runs
import ../rules/signatures
import ./marks

pub view Strip(plan: Plan) {
  <ol class="strip" aria-label="Each signature's deadline">
    for signature in signatures.fold(plan) {
      <li class="shipment-{signature.shipment.name}" class.late={signature.is_late}>
        <div class="slivers">
          for run in runs.within(plan, signature) {
            <span
              class.color={run.section?.ink == :color}
              class.blank={run.section is none}
              style.flex-grow="{run.pages.size}"
              style.--hue="{run.section.map(marks.hue) else 0}"
              data-tip={run.name()}
            ></span>
          }
        </div>
        if signature.is_late { "Late" } else { {short_date(plan.deadline(signature.shipment))} }
      </li>
    }
  </ol>
}
