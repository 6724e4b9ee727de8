// The whole book in one line: a sliver for each page, over each signature's deadline.
import ../rules/calendar { short_date }
import ../rules/plan { Plan, Section }
import ../rules/runs
import ../rules/signatures
import ./marks
import ./names { Names }
import ./words

// Sections that share a name are numbered only if it's given `names`, as it is in a dialog.
pub view Strip(plan: Plan, names: read Names? = none) {
  <ol
    class="strip"
    aria-label="Each signature's deadline"
    tabindex="0"
    data-tip={contents(plan, names)}
  >
    for signature in signatures.fold(plan) {
      <li
        class="shipment-{signature.shipment.name}"
        class.late={signature.is_late}
        class.sent={signature.is_sent}
      >
        <div class="slivers">
          for run in runs.within(plan, signature) {
            <span
              class.color={run.section?.ink == :color}
              class.blank={run.section is none}
              style.flex-grow="{run.pages.size}"
              style.--hue="{run.section.map(marks.hue) else 0}"
              data-tip={run.section.map(section => called(section, names)) else run.name()}
            ></span>
          }
        </div>
        if signature.is_sent {
          "Sent"
        } else if signature.is_late {
          "Late"
        } else {
          {short_date(plan.deadline(signature.shipment))}
        }
      </li>
    }
  </ol>
}

fn called(section: Section, names: read Names?) -> Text { names?.of(section) else section.name }

// Only a pointer can reach the slivers' own tips, so the keyboard gets them all in one.
fn contents(plan: Plan, names: read Names?) -> Text {
  if plan.sections.is_empty() { return "The book is blank." }
  plan.sections.map(section => "{called(section, names)} {words.place_of(plan, section.id)}").join(", ")
}
