// Turns a filled-in section form into changes.
import ./changes { Change }
import ./plan { Plan, Section }

// The fewest changes that put this version of a section in the plan, just ahead of `before`.
pub fn changes_for(plan: Plan, section: Section, before: Int?) -> List<Change> {
  // The form changes only its own section.
  claim every change in result { change.decision().section_id() == section.id }

  id = section.id
  var needed = List<Change>()
  if plan.section(id) is some(was) {
    if section.name != was.name { needed.push(:rename(id, section.name)) }
    if section.pages != was.pages { needed.push(:resize(id, section.pages)) }
    if section.ink != was.ink { needed.push(:ink(id, section.ink)) }
    if section.photos_on != was.photos_on { needed.push(:photos(id, section.photos_on)) }
  } else {
    needed.push(:add(section))
  }

  if before != plan.next_after(id) { needed.push(:move(id, before)) }
  needed
}
