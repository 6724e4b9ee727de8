import ./changes { applied }
import ./examples { Edit, SectionId, edited }

test "a saved form puts its section in the plan as entered, and leaves the rest" (
  edits: List<Edit>,
  entered: Section,
  id: SectionId,
  place: u8,
) {
  (plan, section) = (edited(edits), Section { ..entered, id })
  var sections = plan.sections.filter(other => other.id != id)
  at = Int(place) % (sections.size + 1)
  before = sections.get(at)?.id
  sections.insert(at, section)
  expect applied(plan, changes_for(plan, section, before)) == Plan { ..plan, sections }
}
