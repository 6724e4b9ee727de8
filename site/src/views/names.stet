// What the page calls a section, such as "Divider (2 of 3)" for one that shares its name. A dialog
// is about several plans, which may order them differently, so it makes one Names and calls every
// section by that.
import unicode
import ../rules/changes { Change, applied }
import ../rules/plan { Plan, Section }
import ../rules/runs { Run }
import ./words

// A section that she's renaming has an entry for each of its names.
data Entry { id: Int, key: Text }

pub type Names { entries: List<Entry> }

// This numbers nothing, which suits a drawing where namesakes are told apart by their places.
pub const unnumbered = Names { entries: [] }

// Namesakes are numbered in the plan's order. One that the `wanted` changes add or rename comes
// after them.
pub fn Names.new(plan: Plan, wanted: [Change] = []) -> Names {
  present = plan.sections.map(entry_for)
  asked = applied(plan, wanted).sections.map(entry_for)
  Names { entries: present + asked.filter(entry => not present.has(entry)) }
}

fn entry_for(section: Section) -> Entry {
  Entry { id: section.id, key: unicode.name_key(words.as_shown(section.name)) }
}

pub fn Names.of(self, section: Section) -> Text {
  if @entries.is_empty() { return section.name }
  entry = entry_for(section)
  if @needs_number(entry) { "{section.name} {@number(entry)}" } else { section.name }
}

pub fn Names.of_id(self, plan: Plan, id: Int) -> Text { @of(plan.known_section(id)) }

pub fn Names.of_run(self, run: Run) -> Text {
  if run.section is some(section) { @of(section) } else { "Autographs" }
}

// A name that she typed as "Divider (2 of 3)" gets a number too, if another section reads that way.
fn Names.needs_number(self, entry: Entry) -> Bool {
  alike = @entries.filter(other => other != entry and entry.key.starts_with(other.key))
  alike.any(other => other.key == entry.key)
    or alike.any(other => entry.key == "{other.key} {@number(other)}" and @needs_number(other))
}

fn Names.number(self, entry: Entry) -> Text {
  namesakes = @entries.filter(other => other.key == entry.key)
  at = namesakes.find(entry) else panic("these are another plan's names")
  "({at + 1} of {namesakes.size})"
}
