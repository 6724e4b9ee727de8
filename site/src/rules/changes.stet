// The ways in which a plan can change. Her own edits and the planner's fixes are both lists of
// these, so what a fix says is the same thing as what it does.
import ./calendar { Day }
import ./plan { Budget, Name, Pages, Plan, Section }
import ./printer { Binding, Copies, Delivery, Ink, Paper, SignatureCount }

pub type Change =
  | signatures(SignatureCount)
  | paper(Paper)
  | binding(Binding)
  | copies(Copies)
  | delivery(Delivery)
  | budget(Budget)
  | add(Section)
  | remove(id: Int)
  | move(id: Int, before: Int?)
  | rename(id: Int, name: Name)
  | resize(id: Int, pages: Pages)
  | ink(id: Int, ink: Ink)
  | photos(id: Int, when: Day)

// One thing that she has decided. Those that hold an id are about that section.
pub type Decision =
  | page_count
  | paper
  | binding
  | copies
  | delivery
  | budget
  | inclusion(id: Int)
  | place(id: Int)
  | name(id: Int)
  | size(id: Int)
  | ink(id: Int)
  | photos(id: Int)

pub fn Change.decision(self) -> Decision {
  match self {
    :signatures(_) => :page_count
    :paper(_) => :paper
    :binding(_) => :binding
    :copies(_) => :copies
    :delivery(_) => :delivery
    :budget(_) => :budget
    :add(section) => :inclusion(section.id)
    :remove(id) => :inclusion(id)
    :move(id, _) => :place(id)
    :rename(id, _) => :name(id)
    :resize(id, _) => :size(id)
    :ink(id, _) => :ink(id)
    :photos(id, _) => :photos(id)
  }
}

pub fn Decision.section_id(self) -> Int? {
  match self {
    :inclusion(id) | :place(id) | :name(id) | :size(id) | :ink(id) | :photos(id) => id
    :page_count | :paper | :binding | :copies | :delivery | :budget => none
  }
}

fn revise(section: Section, change: Change) -> Section {
  spec decision = change.decision()
  claim result.id == section.id
  claim decision == :name(section.id) or result.name == section.name
  claim decision == :size(section.id) or result.pages == section.pages
  claim decision == :ink(section.id) or result.ink == section.ink
  claim decision == :photos(section.id) or result.photos_on == section.photos_on

  match change {
    :rename(id, name) if id == section.id => Section { ..section, name }
    :resize(id, pages) if id == section.id => Section { ..section, pages }
    :ink(id, ink) if id == section.id => Section { ..section, ink }
    :photos(id, when) if id == section.id => Section { ..section, photos_on: when }
    else => section
  }
}

// Puts a section just ahead of another, or at the end if `before` names none.
fn move(edit sections: List<Section>, id: Int, before: Int?) {
  claim is_permutation(sections, old sections)
  claim sections.filter(other => other.id != id) == (old sections).filter(other => other.id != id)

  from = sections.find_where(section => section.id == id) else return
  moved = sections.remove(from)
  to = sections.find_where(section => section.id == before) else sections.size
  proof others_keep_their_order(sections[..from], moved, sections[from..], id)
  sections.insert(to, moved)
}

proof fn others_keep_their_order(front: [Section], moved: Section, back: [Section], id: Int) {
  require moved.id == id
  claim (front + [moved] + back).filter(other => other.id != id)
    == (front + back).filter(other => other.id != id)
}

// A change touches only the decision that it names.
fn apply(edit plan: Plan, change: Change) {
  spec decision = change.decision()
  claim decision == :page_count or plan.signatures == old plan.signatures
  claim decision == :paper or plan.paper == old plan.paper
  claim decision == :binding or plan.binding == old plan.binding
  claim decision == :copies or plan.copies == old plan.copies
  claim decision == :delivery or plan.delivery == old plan.delivery
  claim decision == :budget or plan.budget == old plan.budget
  claim match change {
    :add(section) => plan.sections == old plan.sections + [section]
    :remove(id) => plan.sections == (old plan.sections).filter(other => other.id != id)
    :move(id, _) => is_permutation(plan.sections, old plan.sections)
      and plan.sections.filter(other => other.id != id)
        == (old plan.sections).filter(other => other.id != id)
    else => plan.sections == (old plan.sections).map(section => revise(section, change))
  }

  match change {
    :signatures(count) => plan.signatures = count
    :paper(paper) => plan.paper = paper
    :binding(binding) => plan.binding = binding
    :copies(copies) => plan.copies = copies
    :delivery(delivery) => plan.delivery = delivery
    :budget(budget) => plan.budget = budget
    :add(section) => plan.sections.push(section)
    :remove(id) => plan.sections.retain(other => other.id != id)
    :move(id, before) => move(edit plan.sections, id, before)
    :rename(_, _) | :resize(_, _) | :ink(_, _) | :photos(_, _) =>
      plan.sections = plan.sections.map(section => revise(section, change))
  }
}

spec fn touch(changes: [Change], decision: Decision) -> Bool {
  any change in changes { change.decision() == decision }
}

spec fn keeps_the_rest(before: Plan, changes: [Change], after: Plan) -> Bool {
  (touch(changes, :page_count) or after.signatures == before.signatures)
    and (touch(changes, :paper) or after.paper == before.paper)
    and (touch(changes, :binding) or after.binding == before.binding)
    and (touch(changes, :copies) or after.copies == before.copies)
    and (touch(changes, :delivery) or after.delivery == before.delivery)
    and (touch(changes, :budget) or after.budget == before.budget)
    and every section in before.sections {
      after.sections.has(section)
        or any change in changes { change.decision().section_id() == section.id }
    }
}

pub fn applied(plan: Plan, changes: [Change]) -> Plan {
  claim keeps_the_rest(plan, changes, result)

  var changed = plan
  for change in changes { apply(edit changed, change) }

  changed
}

// Changes that she can approve as one. They were worked out for `base`, and suit no other plan.
pub data Proposal { base: Plan, changes: List<Change> }

pub fn Proposal.outcome(self) -> Plan { applied(@base, @changes) }
