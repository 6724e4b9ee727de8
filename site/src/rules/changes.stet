// The ways in which a plan can change. Her own edits and the planner's fixes are both lists of
// these, so what a fix says is the same thing as what it does.
import ./calendar { Day }
import ./plan { Budget, Name, Pages, Plan, Section }
import ./printer { Binding, Copies, Delivery, Ink, Paper, SignatureCount }

pub type Change =
  | signatures(SignatureCount)
  | paper(Paper)
  | binding(Binding)
  | copies(Copies)
  | delivery(Delivery)
  | budget(Budget)
  | add(Section)
  | remove(id: Int)
  | move(id: Int, before: Int?)
  | rename(id: Int, name: Name)
  | resize(id: Int, pages: Pages)
  | ink(id: Int, ink: Ink)
  | photos(id: Int, when: Day)

// One thing that she has decided. Those that hold an id are about that section.
pub type Decision =
  | page_count
  | paper
  | binding
  | copies
  | delivery
  | budget
  | inclusion(id: Int)
  | place(id: Int)
  | name(id: Int)
  | size(id: Int)
  | ink(id: Int)
  | photos(id: Int)

pub fn Change.decision(self) -> Decision {
  match self {
    :signatures(_) => :page_count
    :paper(_) => :paper
    :binding(_) => :binding
    :copies(_) => :copies
    :delivery(_) => :delivery
    :budget(_) => :budget
    :add(section) => :inclusion(section.id)
    :remove(id) => :inclusion(id)
    :move(id, _) => :place(id)
    :rename(id, _) => :name(id)
    :resize(id, _) => :size(id)
    :ink(id, _) => :ink(id)
    :photos(id, _) => :photos(id)
  }
}

pub fn Decision.section_id(self) -> Int? {
  match self {
    :inclusion(id) | :place(id) | :name(id) | :size(id) | :ink(id) | :photos(id) => id
    :page_count | :paper | :binding | :copies | :delivery | :budget => none
  }
}

fn revise(section: Section, change: Change) -> Section {
  spec decision = change.decision()
  claim result.id == section.id
  claim decision == :name(section.id) or result.name == section.name
  claim decision == :size(section.id) or result.pages == section.pages
  claim decision == :ink(section.id) or result.ink == section.ink
  claim decision == :photos(section.id) or result.photos_on == section.photos_on

  match change {
    :rename(id, name) if id == section.id => Section { ..section, name }
    :resize(id, pages) if id == section.id => Section { ..section, pages }
    :ink(id, ink) if id == section.id => Section { ..section, ink }
    :photos(id, when) if id == section.id => Section { ..section, photos_on: when }
    else => section
  }
}

// The section, if there is one, is just ahead of `before`, or last if no other has that id.
spec fn is_just_ahead(sections: [Section], id: Int, before: Int?) -> Bool {
  (every section in sections { section.id != id }) or any at in 0..sections.size {
    sections[at].id == id and is_followed_by(sections, at, before)
  }
}

spec fn is_followed_by(sections: [Section], at: Int, next: Int?) -> Bool {
  require 0 <= at < sections.size

  if at + 1 < sections.size { return sections[at + 1].id == next }
  every other in 0..at { sections[other].id != next }
}

// Puts a section just ahead of another, or at the end if `before` names none.
fn move(edit sections: List<Section>, id: Int, before: Int?) {
  claim is_permutation(sections, old sections)
  claim sections.filter(other => other.id != id) == (old sections).filter(other => other.id != id)
  claim is_just_ahead(sections, id, before)

  from = sections.find_where(section => section.id == id) else return
  moved = sections.remove(from)
  to = sections.find_where(section => section.id == before) else sections.size
  proof others_keep_their_order(sections[..from], moved, sections[from..], id)
  sections.insert(to, moved)
}

proof fn others_keep_their_order(front: [Section], moved: Section, back: [Section], id: Int) {
  require moved.id == id
  claim (front + [moved] + back).filter(other => other.id != id)
    == (front + back).filter(other => other.id != id)
}

spec fn is_made(before: [Section], change: Change, after: [Section]) -> Bool {
  match change {
    :add(section) => after == before + [section]
    :remove(id) => after == before.filter(other => other.id != id)
    :move(id, next) => is_permutation(after, before)
      and after.filter(other => other.id != id) == before.filter(other => other.id != id)
      and is_just_ahead(after, id, next)
    else => after == before.map(section => revise(section, change))
  }
}

// A change makes the decision that it names, and touches no other.
fn apply(edit plan: Plan, change: Change) {
  spec decision = change.decision()
  claim decision == :page_count or plan.signatures == old plan.signatures
  claim decision == :paper or plan.paper == old plan.paper
  claim decision == :binding or plan.binding == old plan.binding
  claim decision == :copies or plan.copies == old plan.copies
  claim decision == :delivery or plan.delivery == old plan.delivery
  claim decision == :budget or plan.budget == old plan.budget
  claim plan.sent == old plan.sent
  claim is_made(old plan.sections, change, plan.sections)
  claim is_in_effect(change, plan)

  match change {
    :signatures(count) => plan.signatures = count
    :paper(paper) => plan.paper = paper
    :binding(binding) => plan.binding = binding
    :copies(copies) => plan.copies = copies
    :delivery(delivery) => plan.delivery = delivery
    :budget(budget) => plan.budget = budget
    :add(section) => plan.sections.push(section)
    :remove(id) => plan.sections.retain(other => other.id != id)
    :move(id, before) => move(edit plan.sections, id, before)
    :rename(_, _) | :resize(_, _) | :ink(_, _) | :photos(_, _) =>
      plan.sections = plan.sections.map(section => revise(section, change))
  }
}

// Each choice about the whole book is as it was, or as one of the changes says.
spec fn keeps_the_options(before: Plan, changes: [Change], after: Plan) -> Bool {
  (after.signatures == before.signatures or changes.has(:signatures(after.signatures)))
    and (after.paper == before.paper or changes.has(:paper(after.paper)))
    and (after.binding == before.binding or changes.has(:binding(after.binding)))
    and (after.copies == before.copies or changes.has(:copies(after.copies)))
    and (after.delivery == before.delivery or changes.has(:delivery(after.delivery)))
    and (after.budget == before.budget or changes.has(:budget(after.budget)))
}

// It's the same section, and each choice about it is as it was, or as one of the changes says.
spec fn becomes(was: Section, changes: [Change], now: Section) -> Bool {
  now.id == was.id
    and (now.name == was.name or changes.has(:rename(now.id, now.name)))
    and (now.pages == was.pages or changes.has(:resize(now.id, now.pages)))
    and (now.ink == was.ink or changes.has(:ink(now.id, now.ink)))
    and (now.photos_on == was.photos_on or changes.has(:photos(now.id, now.photos_on)))
}

// A section goes only if a change removes it.
spec fn loses_no_section(before: [Section], changes: [Change], after: [Section]) -> Bool {
  every was in before {
    changes.has(:remove(was.id)) or any now in after { becomes(was, changes, now) }
  }
}

// A section comes only if a change adds it.
spec fn invents_no_section(before: [Section], changes: [Change], after: [Section]) -> Bool {
  every now in after {
    (any was in before { becomes(was, changes, now) })
      or any change in changes { change is :add(new) and becomes(new, changes, now) }
  }
}

// The ids, in order, of the sections that no change moves, adds or removes.
spec fn unmoved(sections: [Section], changes: [Change]) -> [Int] {
  sections.map(section => section.id).filter(id => stays_put(id, changes))
}

spec fn stays_put(id: Int, changes: [Change]) -> Bool {
  every change in changes {
    not (change.decision() is :place(other) | :inclusion(other) and other == id)
  }
}

// Whether the plan is as the change says. Where a move leaves its section is claimed of `apply`,
// since a later move of another section may come between the two.
spec fn is_in_effect(change: Change, plan: Plan) -> Bool {
  match change {
    :signatures(count) => plan.signatures == count
    :paper(paper) => plan.paper == paper
    :binding(binding) => plan.binding == binding
    :copies(copies) => plan.copies == copies
    :delivery(delivery) => plan.delivery == delivery
    :budget(budget) => plan.budget == budget
    :add(new) => any now in plan.sections { now.id == new.id }
    :remove(id) => every now in plan.sections { now.id != id }
    :move(_, _) => true
    :rename(id, name) => every now in plan.sections { now.id != id or now.name == name }
    :resize(id, pages) => every now in plan.sections { now.id != id or now.pages == pages }
    :ink(id, ink) => every now in plan.sections { now.id != id or now.ink == ink }
    :photos(id, when) => every now in plan.sections { now.id != id or now.photos_on == when }
  }
}

// The later change decides the same thing again, or adds the section afresh.
spec fn overrides(later: Change, change: Change) -> Bool {
  later.decision() == change.decision()
    or (later is :add(new) and change.decision().section_id() == new.id)
}

spec fn are_in_effect(changes: [Change], count: Int, plan: Plan) -> Bool {
  require count <= changes.size

  every at in 0..count {
    is_in_effect(changes[at], plan)
      or any later in at + 1..count { overrides(changes[later], changes[at]) }
  }
}

// All that the changes say happens to the plan, and nothing else does.
pub fn applied(plan: Plan, changes: [Change]) -> Plan {
  claim are_in_effect(changes, changes.size, result)
  claim keeps_the_options(plan, changes, result)
  claim result.sent == plan.sent
  claim loses_no_section(plan.sections, changes, result.sections)
  claim invents_no_section(plan.sections, changes, result.sections)
  claim unmoved(result.sections, changes) == unmoved(plan.sections, changes)

  var changed = plan
  for done, change in changes {
    invariant are_in_effect(changes, done, changed)
    invariant unmoved(changed.sections, changes) == unmoved(plan.sections, changes)

    spec before = changed
    apply(edit changed, change)
    proof one_change_keeps_the_order(before.sections, change, changed.sections, changes)
  }

  changed
}

proof fn one_change_keeps_the_order(
  before: [Section],
  change: Change,
  after: [Section],
  changes: [Change],
) {
  require changes.has(change) and is_made(before, change, after)
  claim unmoved(after, changes) == unmoved(before, changes)

  if change is :remove(id) | :move(id, _) {
    unmoved_leaves_out(before, id, changes)
    unmoved_leaves_out(after, id, changes)
  }
}

proof fn unmoved_leaves_out(sections: [Section], id: Int, changes: [Change]) {
  require not stays_put(id, changes)
  claim unmoved(sections, changes) == unmoved(sections.filter(other => other.id != id), changes)
}

// Changes that she can approve as one. They were worked out for `base`, and suit no other plan.
pub data Proposal { base: Plan, changes: List<Change> }

pub fn Proposal.outcome(self) -> Plan { applied(@base, @changes) }
