import ./changes { Change }
import ./clashes
import ./examples { Edit, Stage, crowded, edited, first_sent, sent_without, softcover, under_way }
import ./sample { first_plan }

const band = Section { id: 99, name: "Band", pages: 1, ink: :black, photos_on: 0 }

fn Editor.make(edit self, changes: List<Change>) -> Bool {
  @accept(Proposal { base: @plan, changes })
}

fn Editor.order(self) -> List<Int> { @plan.sections.map(section => section.id) }

test "a section moves ahead of another, in either direction, or to the end" {
  var editor = Editor(first_plan)
  expect editor.make([:move(4, 12), :move(9, 2), :move(1, none), :remove(7)])
  expect editor.order() == [9, 2, 3, 5, 6, 8, 10, 11, 4, 12, 13, 1]
}

test "changes are judged together, so a book can shrink along with its sections" {
  var editor = Editor(first_plan)
  expect not editor.make([:signatures(9)]) and not editor.can_undo()
  expect editor.make([:signatures(9), :resize(7, 14)])
  expect editor.plan.pages_left() == 0
}

test "a fix that was worked out for an older plan is refused" {
  var editor = Editor(first_plan)
  expect editor.make([:copies(300)])
  expect not editor.accept(Proposal { base: first_plan, changes: [:paper(:matte)] })
  expect editor.plan == Plan { ..first_plan, copies: 300 }
}

test "a section can't be added under another's id" {
  var editor = Editor(first_plan)
  expect not editor.make([:add(Section { ..band, id: each(1, 7, 13) })])
  expect editor.plan == first_plan and editor.make([:add(band)])
}

test "a thirty-first section is refused, unless another makes way for it" {
  var editor = Editor(crowded(0))
  expect not editor.make([:add(band)])
  expect editor.make([:add(band), :remove(1)]) and editor.plan.sections.size == 30
}

test "a new section doesn't get the id of one that Undo or Redo could bring back" {
  var editor = Editor(first_plan)
  expect editor.make([:remove(13)]) and editor.unused_id([]) == 14
  expect editor.make([:add(Section { ..band, id: 14 })])
  editor.undo()
  expect editor.unused_id([]) == 15 and editor.unused_id([Section { ..band, id: 15 }]) == 16
}

test "a new section can get an id when another has the largest possible one" {
  editor = Editor(Plan { ..first_plan, sections: [Section { ..band, id: Int.max_value() }] })
  expect editor.unused_id([]) == 1
}

test "choosing what's already chosen leaves nothing to undo" {
  var editor = Editor(first_plan)
  expect editor.make([:paper(:gloss)]) and not editor.can_undo()
}

test "undo and redo walk through every plan that she has had" (steps: List<List<Change>>) {
  var editor = Editor(first_plan)
  var seen: List<Plan> = [first_plan]
  for step in steps {
    if editor.make(step) and seen.last() != editor.plan { seen.push(editor.plan) }
  }

  for plan in reverse seen {
    expect editor.plan == plan
    editor.undo()
  }

  for plan in seen {
    expect editor.plan == plan
    editor.redo()
  }
}

fn Editor.reloaded(self) -> Editor {
  Editor.restore(@plan, @history_text()) else panic("its own history was refused")
}

// Each step has a budget of its own number, so the budget tells where she is.
fn after_steps(count: Int) -> Editor {
  var editor = Editor(Plan { ..first_plan, budget: 0 })
  for step in 1..=count { editor.switch_to(Plan { ..first_plan, budget: step }) }
  editor
}

fn Editor.undo_all(edit self) {
  while @can_undo() { @undo() }
}

test "an open page remembers a thousand steps, and a reload the last hundred" {
  count = each(0, 99, 100, 101, 1000, 1001)
  var editor = after_steps(count)
  var reloaded = editor.reloaded()
  editor.undo_all()
  reloaded.undo_all()
  expect (editor.plan.budget, reloaded.plan.budget) == (max(0, count - 1000), max(0, count - 100))
}

test "however far back she has gone, Redo reaches her latest work after a reload" {
  var editor = after_steps(150)
  editor.undo_all()
  editor = editor.reloaded()
  for step in 1..=150 {
    editor.redo()
    expect editor.plan.budget == step
  }

  expect not editor.can_redo()
}

type Act = change(Edit) | start_over | undo | redo | reload

test "reloads make no difference to where Undo and Redo lead" (acts: List<Act>) {
  var editor = Editor(first_plan)
  var plans: List<Plan> = [first_plan], at = 0
  for act in acts {
    match act {
      :change(one) => _ = editor.make([one.change(editor.plan)])
      :start_over => editor.switch_to(first_plan)
      :undo => editor.undo()
      :redo => editor.redo()
      :reload => editor = editor.reloaded()
    }

    if act is :undo { at = max(0, at - 1) }
    if act is :redo { at = min(plans.size - 1, at + 1) }
    if act is :change(_) | :start_over and editor.plan != plans[at] {
      at += 1
      plans = plans[..at] + [editor.plan]
    }

    expect editor.plan == plans[at]
    expect (editor.can_undo(), editor.can_redo()) == (at > 0, at < plans.size - 1)
  }
}

test "a history is refused if it's cut short, or is another plan's" {
  editor = after_steps(2)
  text = editor.history_text()
  for size in 0..text.size by 97 { expect Editor.restore(editor.plan, text[..size]) is none }
  expect Editor.restore(after_steps(1).plan, text) is none
}

test "a history is refused if Undo or Redo would lead to a book that the page couldn't have made" {
  var editor = after_steps(4)
  for _ in 0..2 { editor.undo() }
  step = json.encode(Plan { ..first_plan, budget: each(0, 1, 3, 4) })
  with_step = editor.history_text().replace(step, json.encode(first_plan))
  expect Editor.restore(editor.plan, with_step) is some(other) and other != editor

  too_many = List.filled_by(31, id => Section { ..band, id })
  for spoiled in [
    json.encode(Plan { ..first_plan, signatures: 9 }),
    json.encode(Plan { ..first_plan, binding: :stapled }),
    json.encode(Plan { ..first_plan, sections: [band, band] }),
    json.encode(Plan { ..first_plan, sections: too_many }),
    step.replace(`"copies":400`, `"copies":4000`),
  ] {
    expect Editor.restore(editor.plan, editor.history_text().replace(step, spoiled)) is none
  }
}

test "a reload doesn't free the id of a section that Undo or Redo could bring back" {
  var editor = Editor(first_plan)
  expect editor.make([:remove(13)]) and editor.make([:add(Section { ..band, id: 14 })])
  editor.undo()
  expect editor.reloaded().unused_id([]) == 15
}

test "a pin can't bring back another paper, an early week or a moved page" {
  var editor = Editor(sent_without(Plan { ..softcover, delivery: :june_21 }, [[]]))
  before = copy editor.plan
  change: Change = each(:paper(:matte), :copies(401), :delivery(:may_24), :resize(4, 5))
  expect not editor.go_back(changes.applied(softcover, [change])) and editor.plan == before
}

test "going back to a pin is refused just when Compare has a reason to show" (
  first: Stage,
  later: List<Stage>,
  edits: List<Edit>,
) {
  current = under_way(first, later)
  for pinned in [edited(edits), under_way(first, []), first_sent()] {
    var editor = Editor(current)
    expect editor.go_back(pinned)
      == clashes.between(current, going_back(current, pinned)).is_empty()
    expect editor.plan.sent == current.sent
  }
}
