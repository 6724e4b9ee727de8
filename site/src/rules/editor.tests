import ./changes { Change }
import ./examples { crowded }
import ./sample { first_plan }

const band = Section { id: 99, name: "Band", pages: 1, ink: :black, photos_on: 0 }

fn Editor.make(edit self, changes: List<Change>) -> Bool {
  @accept(Proposal { base: @plan, changes })
}

fn Editor.order(self) -> List<Int> { @plan.sections.map(section => section.id) }

test "a section moves ahead of another, in either direction, or to the end" {
  var editor = Editor(first_plan)
  expect editor.make([:move(4, 12), :move(9, 2), :move(1, none), :remove(7)])
  expect editor.order() == [9, 2, 3, 5, 6, 8, 10, 11, 4, 12, 13, 1]
}

test "changes are judged together, so a book can shrink along with its sections" {
  var editor = Editor(first_plan)
  expect not editor.make([:signatures(9)]) and not editor.can_undo()
  expect editor.make([:signatures(9), :resize(7, 14)])
  expect editor.plan.pages_left() == 0
}

test "a fix that was worked out for an older plan is refused" {
  var editor = Editor(first_plan)
  expect editor.make([:copies(300)])
  expect not editor.accept(Proposal { base: first_plan, changes: [:paper(:matte)] })
  expect editor.plan == Plan { ..first_plan, copies: 300 }
}

test "a section can't be added under another's id" {
  var editor = Editor(first_plan)
  expect not editor.make([:add(Section { ..band, id: each(1, 7, 13) })])
  expect editor.plan == first_plan and editor.make([:add(band)])
}

test "a thirty-first section is refused, unless another makes way for it" {
  var editor = Editor(crowded(0))
  expect not editor.make([:add(band)])
  expect editor.make([:add(band), :remove(1)]) and editor.plan.sections.size == 30
}

test "a new section doesn't get the id of one that Undo or Redo could bring back" {
  var editor = Editor(first_plan)
  expect editor.make([:remove(13)]) and editor.unused_id([]) == 14
  expect editor.make([:add(Section { ..band, id: 14 })])
  editor.undo()
  expect editor.unused_id([]) == 15 and editor.unused_id([Section { ..band, id: 15 }]) == 16
}

test "there's an id to spare beside the largest one" {
  editor = Editor(Plan { ..first_plan, sections: [Section { ..band, id: Int.max_value() }] })
  expect editor.unused_id([]) == 1
}

test "choosing what's already chosen leaves nothing to undo" {
  var editor = Editor(first_plan)
  expect editor.make([:paper(:gloss)]) and not editor.can_undo()
}

test "undo and redo walk through every plan that she has had" (steps: List<List<Change>>) {
  var editor = Editor(first_plan)
  var seen: List<Plan> = [first_plan]
  for step in steps {
    if editor.make(step) and seen.last() != editor.plan { seen.push(editor.plan) }
  }

  for plan in reverse seen {
    expect editor.plan == plan
    editor.undo()
  }

  for plan in seen {
    expect editor.plan == plan
    editor.redo()
  }
}
