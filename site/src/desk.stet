// The page's state. Views read it, and change it only through the functions here.
import widgets/toasts
import ./rules/bill
import ./rules/changes { Change, Proposal }
import ./rules/editor { Editor }
import ./rules/fixes { Goal }
import ./rules/problems
import ./rules/sample
import ./rules/signatures

var editor = Editor(sample.first_plan)

pub live plan = @editor.plan
pub live folded = signatures.fold(@plan)
pub live cost = bill.total(@plan, @folded)
pub live found = problems.find(@plan)
pub live is_ready = problems.is_ready(@plan)
pub live can_undo = @editor.can_undo()
pub live can_redo = @editor.can_redo()

// What she's being offered fixes for, if anything.
pub var asking: Goal? = none

// Makes the changes that she asked for, or else shows her what blocks them.
pub fn choose(wanted: [Change]) {
  goal = Goal.choosing(@plan, wanted)
  if goal.obstacles([]).is_empty() { accept(goal.proposal([])) } else { ask(goal) }
}

pub fn ask(goal: Goal) { @asking = goal }

pub fn dismiss() { @asking = none }

pub fn accept(proposal: Proposal) {
  @asking = none
  if not @editor.accept(proposal) {
    toasts.show("The plan has changed since that was offered, so nothing was done.", kind: :warning)
  }
}

pub fn undo() { @editor.undo() }

pub fn redo() { @editor.redo() }
