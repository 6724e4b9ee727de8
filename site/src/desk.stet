// Her plan and its history. Views read them, and change them only through the functions here.
import storage
import widgets/toasts
import ./dialogs
import ./history
import ./pin
import ./rules/bill
import ./rules/book { Book, read_book }
import ./rules/calendar
import ./rules/changes { Change, Proposal }
import ./rules/editor { Editor }
import ./rules/goal { Goal }
import ./rules/plan { Plan, Section }
import ./rules/plan_file
import ./rules/problems
import ./rules/sample
import ./rules/signatures

part other_tabs

const example: Book = sample.first_plan

live saved =
  storage.slot("plan", example, from_text: read_book, on.outside_change: follow_other_tab())

var editor = load()

// Only her controls can save, so this fails any test in which other code changes the plan.
tested claim @editor.plan == @saved.value

// A view that reads these takes no plan as a parameter, or it could draw a mixture of two.
pub live plan = @editor.plan
pub live folded = signatures.fold(@plan)
pub live cost = bill.total(@plan, @folded)
pub live found = problems.find(@plan)
pub live is_ready = problems.is_ready(@plan)
pub live is_save_unreadable = @saved.is_unreadable
pub live is_example = @plan == example
pub live can_undo = @editor.can_undo()
pub live can_redo = @editor.can_redo()

// What the form for a new section starts with. It isn't in the plan until she saves it.
pub fn new_section() -> Section {
  // Starting at random also avoids ids that can't be seen from here, as in another tab's old pin.
  first_try = Random.below(1_000_000_000)
  id = @editor.unused_id(example.sections + (pin.pinned?.sections else []), first_try: first_try)
  Section { id, name: "Untitled", pages: 4, ink: :color, photos_on: calendar.day("2027-02-01") }
}

// Makes the changes that she asked for, or else shows her what blocks them.
pub fn choose(wanted: [Change]) {
  // No fix comes along with her choice unless she accepts it.
  claim before accept(proposal) { proposal.changes == wanted }

  goal = Goal.choosing(@plan, wanted)
  if goal.is_blocked() { dialogs.open_fixes(goal) } else { accept(goal.proposal_as_asked()) }
}

pub fn accept(proposal: Proposal) {
  // Just what she approved is made, as the one step that an undo reverses.
  claim before Editor.accept(_, made) { made == proposal }
  claim Editor.accept.calls.size == 1

  dialogs.close_for_accepted_change()
  if @editor.accept(proposal) { save() } else { say_it_is_stale() }
}

pub fn send(shown: Plan, unfinished: [Int]) {
  claim Editor.send.calls.size == 1

  dialogs.close_send_list()
  if @editor.send(shown, unfinished) { save() } else { say_it_is_stale() }
}

pub fn reopen() {
  claim Editor.reopen.calls.size == 1

  if @editor.reopen() { save() } else { say_it_is_stale() }
}

fn say_it_is_stale() {
  toasts.show("The plan has changed since that was offered, so nothing was done.", kind: :warning)
}

pub fn go_back(pinned: Book) {
  if @editor.go_back(pinned) { save() } else { say_it_is_stale() }
}

pub fn start_over() {
  @editor.switch_to(example)
  save()
  toasts.show("This is the example plan again. Undo brings yours back.")
}

// `text` is none if the file couldn't be read.
pub fn open_file(name: Str, text: Str?) {
  claim plan_file.open.calls.size <= 1
  claim before save() { plan_file.open returned :opened }
  claim never uses pin.set

  match plan_file.open(
    edit @editor,
    text else return refuse(name, "It couldn't be read as a plan."),
  ) {
    :opened => {
      dialogs.close_for_opened_file()
      save()
      toasts.show("Opened {name}. Undo brings back the plan that you had.")
    }
    :same_plan => toasts.show("{name} and the current plan are the same.")
    :not_a_plan => refuse(name, "It isn't a plan, or it's damaged.")
    :not_a_book => refuse(name, "It holds a book that this page couldn't have made.")
    :changes_what_is_sent => refuse(
      name,
      "It would take back or change what has been sent. To open it anyway, press Start over first.",
    )
  }
}

fn refuse(name: Str, why: Str) {
  toasts.show("{name} wasn't opened. {why}", kind: :error, duration: 15s)
}

pub fn undo() {
  claim Editor.undo.calls.size == 1

  @editor.undo()
  save()
}

pub fn redo() {
  claim Editor.redo.calls.size == 1

  @editor.redo()
  save()
}

fn load() -> Editor { saved_history() else Editor(@saved.value) }

// The example only stands in for a plan that's missing or unreadable, so no history belongs to it.
fn saved_history() -> Editor? { history.read(try @saved.found) }

// The old history goes first, so that it can't take the plan's room, or outlast a failed save and
// later pass for the new one.
fn save() {
  history.erase()
  @saved.set(@editor.plan)
  if not @saved.has_failed { history.write(@editor) }
}
