// The only views that can change the plan or the pin, as app.stet claims. Build a new control from
// one of these. Each acts only on a click, a key, a drop, a file that she has picked, or an entry
// that she has confirmed. No claim can say that, so keep this file small, and let nothing else in
// it reach the plan.
import uploads
import extra/sortable { Sortable }
import widgets/shortcuts { Command }
import ../desk { check_up_to_date }
import ../pin
import ../rules/book { Book }
import ../rules/changes { Change, Proposal }
import ../rules/plan { Plan, Section }
import ./dollars { Dollars }
import ./steady

pub view ChoiceButton(wanted: List<Change>, children: view(), ...button) {
  <button on.click={if check_up_to_date() { desk.choose(wanted) }} ...>
    children()
  </button>
}

// `wanted` is none while the form isn't filled in.
pub view ChoiceForm(wanted: List<Change>?, children: view(), ...form) {
  <form on.submit={if wanted is some(filled) and check_up_to_date() { desk.choose(filled) }} ...>
    children()
  </form>
}

// While the focused field has an entry that she hasn't confirmed, the undo keys are for its text.
var is_typing = false

fn confirm_entry(change: Change) {
  @is_typing = false
  if not check_up_to_date() { return }
  steady.hold_for_press()
  desk.choose([change])
}

pub view CopiesField(...input) {
  <input value={desk.plan.copies} on.change={confirm_entry(:copies(value))} .../>
}

pub view BudgetField(...input) {
  <input
    value={Dollars { amount: desk.plan.budget }}
    on.change={confirm_entry(:budget(value.amount))}
    ...
  />
}

pub view SectionOrder(row: view(Section), ...ul) {
  <Sortable
    items={desk.plan.sections}
    id={section => section.id}
    name={section => section.name}
    label="Sections, in order"
    row={row}
    on.move={if check_up_to_date() { desk.choose([:move(value.id, value.before)]) }}
    ...
  />
}

pub view AcceptButton(proposal: Proposal, children: view(), ...button) {
  <button on.click={if check_up_to_date() { desk.accept(proposal) }} ...>
    children()
  </button>
}

pub view SendButton(plan: Plan, unfinished: List<Int>, children: view(), ...button) {
  <button on.click={if check_up_to_date() { desk.send(plan, unfinished) }} ...>
    children()
  </button>
}

pub view ReopenButton(children: view(), ...button) {
  <button on.click={if check_up_to_date() { desk.reopen() }} ...>
    children()
  </button>
}

pub view GoBackButton(pinned: Book, children: view(), ...button) {
  <button on.click={if check_up_to_date() { desk.go_back(pinned) }} ...>
    children()
  </button>
}

pub view StartOverButton(children: view(), ...button) {
  <button disabled={desk.is_example} on.click={if check_up_to_date() { desk.start_over() }} ...>
    children()
  </button>
}

pub view OpenFileButton(children: view(), ...button) {
  action open(file: File) {
    queue if running

    // Another tab may change the plan during the wait, so the check comes after it.
    text = await Files.read_text(file)
    if check_up_to_date() { desk.open_file(Files.name(file), text) }
  }

  <uploads.FileButton
    accept=".json,application/json"
    multiple={false}
    on.files={for file in value { open(file) }}
    ...
  >
    children()
  </uploads.FileButton>
}

pub view UndoButton(children: view(), ...button) {
  <button disabled={not desk.can_undo} on.click={if check_up_to_date() { desk.undo() }} ...>
    children()
  </button>
}

pub view RedoButton(children: view(), ...button) {
  <button disabled={not desk.can_redo} on.click={if check_up_to_date() { desk.redo() }} ...>
    children()
  </button>
}

type Shortcut = undo | redo

const commands = [
  Command { id: Shortcut.undo, label: "Undo", keys: "mod+z" },
  Command { id: Shortcut.redo, label: "Redo", keys: "mod+shift+z" },
]

pub view UndoKeys(children: view(), ...div) {
  var listener = shortcuts.Listener()

  fn hear(key: KeyEvent) {
    in_text_field = key.in_text_field and @is_typing
    match @listener.press(KeyEvent { ..key, in_text_field }, commands) {
      some(:undo) => if check_up_to_date() { desk.undo() }
      some(:redo) => if check_up_to_date() { desk.redo() }
      none => {}
    }
  }

  <div on.keydown={hear(event)} on.input={@is_typing = true} on.focusin={@is_typing = false} ...>
    children()
  </div>
}

// Pins this book, or unpins if it's none.
pub view SetPinButton(book: Book?, children: view(), ...button) {
  <button disabled={book == pin.pinned} on.click={pin.set(book)} ...>children()</button>
}
