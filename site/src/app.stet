// A planner that fits a yearbook to its printer's deadlines and to a budget.
import icons { Icon }
import widgets/shortcuts { Command }
import widgets/toasts
import widgets/tooltips
import ./desk
import ./views/fix_dialog { FixDialog }
import ./views/options { Options }
import ./views/section_form { SectionForm }
import ./views/sections { Sections }
import ./views/verdict { Verdict }
import ./views/workspace { Workspace }

type Shortcut = undo | redo

const commands = [
  Command { id: Shortcut.undo, label: "Undo", keys: "mod+z" },
  Command { id: Shortcut.redo, label: "Redo", keys: "mod+shift+z" },
]

view Page() {
  var listener = shortcuts.Listener()

  fn hear(key: KeyEvent) {
    match @listener.press(key, commands) {
      some(:undo) => desk.undo()
      some(:redo) => desk.redo()
      none => {}
    }
  }

  <div class="planner" on.keydown={hear(event)}>
    <header class="masthead">
      <hgroup>
        <h1>"The Heron " <span>"2027"</span></h1>
        <p>"Signature planner · Alder Creek High School"</p>
      </hgroup>
      <button class="ghost" disabled={desk.is_example} on.click={desk.start_over()}>
        "Start over"
      </button>
      <button class="ghost" disabled={not desk.can_undo} on.click={desk.undo()}>
        <Icon name={icons.undo_2}/>"Undo"
      </button>
      <button class="ghost" disabled={not desk.can_redo} on.click={desk.redo()}>
        <Icon name={icons.redo_2}/>"Redo"
      </button>
    </header>
    if desk.is_save_unreadable {
      <p class="alert warning" role="alert">
        "Your saved plan couldn't be read, so this is the example."
      </p>
    }
    <main>
      <Options plan={desk.plan}/>
      <Verdict/>
      <Workspace/>
      <Sections plan={desk.plan}/>
    </main>
    if desk.editing is some(section) {
      <SectionForm key={section.id} plan={desk.plan} section={section}/>
    }
    if desk.asking is some(goal) { <FixDialog goal={goal}/> }
    <toasts.ToastList/>
    <tooltips.Tooltips/>
  </div>
}
