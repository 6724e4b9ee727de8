// A planner that fits a yearbook to its printer's deadlines and to a budget.
import icons { Icon }
import widgets/toasts
import widgets/tooltips
import ./desk
import ./dialogs
import ./pin
import ./rules/editor { Editor }
import ./rules/plan_file
import ./views/controls {
  AcceptButton, BudgetField, ChoiceButton, ChoiceForm, CopiesField, GoBackButton, OpenFileButton,
  RedoButton, ReopenButton, SectionOrder, SendButton, SetPinButton, StartOverButton, UndoButton,
  UndoKeys,
}
import ./views/file_buttons { FileButtons }
import ./views/fix_dialog { FixDialog }
import ./views/options { Options }
import ./views/section_form { SectionForm }
import ./views/sections { Sections }
import ./views/send_dialog { SendDialog }
import ./views/steady
import ./views/verdict { Verdict }
import ./views/workspace { Workspace }

// Only her own actions change the plan or the pin. These claims cover every handler, task and timer
// in the page, so one that's added later has to go through a view in controls.stet.
claim never uses desk.choose except [
  ChoiceButton,
  ChoiceForm,
  CopiesField,
  BudgetField,
  SectionOrder,
]

claim never uses desk.accept except [AcceptButton, desk.choose]
claim never uses desk.start_over except [StartOverButton]
claim never uses desk.go_back except [GoBackButton]
claim never uses desk.send except [SendButton]
claim never uses desk.reopen except [ReopenButton]
claim never uses desk.open_file except [OpenFileButton]
claim never uses desk.undo except [UndoButton, UndoKeys]
claim never uses desk.redo except [RedoButton, UndoKeys]
claim never uses pin.set except [SetPinButton]

// There's no way around those functions, to the plan itself or to what's saved.
claim never uses Editor.accept except [desk.accept]

claim never uses Editor.switch_to except [
  desk.start_over,
  Editor.accept,
  Editor.go_back,
  Editor.send,
  Editor.reopen,
  plan_file.open,
]

claim never uses plan_file.open except [desk.open_file]
claim never uses Editor.go_back except [desk.go_back]
claim never uses Editor.send except [desk.send]
claim never uses Editor.reopen except [desk.reopen]
claim never uses Editor.undo except [desk.undo]
claim never uses Editor.redo except [desk.redo]
claim never uses Editor.new except [desk.load]

claim never uses desk.save except [
  desk.accept,
  desk.go_back,
  desk.start_over,
  desk.send,
  desk.reopen,
  desk.open_file,
  desk.undo,
  desk.redo,
]

claim never uses Editor.restore except [desk.load, desk.follow_history]
claim never uses Storage.set except [desk.save, pin.set]

// No tab saves a plan without first looking at what the others have saved.
claim before desk.save() { desk.check_up_to_date returned true }

view Page() {
  // These two styles are 0 unless steady.stet needs blank room, below the page or above <main>, to
  // scroll a section's button back under her finger.
  <UndoKeys class="planner" style.min-height="{steady.least_height}px">
    <header class="masthead">
      <div class="title-bar">
        <hgroup>
          <h1>"The Heron " <span>"2027"</span></h1>
          <p>"Signature planner · Alder Creek High School"</p>
        </hgroup>
        <StartOverButton class="ghost">"Start over"</StartOverButton>
        <UndoButton class="ghost"><Icon name={icons.undo_2}/>"Undo"</UndoButton>
        <RedoButton class="ghost"><Icon name={icons.redo_2}/>"Redo"</RedoButton>
      </div>
      <FileButtons/>
    </header>
    if desk.is_save_unreadable {
      <p class="alert warning" role="alert">
        if desk.is_example {
          "Your saved plan couldn't be read, so this is the example."
        } else {
          "Your saved plan couldn't be read. Your next change will save this one in its place."
        }
      </p>
    }
    <main style.margin-top="{steady.room_above}px">
      <Options/>
      <Verdict/>
      <Workspace/>
      <Sections/>
    </main>
    if dialogs.form_for is some(section) {
      <SectionForm key={section.id} plan={desk.plan} section={section}/>
    }
    if dialogs.is_send_list_open and desk.plan.next_shipment() is some(shipment) {
      <SendDialog plan={desk.plan} shipment={shipment}/>
    }
    if dialogs.fixes_for is some(goal) { <FixDialog goal={goal}/> }
    <toasts.ToastList/>
    <tooltips.Tooltips/>
  </UndoKeys>
}
