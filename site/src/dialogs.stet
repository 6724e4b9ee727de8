// Which of the three dialogs are open. Nothing here can change the plan.
import widgets/toasts
import ./rules/goal { Goal }
import ./rules/plan { Plan, Section }

// What she's being offered fixes for, if anything.
pub var fixes_for: Goal? = none

pub fn open_fixes(goal: Goal) { @fixes_for = goal }

pub fn close_fixes() { @fixes_for = none }

// The section whose form is open. The form stays open under any fixes that it leads to.
pub var form_for: Section? = none

pub fn open_form(section: Section) { @form_for = section }

pub fn close_form() { @form_for = none }

// Whether she's being asked which of the next shipment's signatures were finished.
pub var is_send_list_open = false

pub fn open_send_list() { @is_send_list_open = true }

pub fn close_send_list() { @is_send_list_open = false }

// A change that she accepts is the answer to the fixes, and to any form under them. The send list
// asks something else.
pub fn close_for_accepted_change() {
  close_fixes()
  close_form()
}

// Anything that she began while a slow file was being read is about the older plan.
pub fn close_for_opened_file() {
  close_fixes()
  close_form()
  close_send_list()
}

// The fixes suit only the older plan. Her ticks and her typing are her own work, so each is kept
// unless what it's about has changed, and then she's told.
pub fn close_for_other_tab(older: Plan, newer: Plan) {
  close_fixes()
  if @is_send_list_open and newer != older {
    warn("Another tab has changed the plan, so nothing was sent from this one.")
    close_send_list()
  }

  if @form_for is some(section) and newer.section(section.id) != older.section(section.id) {
    warn("Another tab has changed {section.name}, so its form was closed.")
    close_form()
  }
}

// She may be looking at the other tab, so this stays until she dismisses it.
fn warn(notice: Str) { toasts.show(notice, kind: :warning, duration: 0s) }
