// The form for a new section, or for one that's already in the book.
import time
import widgets/dialog
import ../dialogs
import ../rules/calendar { Day, short_date }
import ../rules/changes { Change }
import ../rules/plan { Name, Pages, Plan, Section, is_good_name, max_name_length }
import ../rules/printer { Ink, Shipment }
import ../rules/revision
import ../rules/signatures
import ./controls { ChoiceButton, ChoiceForm }
import ./names { Names }
import ./words

type Entry = filled(Section) | lacking(Text)

// Just ahead of the section with this id, or else at the end.
data Place { before: Int? }

pub view SectionForm(plan: Plan, section: Section) {
  live is_new = plan.section(section.id) is none
  live names = Names(plan)
  live title = plan.section(section.id).map(saved => "Edit {@names.of(saved)}") else "Add a section"

  var name: Text = if plan.section(section.id) is none { "" } else { section.name }
  var pages: Pages? = section.pages
  var date: time.Date? = calendar.to_date(section.photos_on)
  var is_color = section.ink == :color
  var picked: Place? = none
  var mistake: Text? = none

  // Another tab may move or remove sections while the form is open.
  live before = match @picked {
    some(place) if is_in(plan, place) => place.before
    else => first_place(plan, section.id)
  }

  live photos_on = if @date is some(date) { calendar.from_date(date) } else { none }
  live entry = read_entry()
  live wanted: List<Change>? = if @entry is :filled(revised) {
    revision.changes_for(plan, revised, @before)
  } else {
    none
  }

  fn read_entry() -> Entry {
    typed = words.as_shown(@name)
    if not is_good_name(typed) { return :lacking("Give the section a short name.") }
    length = @pages else return :lacking("Say how many pages it has.")
    when = @photos_on else return :lacking("Choose a date from August 2026 to August 2027.")
    ink: Ink = if @is_color { :color } else { :black }
    :filled(Section { id: section.id, name: Name(typed), pages: length, ink, photos_on: when })
  }

  fn point_out_mistake() {
    @mistake = if @entry is :lacking(why) { why } else { none }
  }

  <dialog.AlertDialog aria-labelledby="form-title" on.close={dialogs.close_form()}>
    <h2 id="form-title">{@title}</h2>
    <ChoiceForm wanted={@wanted} on.submit={point_out_mistake()}>
      <label>"Name" <input maxlength={max_name_length} autofocus value={edit @name}/></label>
      <div class="pair">
        <label>"Number of pages" <input inputmode="numeric" value={edit @pages}/></label>
        <label>"Photographs exist on" <input type="date" value={edit @date}/></label>
      </div>
      if @photos_on is some(when) {
        <p class="forecast">{forecast(plan, Section { ..section, photos_on: when })}</p>
      }
      <label>
        "Place"
        <select value={@before} on.change={@picked = Place { before: value }}>
          for other in plan.sections {
            if other.id != section.id {
              <option value="{other.id}">"Before {@names.of(other)}"</option>
            }
          }
          <option value="">"At the end"</option>
        </select>
      </label>
      <label><input type="checkbox" role="switch" checked={edit @is_color}/>"Print in color"</label>
      if @mistake is some(why) { <p class="alert danger" role="alert">{why}</p> }
      <footer>
        if not @is_new {
          <ChoiceButton type="button" class="ghost danger" wanted={[:remove(section.id)]}>
            "Remove"
          </ChoiceButton>
        }
        <button type="button" class="end" on.click={dialogs.close_form()}>"Cancel"</button>
        <button class="primary">"Save"</button>
      </footer>
    </ChoiceForm>
  </dialog.AlertDialog>
}

fn is_in(plan: Plan, place: Place) -> Bool {
  place.before is none or plan.sections.any(section => section.id == place.before)
}

// A new section goes ahead of the last one, which is usually the index.
fn first_place(plan: Plan, id: Int) -> Int? {
  if plan.section(id) is none { plan.sections.last()?.id } else { plan.next_after(id) }
}

fn forecast(plan: Plan, section: Section) -> Text {
  if plan.is_all_sent() { return "Every page is sent, so no date can make it late." }
  if plan.section(section.id) is not none and signatures.has_gone(plan, section.id) {
    return "All its pages have been sent, so no date can make them late."
  }

  match Shipment.all.first_where(
    shipment => plan.is_open(shipment) and section.ready_on() <= plan.deadline(shipment)
  ) {
    some(shipment) =>
      "That's in time for the {shipment.name} shipment, due {short_date(plan.deadline(shipment))}."
    none => "That's too late for the final shipment, due {short_date(plan.deadline(:final))}."
  }
}
