// The list of sections, to size, color and put in order.
import icons { Icon }
import ../desk
import ../dialogs
import ../rules/calendar { short_date }
import ../rules/changes { Change }
import ../rules/plan { Pages, Plan, Section }
import ../rules/printer
import ../rules/problems
import ./controls { ChoiceButton, SectionOrder }
import ./marks { InkMark }
import ./spotlight
import ./steady

pub view Sections() {
  <section class="sections panel" aria-labelledby="sections-title" tabindex="-1">
    <header>
      <h2 id="sections-title" class="panel-title">"Sections"</h2>
      if desk.plan.sections.size < printer.max_sections {
        <button class="small" on.click={dialogs.open_form(desk.new_section())}>
          <Icon name={icons.plus}/>"Add section"
        </button>
      } else {
        <small>"{printer.max_sections} is the printer's limit."</small>
      }
    </header>
    <p class="usage">{usage(desk.plan)}</p>
    if desk.plan.sections.is_empty() {
      <p class="empty">"The book is blank. Add its first section."</p>
    }
    <SectionOrder class="ladder">
      view row(section) { <SectionRow plan={desk.plan} section={section}/> }
    </SectionOrder>
    <p class="advice">"Drag a section to move it. Press its name to set its date."</p>
  </section>
}

fn usage(plan: Plan) -> Text {
  if plan.pages_left() == 0 { return "All {plan.page_count()} pages are used." }
  "{plan.pages_used()} of {plan.page_count()} pages are used, leaving {plan.pages_left()} for autographs."
}

view SectionRow(plan: Plan, section: Section) {
  live is_color = section.ink == :color

  <div
    class="section"
    on.pointerenter={spotlight.aim(section.id)}
    on.pointerleave={spotlight.aim(none)}
  >
    <span class="swatch" class.color={@is_color} style.--hue="{marks.hue(section)}"></span>
    <button
      class="plain title"
      aria-label="Edit {section.name}"
      on.click={dialogs.open_form(section)}
    >
      <b>{section.name}</b>
      <PhotoDate plan={plan} section={section}/>
    </button>
    <RowButton
      aria-label="{section.name} in color"
      aria-pressed={@is_color}
      data-tip={if @is_color { "Switch to black & white" } else { "Switch to color" }}
      wanted={[:ink(section.id, if @is_color { :black } else { :color })]}
    >
      <InkMark ink={section.ink}/>
    </RowButton>
    <div class="stepper">
      <RowButton
        aria-label="Take a page from {section.name}"
        disabled={section.pages == 1}
        wanted={resizing(section, -1)}
      >
        <Icon name={icons.minus}/>
      </RowButton>
      <span class="length">"{section.pages}"</span>
      <RowButton
        aria-label="Add a page to {section.name}"
        disabled={section.pages == printer.max_pages}
        wanted={resizing(section, 1)}
      >
        <Icon name={icons.plus}/>
      </RowButton>
    </div>
  </div>
}

// She may press one of these several times without looking, so it has to stay where it is.
view RowButton(wanted: List<Change>, children: view(), ...button) {
  <ChoiceButton
    class="ghost icon small"
    wanted={wanted}
    on.click={steady.keep_in_place(event.handle)}
    ...
  >
    children()
  </ChoiceButton>
}

fn resizing(section: Section, by: Int) -> List<Change> {
  pages = Pages.of(section.pages + by) else return []
  [:resize(section.id, pages)]
}

view PhotoDate(plan: Plan, section: Section) {
  is_late = problems.days_late(plan, section) > 0

  <small class.overdue={is_late}>
    "Photos {short_date(section.photos_on)}" if is_late { ", too late" }
  </small>
}
