// The list of sections, to size, color and put in order.
import icons { Icon }
import extra/sortable { Sortable }
import ../desk
import ../rules/calendar { short_date }
import ../rules/plan { Pages, Plan, Section }
import ../rules/printer
import ../rules/problems
import ./marks { InkMark }
import ./spotlight

pub view Sections(plan: Plan) {
  <section class="sections panel" aria-labelledby="sections-title" tabindex="-1">
    <header>
      <h2 id="sections-title" class="panel-title">"Sections"</h2>
      if plan.sections.size < printer.max_sections {
        <button class="small" on.click={desk.open_blank_form()}>
          <Icon name={icons.plus}/>"Add section"
        </button>
      } else {
        <small>"{printer.max_sections} is the printer's limit."</small>
      }
    </header>
    <p class="usage">{usage(plan)}</p>
    if plan.sections.is_empty() {
      <p class="empty">"The book is blank. Add its first section."</p>
    }
    <Sortable
      class="ladder"
      items={plan.sections}
      id={section => section.id}
      name={section => section.name}
      label="Sections, in order"
      on.move={desk.choose([:move(value.id, value.before)])}
    >
      view row(section) { <SectionRow plan={plan} section={section}/> }
    </Sortable>
    <p class="advice">"Drag a section to move it. Press its name to set its date."</p>
  </section>
}

fn usage(plan: Plan) -> Text {
  if plan.pages_left() == 0 { return "All {plan.page_count()} pages are used." }
  "{plan.pages_used()} of {plan.page_count()} pages are used, leaving {plan.pages_left()} for autographs."
}

view SectionRow(plan: Plan, section: Section) {
  live is_color = section.ink == :color

  fn resize(by: Int) {
    if Pages.of(section.pages + by) is some(pages) { desk.choose([:resize(section.id, pages)]) }
  }

  <div
    class="section"
    on.pointerenter={spotlight.aim(section.id)}
    on.pointerleave={spotlight.aim(none)}
  >
    <span class="swatch" class.color={@is_color} style.--hue="{marks.hue(section)}"></span>
    <button class="plain title" aria-label="Edit {section.name}" on.click={desk.open_form(section)}>
      <b>{section.name}</b>
      <PhotoDate plan={plan} section={section}/>
    </button>
    <button
      class="ghost icon small"
      aria-label="{section.name} in color"
      aria-pressed={@is_color}
      data-tip={if @is_color { "Switch to black & white" } else { "Switch to color" }}
      on.click={desk.choose([:ink(section.id, if @is_color { :black } else { :color })])}
    >
      <InkMark ink={section.ink}/>
    </button>
    <div class="stepper">
      <button
        class="ghost icon small"
        aria-label="Take a page from {section.name}"
        disabled={section.pages == 1}
        on.click={resize(-1)}
      >
        <Icon name={icons.minus}/>
      </button>
      <span class="length">"{section.pages}"</span>
      <button
        class="ghost icon small"
        aria-label="Add a page to {section.name}"
        disabled={section.pages == printer.max_pages}
        on.click={resize(1)}
      >
        <Icon name={icons.plus}/>
      </button>
    </div>
  </div>
}

view PhotoDate(plan: Plan, section: Section) {
  is_late = problems.days_late(plan, section) > 0

  <small class.overdue={is_late}>
    "Photos {short_date(section.photos_on)}" if is_late { ", too late" }
  </small>
}
