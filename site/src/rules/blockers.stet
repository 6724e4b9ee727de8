// Traces a problem back to the decisions that combine to cause it.
import ./changes { Decision }
import ./plan { Plan, Section }
import ./printer
import ./problems { Rule }

// Every section adds to the book's length and its cost, so only the few longest are named.
const max_named = 3

pub fn behind(plan: Plan, rule: Rule) -> List<Decision> {
  match rule {
    :fit => [Decision.page_count] + longest(plan.sections).map(id => Decision.size(id))
    :spine => [:page_count, :paper, :binding]
    :minimum_run => [:copies, :binding]
    :deadline(id) => [Decision.photos(id)] + setting_deadlines(plan)
    // With no earlier shipment left, no date or order could take a signature out of the final one.
    :final_shipment if not plan.is_open(:third) => [:binding, :page_count]
    :final_shipment => setting_deadlines(plan)
      + problems.last_sections(plan).map(section => Decision.place(section.id))
    :budget => {
      in_color = plan.sections.filter(section => section.ink == :color)
      [Decision.budget, :copies, :page_count, :paper, :binding, :delivery]
        + longest(in_color).map(id => Decision.ink(id))
    }
  }
}

fn setting_deadlines(plan: Plan) -> List<Decision> {
  var decisions: List<Decision> = [:delivery, :binding]
  if plan.paper.drying_weeks > 0 { decisions.push(:paper) }
  if plan.copies > printer.long_run { decisions.push(:copies) }
  decisions
}

fn longest(sections: [Section]) -> List<Int> {
  var ids = sections.sorted_by(section => -section.pages).map(section => section.id)
  ids.truncate(max_named)
  ids
}
