// How much a teacher is likely to mind a change. These numbers steer the search and put the fixes
// in order, and have no say in which fixes are acceptable.
import ./changes { Change }
import ./goal { Fix }
import ./plan { Plan }

// In choosing a step, each problem that it leaves counts as this much sacrifice.
const problem_weight = 10

// How much a teacher is likely to mind each kind of change.
pub table Kind | sacrifice: Int {
  order        | 2
  size         | 3
  budget       | 3
  paper        | 3
  delivery     | 3
  page_count   | 3
  ink          | 4
  copies       | 6
  binding      | 7
  content      | 30
}

pub fn kind_of(change: Change) -> Kind {
  match change {
    :move(_, _) => :order
    :resize(_, _) => :size
    :budget(_) => :budget
    :paper(_) => :paper
    :delivery(_) => :delivery
    :signatures(_) => :page_count
    :ink(_, _) => :ink
    :copies(_) => :copies
    :binding(_) => :binding
    :add(_) | :remove(_) | :rename(_, _) | :photos(_, _) => :content
  }
}

fn sacrifice(plan: Plan, changes: [Change]) -> Int {
  changes.sum(change => kind_of(change).sacrifice + wait_for_books(plan, change))
}

// Each week that delivery moves counts, and missing the end of school counts for much more.
fn wait_for_books(plan: Plan, change: Change) -> Int {
  :delivery(week) = change else return 0
  weeks = (week.monday - plan.delivery.monday).abs() / 7
  if week.is_after_school() and not plan.delivery.is_after_school() { weeks + 12 } else { weeks }
}

// What counts against a step that would leave this many problems.
pub fn of_step(plan: Plan, step: [Change], problems_left: Int) -> Int {
  sacrifice(plan, step) + problem_weight * problems_left
}

// Of two fixes that she'd mind as much, the one with fewer changes comes first.
pub fn gentlest_first(plan: Plan, fixes: [Fix]) -> List<Fix> {
  fixes.sorted_by(fix => (sacrifice(plan, fix), fix.size))
}
