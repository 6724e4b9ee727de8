// Searches for fixes that free her choice by making one other section longer or shorter. Around
// sent pages only an exact length may do, so every length that the book has room for is tried.
import ./changes { Change }
import ./goal { Fix, Goal }
import ./harm { harmless_first }
import ./plan { Pages, Section }
import ./printer

// Only this many are offered, which leaves room for fixes of other kinds.
const max_resizes = 3

// Something is sent and her choice is blocked, but would be freed by some length that the book has
// room for, of a section that she didn't ask about.
pub spec fn is_freed_by_a_length(goal: Goal) -> Bool {
  spec asked = goal.plan_asked_for()
  not goal.base.sent.is_empty()
    and not goal.wanted.is_empty()
    and goal.is_blocked()
    and any section in asked.sections {
      not is_about(goal, section.id)
        and has_a_length(goal, section.id, section.pages + asked.pages_left())
    }
}

spec fn has_a_length(goal: Goal, id: Int, longest: Int) -> Bool {
  any pages: Pages {
    pages <= longest and goal.is_acceptable([:resize(id, pages)])
  }
}

pub spec fn is_one_resize(goal: Goal, fix: [Change]) -> Bool {
  fix.size == 1 and fix[0] is :resize(id, _) and not is_about(goal, id)
}

// The harmless ones come first, and then those that resize the longest sections.
pub fn fixes(goal: Goal) -> List<Fix> {
  claim every fix in result { is_one_resize(goal, fix) and goal.is_acceptable(fix) }
  claim result.is_empty() == not is_freed_by_a_length(goal)

  if goal.base.sent.is_empty() or goal.wanted.is_empty() or not goal.is_blocked() { return [] }

  asked = goal.plan_asked_for()
  longest_first = asked.sections.sorted_by(section => -section.pages)
  var best = harmless_first(goal, resizes_of(goal, longest_first, asked.pages_left()))
  best.truncate(max_resizes)
  best
}

fn resizes_of(goal: Goal, sections: [Section], pages_left: Int) -> List<Fix> {
  claim every fix in result { is_one_resize(goal, fix) and goal.is_acceptable(fix) }
  claim result.is_empty() == every section in sections {
    is_about(goal, section.id) or not has_a_length(goal, section.id, section.pages + pages_left)
  }

  var found = List<Fix>()
  for section in sections {
    if is_about(goal, section.id) { continue }
    if nearest_length(goal, section, section.pages + pages_left) is some(pages) {
      found.push([:resize(section.id, pages)])
    }
  }

  found
}

fn is_about(goal: Goal, id: Int) -> Bool {
  goal.wanted.any(change => change.decision().section_id() == id)
}

fn nearest_length(goal: Goal, section: Section, longest: Int) -> Pages? {
  claim (result is not none) == has_a_length(goal, section.id, longest)
  claim if result is some(pages) { goal.is_acceptable([:resize(section.id, pages)]) }

  var best: Pages? = none
  for length in 1..=min(longest, printer.max_pages) {
    if best is some(pages) and (pages - section.pages).abs() <= (length - section.pages).abs() {
      break
    }

    if goal.is_acceptable([:resize(section.id, length)]) { best = length }
  }

  best
}
