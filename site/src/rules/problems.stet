// Finds what stands between a plan and the press.
import ./bill
import ./plan { Plan, Section }
import ./signatures { Signature, has_gone }

pub type Rule = fit | spine | minimum_run | deadline(section_id: Int) | final_shipment | budget

// `excess` is how far the rule is broken, in pages, tenths of a millimeter, copies, days,
// signatures or cents.
pub data Problem { rule: Rule, excess: Int }

// A plan may be late or too dear while she works on it, but it's never a book that can't be made.
pub fn Rule.is_firm(self) -> Bool { self is :fit | :spine | :minimum_run }

pub fn can_be_made(plan: Plan) -> Bool {
  plan.pages_used() <= plan.page_count()
    and plan.binding.min_spine <= plan.spine() <= plan.binding.max_spine
    and plan.copies >= plan.binding.min_run
}

// This is zero or less for a section that's on time, as one that has all been sent always is.
pub fn days_late(plan: Plan, section: Section) -> Int {
  late = section.ready_on() - plan.deadline(:final)
  if late > 0 and has_gone(plan, section.id) { 0 } else { late }
}

pub fn final_load(folded: [Signature]) -> Int {
  folded.count(signature => signature.shipment == :final)
}

// The sections still to be sent that no shipment before the final one could take.
pub fn last_sections(plan: Plan) -> List<Section> {
  plan.sections.filter(
    section => section.ready_on() > plan.deadline(:third) and not has_gone(plan, section.id)
  )
}

// Measures the plan against every rule, including those that it keeps.
fn measure(plan: Plan) -> List<Problem> {
  folded = signatures.fold(plan)
  spine_excess = max(plan.spine() - plan.binding.max_spine, plan.binding.min_spine - plan.spine())
  firm: List<Problem> = [
    Problem { rule: :fit, excess: -plan.pages_left() },
    Problem { rule: :spine, excess: spine_excess },
    Problem { rule: :minimum_run, excess: plan.binding.min_run - plan.copies },
  ]
  deadlines = plan.sections.map(section => Problem {
    rule: :deadline(section.id),
    excess: days_late(plan, section),
  })

  totals: List<Problem> = [
    Problem { rule: :final_shipment, excess: final_load(folded) - plan.binding.final_room },
    Problem { rule: :budget, excess: bill.total(plan, folded) - plan.budget_cents() },
  ]

  firm + deadlines + totals
}

// The most basic problems come first, since mending them changes the later ones.
pub fn find(plan: Plan) -> List<Problem> { measure(plan).filter(problem => problem.excess > 0) }

pub fn is_ready(plan: Plan) -> Bool {
  spec folded = signatures.fold(plan)
  claim result
    == (can_be_made(plan)
      and (every section in plan.sections {
        section.ready_on() <= plan.deadline(:final) or has_gone(plan, section.id)
      })
      and folded.count(signature => signature.shipment == :final) <= plan.binding.final_room
      and bill.itemize(plan, folded).sum(line => line.amount()) <= plan.budget * 100)

  find(plan).is_empty()
}

pub fn rules(plan: Plan) -> List<Rule> { measure(plan).map(problem => problem.rule) }

pub fn broken_rules(plan: Plan) -> List<Rule> { find(plan).map(problem => problem.rule) }

// A problem that the plan had `before`, and now has more of.
pub fn worsened(plan: Plan, before: [Problem]) -> Problem? {
  find(plan).first_where(now => before.any(was => was.rule == now.rule and was.excess < now.excess))
}

// Each section is on time or has gone, or was late by at least as many days.
spec fn is_no_later(plan: Plan, earlier: Plan) -> Bool {
  every now in plan.sections {
    spec late = now.ready_on() - plan.deadline(:final)
    late <= 0 or has_gone(plan, now.id) or any was in earlier.sections {
      was.id == now.id
        and not has_gone(earlier, was.id)
        and was.ready_on() - earlier.deadline(:final) >= late
    }
  }
}

spec fn signatures_too_many(plan: Plan) -> Int {
  max(
    0,
    signatures.fold(plan).count(signature => signature.shipment == :final)
      - plan.binding.final_room,
  )
}

spec fn cents_over(plan: Plan) -> Int { max(0, bill.cost_of(plan) - plan.budget * 100) }

// What `find` lists, in the teacher's terms.
proof fn problems_are_listed(plan: Plan) {
  spec found = find(plan)
  claim every problem in found {
    problem.excess > 0 and match problem.rule {
      :deadline(id) => any section in plan.sections {
        section.id == id and days_late(plan, section) == problem.excess
      }
      :final_shipment => problem.excess == signatures_too_many(plan)
      :budget => problem.excess == cents_over(plan)
      else => not can_be_made(plan)
    }
  }

  claim can_be_made(plan) or any problem in found { problem.rule.is_firm() }
  claim every section in plan.sections {
    days_late(plan, section) <= 0 or any problem in found {
      problem.rule == :deadline(section.id) and problem.excess == days_late(plan, section)
    }
  }

  claim signatures_too_many(plan) == 0 or any problem in found { problem.rule == :final_shipment }
  claim cents_over(plan) == 0 or any problem in found { problem.rule == :budget }
}

// Whether each of the plan's problems is one that the `earlier` plan had at least as much of.
pub fn is_no_worse(plan: Plan, earlier: Plan) -> Bool {
  claim if can_be_made(earlier) {
    result
      == (can_be_made(plan)
        and is_no_later(plan, earlier)
        and signatures_too_many(plan) <= signatures_too_many(earlier)
        and cents_over(plan) <= cents_over(earlier))
  }

  proof problems_are_listed(plan)
  proof problems_are_listed(earlier)
  before = find(earlier)
  find(plan).all(now => before.any(was => was.rule == now.rule and was.excess >= now.excess))
}

// The plan's problems, apart from those with the rules that are let off.
pub fn beyond(plan: Plan, tolerated: [Rule]) -> List<Problem> {
  find(plan).filter(problem => not tolerated.has(problem.rule))
}
