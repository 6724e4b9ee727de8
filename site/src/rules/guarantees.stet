// What "ready" means for the teacher, worded from her side. Nothing here runs.
import ./plan { Plan }
import ./printer { Shipment }
import ./problems
import ./signatures { Signature, pages_before }

// Take any page of any section, in a book that can be made. The signature in its place holds it,
// as that section's page.
pub proof fn no_page_is_lost(plan: Plan, position: Size, offset: Size) {
  require problems.can_be_made(plan)
  require position < plan.sections.size and offset < plan.sections[position].pages

  spec index = pages_before(plan, position) + offset
  spec folded = signatures.fold(plan)
  claim index / 16 < folded.size and folded[index / 16].pages[index % 16].section == position
}

// The shipments fall due in the order of their names, each on a Monday before the books come.
pub proof fn deadlines_come_in_order(plan: Plan, one: Shipment, other: Shipment) {
  claim (plan.deadline(one) < plan.deadline(other)) == (Int(one) < Int(other))
  claim plan.deadline(one) <= plan.deadline(:final) < plan.delivery.monday
  claim (plan.delivery.monday - plan.deadline(one)) % 7 == 0
}

// Waiting longer for the books, ordering fewer or giving up silk never costs her time. Nor does
// anything that she does to the page count, the budget or the sections.
pub proof fn asking_less_never_brings_a_deadline_forward(plan: Plan, eased: Plan) {
  require eased.binding == plan.binding and eased.delivery.monday >= plan.delivery.monday
  require eased.copies <= plan.copies and (eased.paper != :silk or plan.paper == :silk)
  claim every shipment: Shipment { eased.deadline(shipment) >= plan.deadline(shipment) }
}

// She never promises a page for a day before its photographs exist and are laid out.
pub proof fn ready_plans_keep_their_promises(plan: Plan) {
  require problems.is_ready(plan)
  claim every signature in signatures.fold(plan) {
    not signature.is_late and every page in signature.pages {
      if page.section is some(at) {
        plan.sections[at].photos_on + 2 <= plan.deadline(signature.shipment)
      }
    }
  }
}

// A fix that's listed as harmless never takes a ready plan and leaves it unready.
pub proof fn no_worse_than_ready_is_ready(plan: Plan, earlier: Plan) {
  require problems.is_ready(earlier)
  claim problems.is_no_worse(plan, earlier) == problems.is_ready(plan)
}

// She couldn't do better by hand: any promises that she could keep would put at least as many
// signatures in the final shipment.
pub proof fn no_promises_do_better(plan: Plan, promises: [Shipment]) {
  spec folded = signatures.fold(plan)

  require promises.size == folded.size
  require every i in 0..folded.size { signatures.can_meet(plan, folded[i].pages, promises[i]) }

  claim every signature in folded { not signature.is_late }
  claim problems.final_load(folded) <= promises.count(promise => promise == :final)
}
