// What "ready" means for the teacher, worded from her side. Nothing here runs.
import unicode
import ./bill
import ./book { Book, may_become }
import ./clashes { content }
import ./plan { Plan }
import ./printer { Shipment }
import ./problems
import ./shipping
import ./signatures { Page, Signature, pages_before }

// Take any page of any section, in a book that can be made. The signature in its place holds it,
// as that section's page.
pub proof fn no_page_is_lost(plan: Plan, position: Size, offset: Size) {
  require problems.can_be_made(plan)
  require position < plan.sections.size and offset < plan.sections[position].pages

  spec index = pages_before(plan, position) + offset
  spec folded = signatures.fold(plan)
  claim index / 16 < folded.size and folded[index / 16].pages[index % 16].section == position
}

// The shipments fall due in the order of their names, each on a Monday before the books come.
pub proof fn deadlines_come_in_order(plan: Plan, one: Shipment, other: Shipment) {
  require plan.sent.is_empty() or shipping.is_possible(plan)
  claim (plan.deadline(one) < plan.deadline(other)) == (Int(one) < Int(other))
  claim plan.deadline(one) <= plan.deadline(:final) < plan.delivery.monday
  claim (plan.delivery.monday - plan.deadline(one)) % 7 == 0
}

// Waiting longer for the books, ordering fewer or giving up silk never costs her time. Nor does
// anything that she does to the page count, the budget or the sections.
pub proof fn asking_less_never_brings_a_deadline_forward(plan: Plan, eased: Plan) {
  require eased.binding == plan.binding and eased.delivery.monday >= plan.delivery.monday
  require eased.sent == plan.sent
  require eased.copies <= plan.copies and (eased.paper != :silk or plan.paper == :silk)
  claim every shipment: Shipment { eased.deadline(shipment) >= plan.deadline(shipment) }
}

// She never promises a page for a day before its photographs exist and are laid out.
pub proof fn ready_plans_keep_their_promises(plan: Plan) {
  require problems.is_ready(plan) and (plan.sent.is_empty() or shipping.is_possible(plan))
  claim every signature in signatures.fold(plan) {
    not signature.is_late and every page in signature.pages {
      if not signature.is_sent and page.section is some(at) {
        plan.sections[at].photos_on + 2 <= plan.deadline(signature.shipment)
      }
    }
  }

  prove every signature in signatures.fold(plan) {
    signature.is_sent or every page in signature.pages { page.ready_on <= plan.deadline(:final) }
  } by {
    if not signature.is_sent {
      prove every page in signature.pages { page.ready_on <= plan.deadline(:final) } by {
        an_unsent_page_is_still_due(plan, signature, page)
      }
    }
  }
}

// A section isn't let off its deadline while any page of it is in an unsent signature.
proof fn an_unsent_page_is_still_due(plan: Plan, signature: Signature, page: Page) {
  require signatures.fold(plan).has(signature)
    and signature.pages.has(page)
    and not signature.is_sent
  claim if page.section is some(at) {
    at < plan.sections.size and not signatures.has_gone(plan, plan.sections[at].id)
  }

  prove (page.number - 1) / 16 + 1 == signature.number
    and not plan.is_sent((page.number - 1) / 16 + 1)
}

// A fix that's listed as harmless never takes a ready plan and leaves it unready.
pub proof fn no_worse_than_ready_is_ready(plan: Plan, earlier: Plan) {
  require problems.is_ready(earlier)
  claim problems.is_no_worse(plan, earlier) == problems.is_ready(plan)
}

// She couldn't do better by hand: any promises that she could keep would put at least as many
// signatures in the final shipment.
pub proof fn no_promises_do_better(plan: Plan, promises: [Shipment]) {
  spec folded = signatures.fold(plan)

  require promises.size == folded.size
  require every i in 0..folded.size {
    if folded[i].is_sent {
      promises[i] == folded[i].shipment
    } else {
      plan.is_open(promises[i]) and signatures.can_meet(plan, folded[i].pages, promises[i])
    }
  }

  require plan.sent.is_empty() or shipping.is_possible(plan)

  claim every signature in folded { not signature.is_late }
  claim problems.final_load(folded) <= promises.count(promise => promise == :final)
}

// Every signature is in one shipment. It's a closed one just if the signature was sent, and then
// that shipment's record lists it and no other does.
pub proof fn each_signature_has_one_shipment(book: Book) {
  claim every signature in signatures.fold(book) {
    signature.is_sent == not book.is_open(signature.shipment) and every at in 0..book.sent.size {
      book.sent[at].signatures.has(signature.number) == (at == Int(signature.shipment))
    }
  }
}

// Whatever a file or a saved plan says, no shipment went before the tightest choices would have had
// it due.
pub proof fn nothing_went_too_early(book: Book, shipment: Shipment) {
  spec tightest = Plan { ..book, delivery: :may_17, binding: :hardcover, paper: :silk, copies: 601 }
  claim book.deadline(shipment) >= tightest.counted_back(shipment)
}

// Nor does it have a section whose name is blank, or too long for its form.
pub proof fn every_name_fits_the_form(book: Book) {
  claim every section in book.sections {
    not unicode.trim(section.name).is_empty() and section.name.char_count() <= 40
  }
}

// It's the same page of the same section in the same ink, or it's blank in both.
spec fn is_same_page(before: Plan, was: Page, after: Plan, now: Page) -> Bool {
  now.number == was.number and now.ink == was.ink and match (was.section, now.section) {
    (none, none) => true
    (some(old_at), some(at)) => old_at < before.sections.size
      and at < after.sections.size
      and after.sections[at].id == before.sections[old_at].id
      and now.number - pages_before(after, at) == was.number - pages_before(before, old_at)
    else => false
  }
}

// Every edit, fix, return to the pin and opened file passes `may_become`, and keeps the record of
// what's sent, though a file may add to it. So the printer never holds a signature that differs
// from the plan's, or bills it differently.
pub proof fn what_has_gone_is_fixed(before: Book, after: Plan, at: Size) {
  require after.sent.size >= before.sent.size and after.sent[..before.sent.size] == before.sent
  require may_become(before, after)
  require at < before.signatures and before.is_sent(at + 1)

  spec was = signatures.fold(before)[at]
  claim at < after.signatures
  spec now = signatures.fold(after)[at]
  claim every i in 0..16 { is_same_page(before, was.pages[i], after, now.pages[i]) }
  claim now.is_sent and now.shipment == was.shipment and now.ink == was.ink
  claim after.deadline(now.shipment) == before.deadline(was.shipment)
  claim after.paper == before.paper and after.copies == before.copies
  claim bill.signature_cost(after, now) == bill.signature_cost(before, was)

  prove clashes.first_change(before, after) is none
  prove every i in 0..16 { is_same_page(before, was.pages[i], after, now.pages[i]) } by {
    prove content(after, 16 * at + i + 1) == content(before, 16 * at + i + 1)
  }
}

pub proof fn the_final_shipment_fixes_the_book(before: Book, after: Plan) {
  require after.sent == before.sent and may_become(before, after) and before.is_all_sent()
  claim after.signatures == before.signatures
    and after.binding == before.binding
    and after.delivery == before.delivery
}
