// Finds the ways in which going from one plan to another would change what has gone to the printer.
import ./changes { Decision }
import ./plan { Plan }
import ./printer { Ink, signature_pages }
import ./shipping
import ./signatures { pages_before }

// `too_early` is an open shipment that's due no later than the last sent one went.
pub type Clash = choice(Decision) | too_early | pages(signatures: List<Int>)

// Whatever `before` records as sent, `after` does too.
pub fn between(before: Plan, after: Plan) -> List<Clash> {
  var found = apart_from_pages(before, after)
  changed = changed_signatures(before, after)
  if not changed.is_empty() { found.push(:pages(changed)) }
  found
}

// This stops at the first clash, which suits a search.
pub fn are_any(before: Plan, after: Plan) -> Bool {
  claim result == not between(before, after).is_empty()

  not before.sent.is_empty()
    and (first_change(before, after) is not none or not apart_from_pages(before, after).is_empty())
}

pub fn apart_from_pages(before: Plan, after: Plan) -> List<Clash> {
  if before.sent.is_empty() { return [] }

  var found = changed_choices(before, after).map(decision => Clash.choice(decision))
  if not shipping.are_in_order(after) { found.push(:too_early) }
  found
}

// The sent signatures that are named as being in the way are just those that would change.
fn changed_signatures(before: Plan, after: Plan) -> List<Int> {
  claim every number in result {
    1 <= number <= before.signatures and before.is_sent(number) and not stays(before, after, number)
  }

  claim every number in 1..=before.signatures {
    result.has(number) or not before.is_sent(number) or stays(before, after, number)
  }

  shipping.sent_numbers(before).filter(number => first_change_in(before, after, number) is not none)
}

fn changed_choices(before: Plan, after: Plan) -> List<Decision> {
  var changed = List<Decision>()
  if not shipping.sent_numbers(before).is_empty() {
    if after.paper != before.paper { changed.push(:paper) }
    if after.copies != before.copies { changed.push(:copies) }
  }

  if before.is_all_sent() {
    if after.signatures != before.signatures { changed.push(:page_count) }
    if after.binding != before.binding { changed.push(:binding) }
    if after.delivery != before.delivery { changed.push(:delivery) }
  }

  changed
}

// The first sent page that would be different, or out of the book.
pub fn first_change(before: Plan, after: Plan) -> Int? {
  claim (result is none) == every signature in 1..=before.signatures {
    not before.is_sent(signature) or stays(before, after, signature)
  }

  for signature in 1..=before.signatures {
    if before.is_sent(signature) and first_change_in(before, after, signature) is some(page) {
      return page
    }
  }

  none
}

spec fn stays(before: Plan, after: Plan, signature: Int) -> Bool {
  signature <= after.signatures and every page in 16 * signature - 15..=16 * signature {
    content(after, page) == content(before, page)
  }
}

// The first page of this signature that would be different, or out of the book.
fn first_change_in(before: Plan, after: Plan, signature: Int) -> Int? {
  claim (result is none) == stays(before, after, signature)

  for page in (signature - 1) * signature_pages + 1..=signature * signature_pages {
    if signature > after.signatures or content(after, page) != content(before, page) { return page }
  }

  none
}

// What's printed on a page: the `nth` page of a section, in an ink.
pub data Content { section_id: Int, nth: Int, ink: Ink }

// Gives none for a blank page.
pub fn content(plan: Plan, page: Int) -> Content? {
  claim every at in 0..plan.sections.size {
    spec nth = page - pages_before(plan, at)
    if 1 <= nth <= plan.sections[at].pages {
      result is some(found)
        and found.section_id == plan.sections[at].id
        and found.nth == nth
        and found.ink == plan.sections[at].ink
    }
  }

  claim if page >= 1 { (result is none) == (page > plan.pages_used()) }

  var passed = 0
  for section in plan.sections {
    if page <= passed + section.pages {
      return Content { section_id: section.id, nth: page - passed, ink: section.ink }
    }

    passed += section.pages
  }

  none
}
