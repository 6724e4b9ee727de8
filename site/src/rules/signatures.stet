// Pours the sections onto pages, folds the pages into signatures, and gives each a shipment.
import ./plan { Plan, Section }
import ./printer { Ink, Shipment, signature_pages }

// `section` is a position in the plan's sections. It's none for a page that's left over, which is
// printed blank for autographs and so waits for nothing.
pub data Page { key number: Int, section: Size? = none, ink: Ink = :black, ready_on: Int = 0 }

// A late signature misses every deadline. It's counted in the final shipment, its last chance.
pub data Signature {
  key number: Int,
  pages: List<Page>,
  ink: Ink,
  shipment: Shipment,
  is_late: Bool,
  is_sent: Bool,
}

// The number of pages that come before the section at this position.
pub fn pages_before(plan: Plan, position: Size) -> Int {
  require position <= plan.sections.size

  plan.sections[..position].sum(section => section.pages)
}

pub data Placed { section: Section, first_page: Int }

pub fn placed(plan: Plan, id: Int) -> Placed? {
  at = try plan.position_of(id)
  Placed { section: plan.sections[at], first_page: pages_before(plan, at) + 1 }
}

// The numbers of those of a section's pages that haven't gone to the printer.
pub fn unsent_pages(plan: Plan, found: Placed) -> List<Int> {
  List
    .filled_by(found.section.pages, offset => found.first_page + offset)
    .filter(number => not plan.is_sent((number - 1) / signature_pages + 1))
}

// Whether every page of the section with this id has been sent.
pub fn has_gone(plan: Plan, id: Int) -> Bool {
  claim result
    == (not plan.sent.is_empty() and every at in 0..plan.sections.size {
      plan.sections[at].id != id
        or every index in pages_before(plan, at)..pages_before(plan, at) + plan.sections[at].pages {
          plan.is_sent(index / 16 + 1)
        }
    })

  if plan.sent.is_empty() { return false }
  for at, section in plan.sections {
    if section.id == id and not are_all_sent(plan, pages_before(plan, at), section.pages) {
      return false
    }
  }

  true
}

fn are_all_sent(plan: Plan, skipped: Int, count: Int) -> Bool {
  claim result == every index in skipped..skipped + count { plan.is_sent(index / 16 + 1) }

  for index in skipped..skipped + count {
    if not plan.is_sent(index / signature_pages + 1) { return false }
  }

  true
}

// Whether a page has what the plan puts at its number.
pub spec fn is_placed(plan: Plan, page: Page) -> Bool {
  match page.section {
    some(at) => at < plan.sections.size
      and pages_before(plan, at) < page.number <= pages_before(plan, at) + plan.sections[at].pages
      and page.ink == plan.sections[at].ink
      and page.ready_on == plan.sections[at].photos_on + printer.layout_days
    none => page.number > plan.pages_used() and page.ink == :black and page.ready_on == 0
  }
}

spec fn are_placed(plan: Plan, pages: [Page]) -> Bool {
  every i in 0..pages.size { pages[i].number == i + 1 and is_placed(plan, pages[i]) }
}

// Lists the sections' pages, and then blank ones until the book is full.
fn lay_out(plan: Plan) -> List<Page> {
  claim result.size >= plan.page_count()
  claim are_placed(plan, result)

  var pages = List<Page>()
  for at, section in plan.sections {
    invariant pages.size == pages_before(plan, at) and are_placed(plan, pages)

    (ink, ready_on) = (section.ink, section.ready_on())
    for done in 0..section.pages {
      invariant pages.size == pages_before(plan, at) + done and are_placed(plan, pages)

      pages.push(Page { number: pages.size + 1, section: at, ink, ready_on })
    }
  }

  while pages.size < plan.page_count() { pages.push(Page { number: pages.size + 1 }) }

  pages
}

pub fn can_meet(plan: Plan, pages: [Page], shipment: Shipment) -> Bool {
  deadline = plan.deadline(shipment)
  pages.all(page => page.ready_on <= deadline)
}

// The printer's rules for one signature.
pub spec fn is_scheduled(plan: Plan, signature: Signature) -> Bool {
  // One color page makes it all color.
  (signature.ink == :color) == (any page in signature.pages { page.ink == :color })
    and signature.is_sent == plan.is_sent(signature.number)
    and if signature.is_sent {
      // One that has gone stays in its shipment, and is never late.
      plan.sent_in(signature.number) == signature.shipment and not signature.is_late
    } else {
      is_promised(plan, signature)
    }
}

spec fn is_promised(plan: Plan, signature: Signature) -> Bool {
  // One late page holds it all back. It's also too late once the final shipment has gone.
  signature.is_late
      == (plan.is_all_sent()
        or any page in signature.pages { page.ready_on > plan.deadline(:final) })
    // A late one counts toward the final shipment.
    and (not signature.is_late or signature.shipment == :final)
    // Otherwise it's promised for the earliest open shipment that all its pages can meet.
    and (signature.is_late
      or (plan.is_open(signature.shipment) and can_meet(plan, signature.pages, signature.shipment)))
    and every other: Shipment {
      if plan.is_open(other) and Int(other) < Int(signature.shipment) {
        not can_meet(plan, signature.pages, other)
      }
    }
}

fn schedule(plan: Plan, number: Int, pages: [Page]) -> Signature {
  claim result.number == number and result.pages == pages
  claim is_scheduled(plan, result)

  gone = plan.sent_in(number)
  earliest = if gone is not none {
    gone
  } else {
    Shipment.all.first_where(shipment => plan.is_open(shipment) and can_meet(plan, pages, shipment))
  }

  ink: Ink = if pages.any(page => page.ink == :color) { :color } else { :black }
  Signature {
    number,
    pages,
    ink,
    shipment: earliest else :final,
    is_late: earliest is none,
    is_sent: gone is not none,
  }
}

pub fn fold(plan: Plan) -> List<Signature> {
  claim result.size == plan.signatures

  // Every page belongs to exactly one signature: the first has pages 1 to 16, and so on.
  claim every i in 0..result.size {
    result[i].number == i + 1
      and result[i].pages.size == 16
      and every j in 0..16 { result[i].pages[j].number == 16 * i + j + 1 }
  }

  claim every signature in result {
    every page in signature.pages { is_placed(plan, page) }
  }

  claim every signature in result { is_scheduled(plan, signature) }

  pages = lay_out(plan)
  var folded = List<Signature>()
  for i in 0..plan.signatures {
    folded.push(schedule(plan, i + 1, pages[i * signature_pages..(i + 1) * signature_pages]))
  }

  folded
}
