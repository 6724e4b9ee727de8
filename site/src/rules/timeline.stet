// Sets each section's photographs against the deadline that it has to meet.
import ./plan { Plan, Section }
import ./printer { Shipment }
import ./signatures

// `shipment` takes the first of the section's pages to go. `slack` is how many days its
// photographs could slip and still make that, and is negative if they're late already.
pub data Track { section: Section, shipment: Shipment, slack: Int }

// Gives the sections in the order that they're photographed.
pub fn tracks(plan: Plan) -> List<Track> {
  folded = signatures.fold(plan).sorted_by(signature => Int(signature.shipment))
  var found = List<Track>()
  for at, section in plan.sections {
    first = folded.find_where(signature => signature.pages.any(page => page.section == at))
      else panic("the section isn't in the book")
    shipment = folded[first].shipment
    found.push(Track { section, shipment, slack: plan.deadline(shipment) - section.ready_on() })
  }

  found.sorted_by(track => track.section.photos_on)
}

// How far along the timeline a day is. It starts four weeks before the first deadline, and anything
// earlier sits at its start.
pub fn percent(plan: Plan, when: Int) -> F64 {
  start = plan.deadline(:first) - 28
  last_photos = plan.sections.map(section => section.photos_on).max() else 0
  end = max(plan.delivery.monday, last_photos) + 10
  F64(max(when - start, 0)) * 100.0 / F64(end - start)
}
