// Sets each section's photographs against the deadline that it has to meet.
import ./plan { Plan, Section }
import ./printer { Shipment }
import ./signatures

// `shipment` takes the next of the section's pages to go, or took the first if they have all gone.
// `slack` is how many days its photographs could slip and still make that. It's negative if they're
// late already, and none if there's nothing left to send.
pub data Track { section: Section, shipment: Shipment, slack: Int? }

pub fn Track.is_late(self) -> Bool { @slack is some(days) and days < 0 }

// Gives the sections in the order that they're photographed.
pub fn tracks(plan: Plan) -> List<Track> {
  folded =
    signatures.fold(plan).sorted_by(signature => (signature.is_sent, Int(signature.shipment)))
  var found = List<Track>()
  for at, section in plan.sections {
    first = folded.find_where(signature => signature.pages.any(page => page.section == at))
      else panic("the section isn't in the book")
    shipment = folded[first].shipment
    slack: Int? = if folded[first].is_sent {
      none
    } else {
      plan.deadline(shipment) - section.ready_on()
    }

    found.push(Track { section, shipment, slack })
  }

  found.sorted_by(track => track.section.photos_on)
}

// Whether a change of week has brought an open deadline to within a fortnight of a sent one.
pub fn is_crowded(plan: Plan) -> Bool {
  [Shipment.second, :third, :final].any(
    shipment => plan.deadline(shipment) - plan.deadline(Shipment.all[Int(shipment) - 1]) <= 14
  )
}

// How far along the timeline a day is. It starts four weeks before the first deadline, and anything
// earlier sits at its start.
pub fn percent(plan: Plan, when: Int) -> F64 {
  start = plan.deadline(:first) - 28
  last_photos = plan.sections.map(section => section.photos_on).max() else 0
  end = max(plan.delivery.monday, last_photos) + 10
  F64(max(when - start, 0)) * 100.0 / F64(end - start)
}
