// A plan is the teacher's choices and nothing else. Everything else is worked out from it.
import json { Json }
import ./calendar { Day }
import ./printer { Binding, Copies, Delivery, Ink, Paper, Shipment, SignatureCount }

pub type Name = Text where 1 <= it.size <= 160
pub type Pages = Int where 1 <= it <= printer.max_pages, "A section has from 1 to 192 pages."

// In whole dollars. The limit is well above the cost of the dearest book that the printer makes.
pub type Budget = Int where 0 <= it <= 999_999, "Enter whole dollars, up to 999,999."

pub data Section { key id: Int, name: Name, pages: Pages, ink: Ink, photos_on: Day }

pub data Plan {
  signatures: SignatureCount,
  paper: Paper,
  binding: Binding,
  copies: Copies,
  delivery: Delivery,
  budget: Budget,
  sections: List<Section>,
}

pub Section is Json
pub Plan is Json

// The first day on which the section's pages could go to the printer.
pub fn Section.ready_on(self) -> Int { @photos_on + printer.layout_days }

pub fn Plan.page_count(self) -> Int { @signatures * printer.signature_pages }

pub fn Plan.pages_used(self) -> Int { @sections.sum(section => section.pages) }

// This is negative if the sections don't fit.
pub fn Plan.pages_left(self) -> Int { @page_count() - @pages_used() }

// How many pages are blank, if that's a signature's worth or more, and so probably money wasted.
pub fn Plan.blank_pages_to_warn_of(self) -> Int? {
  spec blank = 16 * @signatures - @sections.sum(section => section.pages)
  claim if blank >= 16 { result == blank } else { result is none }

  if @pages_left() >= printer.signature_pages { @pages_left() } else { none }
}

pub fn Plan.spine(self) -> Int { @signatures * @paper.thickness }

pub fn Plan.budget_cents(self) -> Int { @budget * 100 }

pub fn Plan.section(self, id: Int) -> Section? {
  @sections.first_where(section => section.id == id)
}

// The weeks that the printer needs between the final shipment and delivery.
pub fn Plan.lead_weeks(self) -> Int {
  @binding.weeks + @paper.drying_weeks + (if @copies > printer.long_run { 1 } else { 0 })
}

pub fn Plan.deadline(self, shipment: Shipment) -> Day {
  // No pages are ever due so late that there's no time to bind them.
  claim result + 7 * @binding.weeks <= @delivery.monday

  // The final shipment leaves just the time to bind, a week for silk to dry, and a week for a run
  // of over 600. The others are due 11, 7 and 3 weeks before it.
  claim @delivery.monday - result
    == 7 * @binding.weeks
      + (if @paper == :silk { 7 } else { 0 })
      + (if @copies > 600 { 7 } else { 0 })
      + 7 * (match shipment {
        :first => 11
        :second => 7
        :third => 3
        :final => 0
      })

  @delivery.monday - 7 * (@lead_weeks() + shipment.weeks_early)
}
