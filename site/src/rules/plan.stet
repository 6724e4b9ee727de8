// A plan is the teacher's choices and her record of what has gone to the printer. Everything else
// is worked out from it.
import json { Json }
import unicode
import ./calendar { Day }
import ./printer { Binding, Copies, Delivery, Ink, Paper, Shipment, SignatureCount }

pub const max_name_length = 40

// A name has two limits. Hers is `max_name_length` characters, which `is_good_name` checks. This
// one is in bytes, with room for 40 characters of four bytes each. It's part of the saved format,
// which can't be narrowed, so a rule about names goes in `is_good_name`.
pub type Name = Text where 1 <= it.size <= 160
pub type Pages = Int where 1 <= it <= printer.max_pages, "A section has from 1 to 192 pages."

// In whole dollars. The limit is well above the cost of the dearest book that the printer makes.
pub type Budget = Int where 0 <= it <= 999_999, "Enter whole dollars, up to 999,999."

pub data Section { key id: Int, name: Name, pages: Pages, ink: Ink, photos_on: Day }

// A shipment that has gone, with the numbers of the signatures that were in it.
pub data Sending { on: Day, signatures: List<Int> }

// Shipments go in order, so `sent` has the first one, then the second, as far as she has got.
pub data Plan {
  signatures: SignatureCount,
  paper: Paper,
  binding: Binding,
  copies: Copies,
  delivery: Delivery,
  budget: Budget,
  sections: List<Section>,
  sent: List<Sending> = [],
}

pub Section is Json
pub Sending is Json
pub Plan is Json

// The form takes just these names, and a Book holds no other.
pub fn is_good_name(name: Str) -> Bool {
  not unicode.trim(name).is_empty() and name.char_count() <= max_name_length
}

// The first day on which the section's pages could go to the printer.
pub fn Section.ready_on(self) -> Int { @photos_on + printer.layout_days }

pub fn Plan.page_count(self) -> Int { @signatures * printer.signature_pages }

pub fn Plan.pages_used(self) -> Int { @sections.sum(section => section.pages) }

// This is negative if the sections don't fit.
pub fn Plan.pages_left(self) -> Int { @page_count() - @pages_used() }

// How many pages are blank, if that's a signature's worth or more, and so probably money wasted.
pub fn Plan.blank_pages_to_warn_of(self) -> Int? {
  spec blank = 16 * @signatures - @sections.sum(section => section.pages)
  claim if blank >= 16 { result == blank } else { result is none }

  if @pages_left() >= printer.signature_pages { @pages_left() } else { none }
}

pub fn Plan.spine(self) -> Int { @signatures * @paper.thickness }

pub fn Plan.budget_cents(self) -> Int { @budget * 100 }

pub fn Plan.position_of(self, id: Int) -> Size? {
  @sections.find_where(section => section.id == id)
}

pub fn Plan.section(self, id: Int) -> Section? { @sections[try @position_of(id)] }

// This is for an id that came from this plan, as those in its problems do.
pub fn Plan.known_section(self, id: Int) -> read Section {
  @sections[@position_of(id) else panic("no section has this id")]
}

// The id of the section that follows this one, if any does.
pub fn Plan.next_after(self, id: Int) -> Int? { @sections.get((try @position_of(id)) + 1)?.id }

// A shipment is open until it has been sent.
pub fn Plan.is_open(self, shipment: Shipment) -> Bool { Int(shipment) >= @sent.size }

pub fn Plan.sending(self, shipment: Shipment) -> read Sending? { @sent.get(Int(shipment)) }

pub fn Plan.is_all_sent(self) -> Bool { not @is_open(:final) }

pub fn Plan.next_shipment(self) -> Shipment? { Shipment.all.get(@sent.size) }

pub fn Plan.last_sent(self) -> Shipment? { Shipment.all.get(@sent.size - 1) }

// The shipment that the signature with this number went in, if it has gone.
pub fn Plan.sent_in(self, number: Int) -> Shipment? {
  Shipment.all.get(try @sent.find_where(sending => sending.signatures.has(number)))
}

pub fn Plan.is_sent(self, number: Int) -> Bool { @sent_in(number) is not none }

// The weeks that the printer needs between the final shipment and delivery.
pub fn Plan.lead_weeks(self) -> Int {
  @binding.weeks + @paper.drying_weeks + (if @copies > printer.long_run { 1 } else { 0 })
}

// A shipment that has gone keeps its date for good.
pub fn Plan.deadline(self, shipment: Shipment) -> Day {
  claim if @is_open(shipment) {
    result == @counted_back(shipment)
  } else {
    result == @sent[Int(shipment)].on
  }

  @sending(shipment)?.on else @counted_back(shipment)
}

// The deadline that the delivery week gives a shipment, for as long as it's open.
pub fn Plan.counted_back(self, shipment: Shipment) -> Day {
  // No pages are ever due so late that there's no time to bind them.
  claim result + 7 * @binding.weeks <= @delivery.monday

  // So a shipment that she sends is never refused later as too early.
  claim result >= shipment.earliest

  // The final shipment leaves just the time to bind, a week for silk to dry, and a week for a run
  // of over 600. The others are due 11, 7 and 3 weeks before it.
  claim @delivery.monday - result
    == 7 * @binding.weeks
      + (if @paper == :silk { 7 } else { 0 })
      + (if @copies > 600 { 7 } else { 0 })
      + 7 * (match shipment {
        :first => 11
        :second => 7
        :third => 3
        :final => 0
      })

  @delivery.monday - 7 * (@lead_weeks() + shipment.weeks_early)
}
