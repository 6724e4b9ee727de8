// Reads a signature as the map shows it: which sections are in it, and which of them set its
// deadline and its ink.
import ./plan { Plan, Section }
import ./printer { Shipment }
import ./signatures { Page, Signature }

// Neighboring pages of one signature that belong to the same section, or to none.
pub data Run { key first_page: Int, section: Section?, pages: List<Page>, is_sent: Bool }

pub fn Run.is_late(self, plan: Plan) -> Bool {
  not @is_sent and not signatures.can_meet(plan, @pages, :final)
}

pub fn within(plan: Plan, signature: Signature) -> List<Run> {
  var runs = List<Run>()
  for at, page in signature.pages {
    if at == 0 or signature.pages[at - 1].section != page.section {
      section = page.section.map(position => copy plan.sections[position])
      runs.push(Run { first_page: page.number, section, pages: [], is_sent: signature.is_sent })
    }

    runs[runs.size - 1].pages.push(page)
  }

  runs
}

// The runs that make a signature late, or else keep it from the open shipment before its own.
pub fn holding_back(plan: Plan, signature: Signature) -> List<Run> {
  if signature.is_sent { return [] }
  missed = Shipment.all.last_where(
    shipment => plan.is_open(shipment) and not signatures.can_meet(plan, signature.pages, shipment)
  ) else return []
  within(plan, signature).filter(run => not signatures.can_meet(plan, run.pages, missed))
}

// The pages that are paid for in color without using it.
pub fn unused_color(signature: Signature) -> Int {
  signature.pages.count(page => page.ink != signature.ink)
}
