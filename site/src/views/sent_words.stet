// Puts what has been sent, and what clashes with it, into words.
import ../rules/calendar { short_date }
import ../rules/changes { Decision }
import ../rules/clashes { Clash }
import ../rules/plan { Plan }
import ../rules/printer { Shipment }
import ../rules/shipping
import ./words

// Gives "signature 7", "signatures 5, 6 and 7" or "no signatures".
pub fn signatures(numbers: [Int]) -> Text {
  if numbers.is_empty() { return "no signatures" }
  noun = if numbers.size == 1 { "signature" } else { "signatures" }
  "{noun} {words.listed(numbers.map(number => "{number}"))}"
}

// Names the sent signatures or the shipment in the way.
pub fn blocker(before: Plan, clash: Clash) -> Text {
  match clash {
    :pages(numbers) => "sent {signatures(numbers)}"
    :choice(:paper) | :choice(:copies) => "sent {signatures(shipping.sent_numbers(before))}"
    :choice(_) | :too_early => {
      last = before.last_sent() else panic("nothing has been sent")
      "the {last.name} shipment, sent {short_date(before.deadline(last))}"
    }
  }
}

pub fn reason(after: Plan, clash: Clash) -> Text {
  match clash {
    :pages(_) => "Each page that has gone must stay in the book as it was printed: the same page of the same section, in the same ink, or blank."
    :choice(decision) => "The {subject(decision)} can no longer change."
    :too_early => {
      next = after.next_shipment() else Shipment.final
      "The {next.name} shipment would be due {short_date(after.deadline(next))}, and has to come after it."
    }
  }
}

table subject(decision: Decision) -> Str {
  :paper      => "paper"
  :copies     => "number of copies"
  :page_count => "page count"
  :binding    => "binding"
  :delivery   => "delivery week"
  else        => "choice"
}
