// Sending a shipment, and taking that back.
import ./plan { Plan, Sending }
import ./printer { Shipment }
import ./signatures { Signature, fold }

// The signatures that are promised for a shipment, or went in it.
pub fn load(folded: [Signature], shipment: Shipment) -> List<Signature> {
  folded.filter(signature => signature.shipment == shipment)
}

pub fn sent_numbers(plan: Plan) -> List<Int> {
  claim every number in result { 1 <= number <= plan.signatures and plan.is_sent(number) }
  claim every number in 1..=plan.signatures { result.has(number) or not plan.is_sent(number) }

  var sent = List<Int>()
  for number in 1..=plan.signatures {
    if plan.is_sent(number) { sent.push(number) }
  }

  sent
}

// A reason why the final shipment can't go. The lists are of signatures' numbers.
pub type Holdup = left_behind(List<Int>) | late(List<Int>) | too_many(Int)

// What stops the next shipment from going without the `unfinished` signatures.
pub fn holdups(plan: Plan, unfinished: [Int]) -> List<Holdup> {
  if plan.next_shipment() != :final { return [] }
  waiting = load(fold(plan), :final)
  left_behind = numbers(waiting).filter(number => unfinished.has(number))
  late = numbers(waiting.filter(signature => signature.is_late))

  var found = List<Holdup>()
  if not left_behind.is_empty() { found.push(:left_behind(left_behind)) }
  if not late.is_empty() { found.push(:late(late)) }
  if waiting.size > plan.binding.final_room { found.push(:too_many(waiting.size)) }
  found
}

fn numbers(folded: [Signature]) -> List<Int> { folded.map(signature => signature.number) }

// The plan once its earliest open shipment has gone, or none if that can't go.
pub fn after_sending(plan: Plan, unfinished: [Int]) -> Plan? {
  spec folded = fold(plan)

  // Any shipment but the final one can go. That needs all that's left, on time and within its
  // limit.
  claim (result is not none)
    == (plan.sent.size < 3
      or (plan.sent.size == 3
        and (every one in folded {
          one.shipment != :final or not (one.is_late or unfinished.has(one.number))
        })
        and folded.count(one => one.shipment == :final) <= plan.binding.final_room))

  // It closes that shipment on its deadline, with the signatures that she left ticked, and no more.
  claim if result is some(after) and plan.next_shipment() is some(next) {
    after == Plan { ..plan, sent: after.sent }
      and after.sent.size == plan.sent.size + 1
      and after.sent[..plan.sent.size] == plan.sent
      and after.sent[plan.sent.size].on == plan.deadline(next)
      and every one in folded {
        after.sent[plan.sent.size].signatures.has(one.number)
          == (one.shipment == next and not unfinished.has(one.number))
      }
  }

  shipment = try plan.next_shipment()
  if not holdups(plan, unfinished).is_empty() { return none }
  going = numbers(load(fold(plan), shipment)).filter(number => not unfinished.has(number))
  Plan { ..plan, sent: plan.sent + [Sending { on: plan.deadline(shipment), signatures: going }] }
}

// The plan with its latest sent shipment open again, or none if nothing has been sent.
pub fn after_reopening(take plan: Plan) -> Plan? {
  spec sent = old plan.sent
  claim (result is none) == sent.is_empty()
  claim if result is some(after) {
    after == Plan { ..old plan, sent: after.sent } and after.sent == sent[..sent.size - 1]
  }

  _ = try plan.sent.pop()
  plan
}

// The earliest open shipment whose deadline was before today.
pub fn overdue(plan: Plan, today: Int) -> Shipment? {
  claim every shipment: Shipment {
    if plan.is_open(shipment) and plan.deadline(shipment) < today {
      result is some(named) and Int(named) <= Int(shipment)
    }
  }

  claim if result is some(named) { plan.is_open(named) and plan.deadline(named) < today }

  Shipment.all.first_where(shipment => plan.is_open(shipment) and plan.deadline(shipment) < today)
}

// Whether every shipment, sent or open, falls after the one before it.
pub fn are_in_order(plan: Plan) -> Bool {
  plan.deadline(:first) < plan.deadline(:second) < plan.deadline(:third) < plan.deadline(:final)
}

// Whether the plan's record of what's sent is one that she could have made.
pub fn is_possible(plan: Plan) -> Bool {
  plan.sent.size <= Shipment.all.size
    and are_in_order(plan)
    and Shipment.all.all(shipment => plan.is_open(shipment) or could_have_gone(plan, shipment))
    and (plan.is_open(:final) or could_be_finished(plan))
}

// It went on a Monday when it could have been due, and lists in order signatures that are in the
// book and hadn't gone before.
fn could_have_gone(plan: Plan, shipment: Shipment) -> Bool {
  sending = plan.sent[Int(shipment)]
  (plan.delivery.monday - sending.on) % 7 == 0
    and sending.on >= shipment.earliest
    and sending.signatures == every_number(plan).filter(number => plan.sent_in(number) == shipment)
}

fn could_be_finished(plan: Plan) -> Bool {
  every_number(plan).all(number => plan.is_sent(number))
    and plan.sent[Int(Shipment.final)].signatures.size <= plan.binding.final_room
    and plan.deadline(:final) == plan.counted_back(:final)
}

fn every_number(plan: Plan) -> List<Int> { List.filled_by(plan.signatures, at => at + 1) }
