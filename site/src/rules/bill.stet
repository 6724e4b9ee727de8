// What the printer charges for a plan.
import ./plan { Plan }
import ./printer { Ink }
import ./signatures { Signature }

pub type Charge = plates(Ink) | printing(Ink) | paper | rush | cover | binding | freight
pub data Line { charge: Charge, quantity: Int, price: Int }

pub fn Line.amount(self) -> Int { @quantity * @price }

pub fn signature_cost(plan: Plan, signature: Signature) -> Int {
  rush = if signature.shipment == :final { printer.rush_fee } else { 0 }
  signature.ink.plates + plan.copies * signature.ink.price + plan.copies * plan.paper.price + rush
}

// What the book costs apart from its signatures.
pub fn finishing_cost(plan: Plan) -> Int {
  plan.binding.setup + plan.copies * plan.binding.price + plan.delivery.freight
}

pub fn total(plan: Plan, folded: [Signature]) -> Int {
  folded.sum(signature => signature_cost(plan, signature)) + finishing_cost(plan)
}

pub fn cost_of(plan: Plan) -> Int { total(plan, signatures.fold(plan)) }

pub fn itemize(plan: Plan, folded: [Signature]) -> List<Line> {
  // The bill goes by the kind of work and the map goes by signature, but they agree to the cent.
  claim result.sum(line => line.amount()) == total(plan, folded)

  proof costs_add_up(plan, folded)
  color = folded.count(signature => signature.ink == :color)
  black = folded.count(signature => signature.ink == :black)
  rushed = folded.count(signature => signature.shipment == :final)
  [
    Line { charge: :plates(:color), quantity: color, price: Ink.color.plates },
    Line { charge: :printing(:color), quantity: color * plan.copies, price: Ink.color.price },
    Line { charge: :plates(:black), quantity: black, price: Ink.black.plates },
    Line { charge: :printing(:black), quantity: black * plan.copies, price: Ink.black.price },
    Line { charge: :paper, quantity: folded.size * plan.copies, price: plan.paper.price },
    Line { charge: :rush, quantity: rushed, price: printer.rush_fee },
    Line { charge: :cover, quantity: 1, price: plan.binding.setup },
    Line { charge: :binding, quantity: plan.copies, price: plan.binding.price },
    Line { charge: :freight, quantity: 1, price: plan.delivery.freight },
  ]
}

proof fn costs_add_up(plan: Plan, folded: [Signature]) {
  spec color = folded.count(signature => signature.ink == :color)
  spec black = folded.count(signature => signature.ink == :black)
  claim folded.sum(signature => signature_cost(plan, signature))
    == color * Ink.color.plates
      + color * plan.copies * Ink.color.price
      + black * Ink.black.plates
      + black * plan.copies * Ink.black.price
      + folded.size * plan.copies * plan.paper.price
      + folded.count(signature => signature.shipment == :final) * printer.rush_fee

  if folded.size > 0 { costs_add_up(plan, folded[..folded.size - 1]) }
}
