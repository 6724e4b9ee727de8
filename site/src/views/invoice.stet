// The itemized bill, set against the budget.
import ../desk
import ../rules/bill { Charge }
import ../rules/calendar { short_date }
import ../rules/money
import ../rules/plan { Plan }
import ./text_table { TextTable, row }

pub view Invoice() {
  live lines = bill.itemize(desk.plan, desk.folded).filter(line => line.quantity > 0)
  live left = desk.plan.budget_cents() - desk.cost

  <div class="invoice">
    <TextTable
      label="The bill"
      headings={["Item", "Quantity", "Each", "Amount"]}
      rows={@lines.map(line => row([
        item(desk.plan, line.charge),
        line.quantity.with_commas(),
        money.exact(line.price),
        money.exact(line.amount()),
      ]))}
    />
    <dl>
      <div class="total"><dt>"Total"</dt><dd>{money.exact(desk.cost)}</dd></div>
      <div><dt>"Budget"</dt><dd>{money.exact(desk.plan.budget_cents())}</dd></div>
      <div class={if @left < 0 { "over" } else { "under" }}>
        <dt>
          if @left < 0 { "Over budget by" } else { "Left to spend" }
        </dt>
        <dd>{money.exact(@left.abs())}</dd>
      </div>
      <div>
        <dt>"Price per copy to break even"</dt>
        <dd>{money.exact(desk.cost.ceil_div(desk.plan.copies))}</dd>
      </div>
    </dl>
  </div>
}

fn item(plan: Plan, charge: Charge) -> Text {
  match charge {
    :plates(ink) => "{ink.label} plates"
    :printing(ink) => "{ink.label} printing"
    :paper => "Paper, {plan.paper.label}"
    :rush => "Rush on final signatures"
    :cover => "Cover setup"
    :binding => "Binding, {plan.binding.name}"
    :freight if plan.delivery.is_after_school() =>
      "Mailing, week of {short_date(plan.delivery.monday)}"
    :freight => "Freight, week of {short_date(plan.delivery.monday)}"
  }
}
