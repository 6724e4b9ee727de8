// The printer's rules and prices, drawn from the tables that the planner goes by.
import ../rules/calendar { short_date }
import ../rules/money { dollars }
import ../rules/printer { Binding, Delivery, Ink, Paper, Shipment }
import ./text_table { Row, TextTable, row }
import ./words { listed, millimeters }

pub view Terms() {
  earlier =
    Shipment.all.filter(shipment => shipment != :final).map(shipment => "{shipment.weeks_early}")

  <div class="terms stack">
    <h3>"Marlowe & Finch, Printers"</h3>
    <ul>
      <li>
        "A signature is one sheet, folded into {printer.signature_pages} pages. One late page holds all of it back, and one color page makes all of it color."
      </li>
      <li>
        "Photographs must exist {printer.layout_days} days before their deadline, to leave time for layout."
      </li>
      <li>
        "The final shipment is due ahead of delivery by the time for binding and drying, and a week more for over {printer.long_run} copies. The others are due {listed(earlier)} weeks before it."
      </li>
      <li>
        "Each signature is promised for the earliest open shipment that it can meet. The final one takes only a few, at {dollars(printer.rush_fee)} extra each."
      </li>
      <li>
        "A page that has been sent can't change. The first signature to go fixes the paper and the copies, and the final shipment fixes the page count, the binding and the delivery week."
      </li>
    </ul>
    <TextTable
      label="Bindings"
      headings={[
        "Binding", "Setup", "Per copy", "Weeks", "Final signatures", "Spine", "Fewest copies",
      ]}
      rows={Binding.all.map(binding_row)}
    />
    <TextTable
      label="Papers"
      headings={["Paper", "Per sheet", "Folded thickness", "Weeks to dry"]}
      rows={Paper.all.map(paper_row)}
    />
    <TextTable
      label="Inks"
      headings={["Ink", "Plates per signature", "Per sheet"]}
      rows={Ink.all.map(ink => row([ink.label, dollars(ink.plates), dollars(ink.price)]))}
    />
    <TextTable
      label="Deliveries"
      headings={["Delivery week", "Freight or mailing"]}
      rows={Delivery.all.map(week => row([short_date(week.monday), dollars(week.freight)]))}
    />
  </div>
}

fn binding_row(binding: Binding) -> Row {
  row([
    binding.label,
    dollars(binding.setup),
    dollars(binding.price),
    "{binding.weeks}",
    "{binding.final_room}",
    "{words.tenths(binding.min_spine)}–{millimeters(binding.max_spine)}",
    "{binding.min_run}",
  ])
}

fn paper_row(paper: Paper) -> Row {
  row([paper.label, dollars(paper.price), millimeters(paper.thickness), "{paper.drying_weeks}"])
}
