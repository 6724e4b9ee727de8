// A small table of text, whose rows stay in the order that they're given.
import fields
import extra/data_table

pub data Row { id: Text, cells: List<Text> }
pub Row is fields.Fields

// The first cell has to tell the row from the others.
pub fn row(cells: List<Text>) -> Row { Row { id: cells[0], cells } }

// If it `has_figures`, every column after the first is aligned for numbers.
pub view TextTable(label: Str, headings: List<Text>, rows: List<Row>, has_figures: Bool = true) {
  live columns = List.filled_by(
    headings.size,
    at => data_table.column(
      headings[at],
      headings[at],
      numeric: has_figures and at > 0,
      cell_class: "wrap",
      has_data: false,
    ),
  )
  live table =
    data_table.table(rows, line => line.id, @columns, data_table.Query { page_size: 100 })

  <data_table.Table class="text-table" table={@table} label={label} cards={false}>
    view cell(line, heading) {
      if headings.find(heading) is some(at) { {line.cells[at]} }
    }
  </data_table.Table>
}
