// Puts the differences between two plans into words.
import ../rules/book { Book }
import ../rules/calendar { short_date }
import ../rules/differences { Figure }
import ../rules/money
import ../rules/plan { Plan }
import ../rules/signatures
import ./sent_words
import ./text_table { Row }
import ./words

// Gives a row for each thing that differs, with its value in each plan.
pub fn rows(pinned: Book, current: Book) -> List<Row> {
  spec figures = differences.figures(pinned, current)
  spec ids = differences.sections(pinned, current)
  claim result.size == figures.size + ids.size
  claim every at in 0..figures.size { result[at].id == figures[at].label }
  claim every at in 0..ids.size { result[figures.size + at].id == "{ids[at]}" }

  of_book = differences.figures(pinned, current).map(figure => {
    text_table.row([figure.label, figure_words(pinned, figure), figure_words(current, figure)])
  })

  of_sections = differences.sections(pinned, current).map(id => {
    name = current.section(id)?.name else pinned.known_section(id).name
    Row { id: "{id}", cells: [name, summary(pinned, id, name), summary(current, id, name)] }
  })

  of_book + of_sections
}

fn figure_words(plan: Plan, figure: Figure) -> Text {
  match differences.value(plan, figure) {
    :count(count) => count.with_commas()
    :paper(paper) => paper.label
    :binding(binding) => binding.label
    :day(when) => short_date(when)
    :load(signatures, room) => "{signatures} with room for {room}"
    :cents(cents) => money.dollars(cents)
    :sent(none) => "Not sent"
    :sent(some(sending)) =>
      "Sent {short_date(sending.on)}, with {sent_words.signatures(sending.signatures)}"
  }
}

fn summary(plan: Plan, id: Int, row_name: Str) -> Text {
  found = signatures.placed(plan, id) else return "Left out"
  section = found.section
  renamed = if section.name == row_name { Text("") } else { "As {section.name}, " }
  pages = words.page_range(found.first_page, section.pages)
  "{renamed}{pages}, {words.ink(section.ink)}, {short_date(section.photos_on)}"
}
