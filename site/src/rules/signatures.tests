import ./calendar { day }
import ./sample { first_plan }

fn section(id: Int, pages: Int, ink: Ink, photos_on: Str) -> Section {
  Section { id, name: "Section {id}", pages, ink, photos_on: day(photos_on) }
}

test "the first plan's signatures have the shipments and inks worked out by hand" {
  folded = fold(first_plan)
  expect folded.map(signature => signature.shipment)
    == [:first, :final, :final, :third, :first, :first, :second, :second, :final, :final]
  expect folded.filter(signature => signature.is_late).map(signature => signature.number) == [2, 3]
  expect folded.filter(signature => signature.ink == :black).map(signature => signature.number)
    == [5, 6, 7]
}

test "one page that spills into a signature colors it and holds it back" {
  fits = fold(Plan { ..first_plan, sections: [section(1, 16, :color, "2027-05-01")] })
  expect fits[1] is Signature { ink: :black, shipment: :first, is_late: false, .. }

  spills = fold(Plan { ..first_plan, sections: [section(1, 17, :color, "2027-05-01")] })
  expect spills[1] is Signature { ink: :color, shipment: :final, is_late: true, .. }
}

test "Saturday's photographs meet Monday's deadline, and Sunday's don't" {
  saturday = fold(Plan { ..first_plan, sections: [section(1, 1, :black, "2027-04-24")] })
  sunday = fold(Plan { ..first_plan, sections: [section(1, 1, :black, "2027-04-25")] })
  expect not saturday[0].is_late and sunday[0].is_late
}

test "a book with no sections is all blank pages" {
  folded = fold(Plan { ..first_plan, sections: [] })
  expect folded.sum(signature => signature.pages.count(page => page.section is none)) == 160
}
