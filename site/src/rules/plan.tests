import ./calendar { short_date }
import ./sample { first_plan }

fn deadlines(plan: Plan) -> List<Text> {
  Shipment.all.map(shipment => short_date(plan.deadline(shipment)))
}

test "deadlines are counted back from the delivery week" {
  expect deadlines(first_plan) == ["Feb 8", "Mar 8", "Apr 5", "Apr 26"]
  expect deadlines(Plan { ..first_plan, delivery: :june_7 })
    == ["Feb 15", "Mar 15", "Apr 12", "May 3"]
  expect deadlines(Plan { ..first_plan, binding: :softcover }).last() == "May 10"
}

test "silk paper and a long run each take another week" {
  expect deadlines(Plan { ..first_plan, copies: 600 }).last() == "Apr 26"
  expect deadlines(Plan { ..first_plan, copies: 601 }).last() == "Apr 19"
  expect deadlines(Plan { ..first_plan, copies: 601, paper: :silk }).last() == "Apr 12"
}

test "the pages that no section uses are left over" {
  expect (first_plan.page_count(), first_plan.pages_used(), first_plan.pages_left())
    == (160, 156, 4)
}
