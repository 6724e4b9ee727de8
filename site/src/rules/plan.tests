import ./examples { deadlines, softcover }
import ./sample { first_plan }

test "deadlines are counted back from the delivery week" {
  expect deadlines(first_plan) == ["Feb 8", "Mar 8", "Apr 5", "Apr 26"]
  expect deadlines(Plan { ..first_plan, delivery: :june_7 })
    == ["Feb 15", "Mar 15", "Apr 12", "May 3"]
  expect deadlines(softcover).last() == "May 10"
}

test "silk paper and a long run each take another week" {
  expect deadlines(Plan { ..first_plan, copies: 600 }).last() == "Apr 26"
  expect deadlines(Plan { ..first_plan, copies: 601 }).last() == "Apr 19"
  expect deadlines(Plan { ..first_plan, copies: 601, paper: :silk }).last() == "Apr 12"
}

test "the pages that no section uses are left over" {
  expect (first_plan.page_count(), first_plan.pages_used(), first_plan.pages_left())
    == (160, 156, 4)
}

test "each binding and each delivery week has the final deadline worked out by hand" {
  expect Binding.all.map(binding => deadlines(Plan { ..first_plan, binding })[3])
    == ["May 17", "May 10", "Apr 26"]
  expect Delivery.all.map(delivery => deadlines(Plan { ..first_plan, delivery })[3])
    == ["Apr 12", "Apr 19", "Apr 26", "May 3", "May 17", "Jul 12"]
}
