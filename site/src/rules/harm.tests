import ./calendar
import ./plan { Plan }
import ./sample { first_plan }

test "a fix that shortens a delay is harmless, and one that lengthens it isn't" {
  goal = Goal { base: Plan { ..first_plan, delivery: :may_24 } }
  expect is_harmless(goal, []) and is_harmless(goal, [:delivery(:may_31)])
  expect not is_harmless(goal, [:delivery(:may_17)])
}

test "a dollar further over budget is harm, but spending up to the budget isn't" {
  goal = Goal { base: Plan { ..first_plan, budget: 17_800 } }
  expect not is_harmless(goal, [:budget(17_799)]) and is_harmless(goal, [:budget(17_801)])
  expect is_harmless(Goal { base: first_plan }, [:budget(17_920)])
  expect not is_harmless(Goal { base: first_plan }, [:budget(17_919)])
}

test "one more signature too many is harm, and so is another late section" {
  goal = Goal { base: first_plan }
  expect not is_harmless(goal, [:photos(8, calendar.day("2027-04-20"))])
  expect not is_harmless(goal, [:photos(12, calendar.day("2027-04-25"))])
  expect is_harmless(goal, [:photos(12, calendar.day("2027-04-24"))])
}
