import ./examples { softcover }
import ./sample { first_plan }

test "the first plan has a late prom and a crowded final shipment" {
  expect find(first_plan)
    == [Problem { rule: :deadline(4), excess: 7 }, Problem { rule: :final_shipment, excess: 2 }]
}

test "a final shipment may be full, but no more" {
  expect final_load(signatures.fold(softcover)) == 2 and is_ready(softcover)
  expect find(Plan { ..softcover, delivery: :may_24 })
    == [Problem { rule: :final_shipment, excess: 1 }]
  expect is_ready(Plan { ..first_plan, delivery: :june_21 })
}

test "a budget may be met to the dollar" {
  expect is_ready(Plan { ..softcover, budget: 15_220 })
  expect find(Plan { ..softcover, budget: 15_219 }) == [Problem { rule: :budget, excess: 1_00 }]
}

test "a book can't be too short, too thick, too thin or too small a run" {
  blank = Plan { ..first_plan, sections: [] }
  expect find(Plan { ..softcover, signatures: 9 }) == [Problem { rule: :fit, excess: 12 }]
  expect find(Plan { ..blank, binding: :stapled }) == [Problem { rule: :spine, excess: 25 }]
  expect find(Plan { ..blank, signatures: 7 }) == [Problem { rule: :spine, excess: 7 }]
  expect find(Plan { ..blank, copies: 199 }) == [Problem { rule: :minimum_run, excess: 1 }]
}

test "a book can be made just when it breaks no firm rule" (plan: Plan) {
  expect can_be_made(plan) == not broken_rules(plan).any(rule => rule.is_firm())
}
