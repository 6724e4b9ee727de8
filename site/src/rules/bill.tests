import ./sample { first_plan }

test "the first plan's bill is as worked out by hand" {
  folded = signatures.fold(first_plan)
  expect itemize(first_plan, folded).map(line => line.amount())
    == [4550_00, 3920_00, 660_00, 540_00, 2400_00, 700_00, 600_00, 3800_00, 750_00]
  expect total(first_plan, folded) == 17_920_00
}

test "a signature costs more in color, and more again in the final shipment" {
  costs = signatures.fold(first_plan).map(signature => signature_cost(first_plan, signature))
  expect (costs[4], costs[0], costs[9]) == (640_00, 1450_00, 1625_00)
}
