import test_tabs { css, open_tab }
import ../rules/sample { first_plan }
import ./helpers { open_with, table_rows }

with test_tabs

test "the bill lists every charge, and what's left of the budget" {
  tab = open_tab("/")
  tab.click("Bill")
  expect table_rows(tab, 4) == [
    "Color plates | 7 | $650.00 | $4,550.00",
    "Color printing | 2,800 | $1.40 | $3,920.00",
    "Black & white plates | 3 | $220.00 | $660.00",
    "Black & white printing | 1,200 | $0.45 | $540.00",
    "Paper, 80 lb gloss | 4,000 | $0.60 | $2,400.00",
    "Rush on final signatures | 4 | $175.00 | $700.00",
    "Cover setup | 1 | $600.00 | $600.00",
    "Binding, hardcover | 400 | $9.50 | $3,800.00",
    "Freight, week of May 31 | 1 | $750.00 | $750.00",
  ]
  expect tab.texts(css(".invoice dd")) == ["$17,920.00", "$19,500.00", "$1,580.00", "$44.80"]
  expect tab.is_visible("Left to spend")
}

test "a bill that's over by cents says so, and the price per copy rounds up" {
  tab = open_with(Plan { ..first_plan, copies: 401, budget: 17_946 })
  tab.click("Bill")
  expect tab.texts(css(".invoice dd")) == ["$17,946.65", "$17,946.00", "$0.65", "$44.76"]
  expect tab.is_visible("Over budget by")
}
