import test_tabs { css, open_tab }

with test_tabs

test "the first plan's problems are explained, with the decisions behind them" {
  tab = open_tab("/")
  expect tab.is_visible("Not ready: 2 problems")
  expect tab.texts(css(".gauges dd")) == ["128 of 160", "4 with room for 2", "$17,920 of $19,500"]
  expect tab.texts(css(".gauges .over dt")) == ["Pages on time", "Final shipment, Apr 26"]
  expect tab.texts(css(".problem p")) == [
    "Prom is 7 days late. Its photographs must exist by Apr 24 to be laid out for the final deadline, Apr 26.",
    "The final shipment has 2 signatures too many. Signatures 2, 3, 9 and 10 wait for it, and a hardcover book may send only 2.",
  ]
  expect tab.texts(css(".blockers li")) == [
    "Prom photographed May 1", "Week of May 31", "Hardcover",
    "Week of May 31", "Hardcover", "Prom on pp. 30–35", "Spring sports on pp. 134–145",
  ]
}
