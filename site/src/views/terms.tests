import test_tabs { css, open_tab }

test "the printer's rules give each binding's and each paper's terms" with test_tabs {
  tab = open_tab("/")
  tab.click("Terms")
  cells = tab.texts(css(".terms tbody :is(th, td)"))
  expect cells[14..21] == ["Hardcover", "$600", "$9.50", "5", "2", "7.0–15.0 mm", "200"]
  expect cells[29..33] == ["100 lb silk", "$0.85", "1.2 mm", "1"]
}
