import test_tabs { css, open_tab }

with test_tabs

test "every view fits a phone, a tablet and a laptop" {
  set_time_limit(120s)
  tab = open_tab("/")
  tab.resize(each(390, 820, 1280), 800)
  tab.click("Pin this plan")
  tab.click("Softcover")
  for pane in ["Spreads", "Schedule", "Bill", "Compare", "Terms"] {
    tab.click(pane)
    expect not tab.overflows_horizontally(css("html"))
  }
}
