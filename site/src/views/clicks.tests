import test_tabs { css, open_tab }

test "both clicks of a double click count when they stay on one control" with test_tabs {
  tab = open_tab("/")
  tab.resize(1440, 900)
  tab.double_click("Add a page to Clubs")
  expect tab.is_visible("158 of 160 pages are used, leaving 2 for autographs.")
}

test "a double click on the map doesn't press the Remove that opens under it" with test_tabs {
  tab = open_tab("/")
  tab.resize(1440, 900)
  tab.click("Edit Seniors")
  remove = tab.bounding_box("Remove")
  tab.click("Cancel")

  map = tab.bounding_box(css(".map"))
  run = tab.bounding_boxes(css(".run")).first_where(box => box.overlaps(remove))
    else panic("no page lies under the button")
  tab.point_at(css(".map"), max(run.x, remove.x) + 8.0 - map.x, max(run.y, remove.y) + 1.0 - map.y)
  tab.double_click(css(".map"))
  expect tab.is_visible("Remove") and tab.count(css(".section")) == 13
}
