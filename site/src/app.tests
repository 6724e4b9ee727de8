import test_tabs { css, open_tab }
import ./rules/examples { first_sent }
import ./views/helpers { open_with_pin }

with test_tabs

test "every view fits a phone, a tablet and a laptop" {
  set_time_limit(120s)
  tab = open_tab("/")
  tab.resize(each(390, 820, 1280), 800)
  tab.click("Pin this plan")
  tab.click("Softcover")
  for pane in ["Spreads", "Schedule", "Bill", "Compare", "Terms"] {
    tab.click(pane)
    expect not tab.overflows_horizontally(css("html"))
  }
}

test "wherever the pointer gets a tip, the keyboard has a stop that gives one" {
  set_time_limit(120s)
  tab = open_tab("/")
  stop = ":is(button, [tabindex='0'])[data-tip]"
  for step in ["Pin this plan", "Schedule", "Bill", "Compare", "Terms", "Make it ready…"] {
    tab.click(step)
    expect tab.count(css("[data-tip]")) == tab.count(css("{stop}, {stop} [data-tip]"))
  }
}

test "both clicks of a double click count when they stay on one control" {
  tab = open_tab("/")
  tab.resize(1440, 900)
  tab.double_click("Add a page to Clubs")
  expect tab.is_visible("158 of 160 pages are used, leaving 2 for autographs.")
}

test "a double click on the map doesn't press the Remove that opens under it" {
  tab = open_tab("/")
  tab.resize(1440, 900)
  tab.click("Edit Seniors")
  remove = tab.bounding_box("Remove")
  tab.click("Cancel")

  map = tab.bounding_box(css(".map"))
  run = tab.bounding_boxes(css(".run")).first_where(box => box.overlaps(remove))
    else panic("no page lies under the button")
  tab.point_at(css(".map"), max(run.x, remove.x) + 8.0 - map.x, max(run.y, remove.y) + 1.0 - map.y)
  tab.double_click(css(".map"))
  expect tab.is_visible("Remove") and tab.count(css(".section")) == 13
}

test "a number that's left unconfirmed isn't lost by a click on an option" {
  tab = open_tab("/")
  tab.type("Copies", "300")
  tab.click("Softcover")
  expect tab.texts(css(".gauges dd"))[2] == "$13,080 of $19,500"
}

test "the page survives being used at random" {
  set_time_limit(120s)
  tab = open_tab("/")
  tab.run_random_steps(120)
  tab.reload()
  pages = tab.texts(css(".map .page"))
  expect pages.size >= 80
    and pages == List.filled_by(16 * tab.count(css(".signature")), i => "{i + 1}")
}

test "with a shipment sent, every view fits a phone, and survives being used at random" {
  set_time_limit(120s)
  tab = open_with_pin(first_sent(), examples.crowded(0))
  tab.resize(390, 800)
  for step in ["Spreads", "Compare", "Schedule", "Send"] {
    tab.click(step)
    expect not tab.overflows_horizontally(css("html, dialog"))
  }

  tab.run_random_steps(80)
}
