// Within one dialog, a name always means the same section, and no two sections share it.
import json
import test_tabs { BrowserTab, css, open_tab }
import ../rules/changes { applied }
import ../rules/examples { softcover }
import ./helpers { enter }

with test_tabs

fn open_with_two_spring_events() -> BrowserTab {
  tab = open_tab("/")
  tab.click("Softcover")
  for name in ["Prom", "Spring musical"] {
    tab.click("Edit {name}")
    enter(tab, "Name", "Spring events")
  }

  tab
}

test "the form's places number sections that share a name" {
  tab = open_with_two_spring_events()
  tab.click("Edit Opening")
  expect tab.texts(css("option"))[2..5]
    == ["Before Spring events (1 of 2)", "Before Seniors", "Before Spring events (2 of 2)"]
}

test "a section that she moves past its namesake keeps its number throughout the dialog" {
  tab = open_with_two_spring_events()
  tab.click(css(".ladder li:nth-child(4) .title"))
  tab.type("Place", "Before Underclass")
  enter(tab, "Number of pages", "14")
  expect tab.texts(css(".wanted")) == [
    "You asked: Grow Spring events (1 of 2) from 6 to 14 pages. Put Spring events (1 of 2) just before Underclass.",
  ]
  expect tab.texts(css(".fix:nth-of-type(3) :is(.changes, .price b)"))
    == ["Leave Spring events (2 of 2) out of the book", "$16,030"]

  tab.click("Accept fix 3")
  kept = applied(softcover, [:rename(4, "Spring events"), :resize(4, 14), :move(4, 7), :remove(6)])
  expect tab.stored(:local, "plan") == json.encode(kept)
}
