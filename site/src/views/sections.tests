import test_tabs { css, open_tab }
import ../rules/examples { first_sent }
import ./helpers { gauges, open_with, whole_plan }

with test_tabs

test "one page less takes a signature out of color and out of the final shipment" {
  tab = open_tab("/")
  tab.click("Take a page from Spring sports")
  expect tab.texts(css(".section .length")).join(" ") == "5 8 16 6 22 6 26 8 16 10 10 11 11"
  expect tab.texts(css(".signature:last-child .facts > span")) == ["Due Apr 5", "B&W", "$640"]
  expect gauges(tab) == ["128 of 160", "3 with room for 2", "$16,935 of $19,500"]
  expect tab.is_visible("155 of 160 pages are used, leaving 5 for autographs.")
}

test "a section in color colors every signature that it touches" {
  tab = open_tab("/")
  tab.click("Faculty in color")
  expect tab.texts(css(".signature .ink"))[4..7] == ["B&W", "Color", "Color"]
  expect tab.texts(css(".problem strong")).last() == "The cost is $40 over budget."
  tab.click("Faculty in color")
  expect gauges(tab)[2] == "$17,920 of $19,500"
}

test "a section can't outgrow the book unless she makes room" {
  tab = open_tab("/")
  for _ in 0..4 { tab.click("Add a page to Clubs") }
  expect tab.is_visible("All 160 pages are used.")
  full = whole_plan(tab)

  tab.click("Add a page to Clubs")
  expect tab.is_visible("You asked: Grow Clubs from 20 to 21 pages.") and whole_plan(tab) == full
  expect tab.texts(css(".obstacles p"))
    == ["The sections run 1 page over. They need 161 pages, and the book has 160."]
  expect tab.texts(css(".changes li"))[..2]
    == ["Go from 160 to 176 pages", "Cut Underclass from 26 to 25 pages"]
  tab.click("Accept fix 1")
  expect tab.is_visible("161 of 176 pages are used, leaving 15 for autographs.")
  tab.click("Undo")
  expect whole_plan(tab) == full
}

test "a section is dragged to a new place, and the map follows" {
  tab = open_tab("/")
  tab.resize(1440, 1000)
  tab.drag(css(".ladder li:nth-child(4) .swatch"), css(".ladder li:nth-child(1) .swatch"))
  expect tab.texts(css(".section b"))[..3] == ["Prom", "Opening", "Homecoming"]
  expect tab.texts(css(".overdue .page")) == ["1", "2", "3", "4", "5", "6"]
}

test "a move by the keys counts only once it's put down" {
  tab = open_tab("/")
  for ending in ["escape", "space"] {
    expect tab.is_disabled("Undo")
    tab.press_in(css(".ladder li:nth-child(4) > button"), "space")
    tab.press("down")
    tab.press(ending)
  }

  expect tab.texts(css(".section b"))[3..5] == ["Seniors", "Prom"]
}

test "pointing at a section picks it out on the map" {
  tab = open_tab("/")
  tab.hover(css(".section b", text: "Prom"))
  expect tab.texts(css(".run:not(.dimmed, .blank) .run-name")) == ["Prom", "Prom"]
}

test "an edit that leaves the sent pages alone is taken at once, and any other is blocked" {
  tab = open_with(first_sent())
  for key in ["space", "down", "space"] { tab.press_in("Move Prom", key) }
  expect tab.texts(css(".section b"))[4..6] == ["Prom", "Spring musical"]
  expect gauges(tab)[2] == "$15,045 of $19,500"
  tab.click("Undo")

  tab.click("Take a page from Clubs")
  expect gauges(tab)[2] == "$14,410 of $19,500"
  before = whole_plan(tab)
  for (control, blocker) in [
    ("Take a page from Clubs", "signature 7"),
    ("Underclass in color", "signatures 5 and 6"),
  ] {
    tab.click(control)
    expect tab.texts(css(".obstacles strong")) == ["Blocked by sent {blocker}."]
    expect tab.is_visible("The planner found no changes that would do it.")
    expect not tab.is_visible("Choose it anyway")
    tab.click("Keep my plan")
    expect whole_plan(tab) == before
  }
}
