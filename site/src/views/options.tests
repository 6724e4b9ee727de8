import test_tabs { css, open_tab }
import ../rules/examples { first_sent, sent_without, softcover }
import ./helpers { enter, gauges, open_with, whole_plan }

with test_tabs

test "each option shows what it would cost, or why it's blocked" {
  tab = open_tab("/")
  hints = tab.texts(css(".option small"))
  expect hints[..8].join(", ")
    == "won't fit, won't fit, won't fit, won't fit, won't fit, chosen, +$640, +$1,280"

  // Silk costs $1,000 more, and its week of drying doesn't move a signature to the final shipment.
  expect hints[8..11] == ["−$720", "chosen", "+$1,000"]
  expect hints[11..14] == ["won't bind", "−$2,700", "chosen"]
  expect hints[14..] == ["pages late", "−$150", "chosen", "+$450", "+$800", "+$50"]
  expect tab.attribute("Stapled", "data-tip")
    == "Blocked by 160 pages and 80 lb gloss. Press for ways to free it."
}

test "an option that deepens a problem warns of it" {
  tab = open_tab("/")
  expect tab.attribute("Week of May 24", "data-tip")
    == "This makes a problem worse: Prom is 14 days late."
  expect tab.texts(css(".option[data-tip]:not(.blocked) b")) == ["100 lb silk", "May 24"]
}

test "an available option is taken at once, and choosing it twice is one step" {
  tab = open_tab("/")
  tab.double_click("Softcover")
  expect gauges(tab) == ["160 of 160", "2 with room for 3", "$15,220 of $19,500"]
  expect tab.texts(css(".option[aria-pressed=true] b"))
    == ["160", "80 lb gloss", "Softcover", "May 31"]
  expect tab.is_visible("The last pages are due 3 weeks before delivery.")
  tab.click("Undo")
  expect tab.is_disabled("Undo")
}

test "a blocked option names its blockers, and one undo reverses both it and its fix" {
  tab = open_tab("/")
  before = whole_plan(tab)
  tab.click("Stapled")
  expect tab.texts(css(".obstacles p")) == [
    "The book is too thick for its binding. Its spine is 9.0 mm, and a stapled book's can be at most 6.5 mm.",
  ]
  expect tab.texts(css(".obstacles li")) == ["160 pages", "80 lb gloss"]
  expect tab.texts(css(".changes li"))[..3] == [
    "Print on 70 lb matte instead of 80 lb gloss",
    "Go from 160 to 128 pages",
    "Cut Student life from 16 to 13 pages",
  ]
  expect not tab.is_visible("Choose it anyway") and whole_plan(tab) == before

  tab.click("Accept fix 1")
  expect tab.texts(css(".option[aria-pressed=true] b"))
    == ["128", "70 lb matte", "Stapled", "May 31"]
  expect tab.count(css(".map .page")) == 128
  tab.click("Undo")
  expect whole_plan(tab) == before
}

test "copies that she can't afford go back unless she chooses them anyway" {
  tab = open_tab("/")
  enter(tab, "Copies", "500")
  expect tab.texts(css(".obstacles p"))
    == ["The cost is $1,085 over budget. The bill comes to $20,585, and the budget is $19,500."]
  tab.click("Keep my plan")
  expect tab.value("Copies") == "400"

  enter(tab, "Copies", "500")
  tab.click("Choose it anyway")
  expect tab.value("Copies") == "500" and gauges(tab)[2] == "$20,585 of $19,500"
  expect tab.is_visible("Not ready: 3 problems")
}

test "Ctrl+Z reverses a fix that she reached from the Copies field" {
  tab = open_tab("/")
  before = whole_plan(tab)
  enter(tab, "Copies", "500")
  tab.click("Accept fix 1")
  expect tab.is_focused("Copies") and gauges(tab)[2] == "$20,585 of $20,600"
  tab.press("ctrl+z")
  expect gauges(tab)[2] == "$17,920 of $19,500" and whole_plan(tab) == before
}

test "a dollar decides whether a plan is ready" {
  tab = open_tab("/")
  tab.click("Softcover")
  enter(tab, "Budget ($)", "15,220")
  expect tab.is_visible("Ready for the printer") and tab.count(css(".gauges .over")) == 0
  enter(tab, "Budget ($)", "15219")
  expect tab.texts(css(".problem strong")) == ["The cost is $1 over budget."]
}

test "a budget may be typed with a dollar sign" {
  tab = open_tab("/")
  enter(tab, "Budget ($)", "$14,000")
  expect gauges(tab)[2] == "$17,920 of $14,000"
  tab.click("Undo")
  expect tab.value("Budget ($)") == "19500"
}

test "slow paper and a long run are named when they bring a deadline forward" {
  tab = open_tab("/")
  enter(tab, "Budget ($)", "40000")
  tab.click("100 lb silk")
  enter(tab, "Copies", "601")
  tab.click("Choose it anyway")
  expect tab.texts(css(".blockers li"))[..5]
    == ["Prom photographed May 1", "Week of May 31", "Hardcover", "100 lb silk", "601 copies"]
}

test "a number that makes no sense changes nothing" {
  set_time_limit(120s)
  tab = open_tab("/")
  enter(tab, each("Copies", "Budget ($)"), each("", "lots", "-5", "12.5", "99999999999999999999"))
  expect gauges(tab)[2] == "$17,920 of $19,500" and tab.is_disabled("Undo")
}

test "once a signature is sent, paper and copies are blocked, and can't be chosen anyway" {
  tab = open_with(first_sent())
  expect tab.attribute("70 lb matte", "aria-description") == "Blocked: pages sent"
  expect tab.attribute("70 lb matte", "data-tip")
    == "Blocked by sent signatures 1, 5, 6 and 7. Press to see why."

  subject = each("paper", "number of copies")
  if subject == "paper" { tab.click("70 lb matte") } else { enter(tab, "Copies", "450") }
  expect tab.texts(css(".obstacles p"))
    == ["Blocked by sent signatures 1, 5, 6 and 7. The {subject} can no longer change."]
  expect tab.is_visible("The planner found no changes that would do it.")
  expect not tab.is_visible("Choose it anyway")
  tab.click("Keep my plan")
  expect tab.value("Copies") == "400" and tab.is_disabled("Undo")
}

test "a week is blocked if an open shipment would be due by the day that the last one went" {
  tab = open_with(sent_without(Plan { ..softcover, delivery: :june_21 }, [[]]))
  expect tab.attribute("Week of May 24", "aria-description") == "Blocked: too early"
  tab.click("Week of May 24")
  expect tab.texts(css(".obstacles p")) == [
    "Blocked by the first shipment, sent Mar 15. The second shipment would be due Mar 15, and has to come after it.",
  ]
  expect not tab.is_visible("Choose it anyway")
}
