import test_tabs { css, open_tab, role, wait }
import ../rules/examples { first_sent, sent_without, softcover }
import ../rules/plan { Plan }
import ../rules/sample { first_plan }
import ./helpers { add_section, enter, gauges, open_with, saved_plan, send, whole_plan }

with test_tabs

test "each fix shows its changes, its cost and the deadlines that it leads to" {
  tab = open_tab("/")
  tab.click("Make it ready…")
  expect tab.texts(css(".fix .changes li")) == [
    "Move delivery from May 31 to Jun 7",
    "Put Spring sports just before Seniors",
    "Make it softcover instead of hardcover",
    "Leave Prom out of the book",
  ]
  expect tab.texts(css(".fix .price"))[1] == "$15,220 −$2,700"
  expect tab.texts(css(".fix:nth-of-type(2) .strip li")).join(", ")
    == "Feb 22, May 10, May 10, Mar 22, Feb 22, Feb 22, Feb 22, Mar 22, Apr 19, Apr 19"
  expect tab.count(css(".fix .outlook.ready")) == 3
}

test "a fix's strip draws each section at its size and in its ink" {
  tab = open_tab("/")
  tab.click("Make it ready…")
  last = ".fix:nth-of-type(2) .strip li:last-child"
  for (sliver, pages) in [(".color", 1), (":not(.color, .blank)", 11), (".blank", 4)] {
    expect (tab.attribute(css("{last} span{sliver}"), "style") else "").contains(
      "flex-grow: {pages};"
    )
  }
}

test "the keyboard can find out where a fix puts each section" {
  tab = open_tab("/")
  tab.click("Make it ready…")
  tab.press_in("Accept fix 1", "tab")
  wait(1s)
  expect tab.has_text(role(:tooltip), "Prom pp. 30–35, Spring sports pp. 36–47, Seniors pp. 48–69")
}

test "looking at fixes changes nothing" {
  tab = open_tab("/")
  before = whole_plan(tab)
  tab.click("Make it ready…")
  tab.click("Keep my plan")
  tab.click("Make it ready…")
  expect tab.is_visible("Ways to fix it")
  tab.press("escape")
  expect not tab.is_visible("Ways to fix it")
  expect whole_plan(tab) == before and tab.is_disabled("Undo")
}

test "one undo reverses a fix of several changes, and one redo brings it back" {
  tab = open_tab("/")
  before = whole_plan(tab)
  tab.click("Make it ready…")
  tab.click("Accept fix 1")
  expect tab.is_visible("Ready for the printer")
  expect gauges(tab) == ["160 of 160", "2 with room for 2", "$18,830 of $19,500"]
  fixed = whole_plan(tab)

  tab.click("Undo")
  expect whole_plan(tab) == before and tab.is_disabled("Undo")
  tab.click("Redo")
  expect whole_plan(tab) == fixed and tab.is_disabled("Redo")
  tab.press("ctrl+z")
  expect whole_plan(tab) == before
  tab.press("ctrl+shift+z")
  expect whole_plan(tab) == fixed
}

test "each Accept saves the plan that its own fix describes" {
  var moved = Plan { ..first_plan, delivery: :june_7 }, without_prom = first_plan
  moved.sections[4..12].rotate_right(1)
  without_prom.sections.remove(3)
  described = [moved, softcover, without_prom]

  number = each(1..=3)
  tab = open_tab("/")
  tab.click("Make it ready…")
  tab.click("Accept fix {number}")
  expect saved_plan(tab) == described[number - 1]
}

test "a fix for one problem says which problems it leaves" {
  tab = open_tab("/")
  tab.click("Fix: Prom is 7 days late")
  expect tab.texts(css(".fix .outlook"))[0]
    == "Not ready: The final shipment has 2 signatures too many."
  tab.click("Accept fix 1")
  expect tab.is_visible("Not ready: 1 problem")
}

test "if two sections have one name, a fix says which it would leave out" {
  tab = open_tab("/")
  tab.click("Edit Homecoming")
  enter(tab, "Name", "Dance")
  tab.click("Edit Prom")
  enter(tab, "Name", "Dance")
  tab.click("Make it ready…")
  expect tab.texts(css(".fix .changes li")).last() == "Leave Dance (2 of 2) out of the book"
  expect tab.texts(css(".obstacles strong"))[0] == "Dance (2 of 2) is 7 days late."
}

test "the fix that keeps a plan ready comes before one that overspends or drops a section" {
  tab = open_tab("/")
  tab.click("Softcover")
  enter(tab, "Budget ($)", "15500")
  tab.click("Edit Ads & index")
  enter(tab, "Number of pages", "16")
  expect tab.texts(css(".fix .changes li")) == [
    "Cut Underclass from 26 to 25 pages",
    "Go from 160 to 176 pages",
    "Leave Prom out of the book",
  ]
  expect tab.texts(css(".fix .price b")) == ["$14,410", "$15,860", "$14,870"]
  expect tab.texts(css(".fix .outlook")) == [
    "Ready for the printer",
    "Not ready: The cost is $360 over budget.",
    "Ready for the printer",
  ]

  tab.click(css(".fix .primary"))
  expect tab.is_visible("Ready for the printer") and gauges(tab)[2] == "$14,410 of $15,500"
}

test "each fix for a section that she's adding keeps its size and its ink" {
  set_time_limit(120s)
  tab = open_tab("/")
  tab.click("Softcover")
  add_section(tab, "Senior ads", pages: 40)
  expect tab.texts(css(".fix:first-of-type :is(.changes li, .price b)"))
    == ["Go from 160 to 192 pages", "Cut Underclass from 26 to 22 pages", "$18,930"]

  for number in 1..=tab.count(css(".fix")) {
    tab.click("Accept fix {number}")
    saved = saved_plan(tab) else panic("the fix wasn't saved")
    added = saved.sections.first_where(section => section.name == "Senior ads")
    expect added?.pages == 40 and added?.ink == :color
    tab.click("Undo")
    add_section(tab, "Senior ads", pages: 40)
  }
}

test "a fix for lateness that goes further over budget comes after one that doesn't" {
  tab = open_tab("/")
  enter(tab, "Budget ($)", "17800")
  tab.click("Fix: Prom is 7 days late")
  expect tab.texts(css(".fix .changes li")) == [
    "Make it softcover instead of hardcover",
    "Move delivery from May 31 to Jun 7",
    "Leave Prom out of the book",
  ]
  expect tab.texts(css(".fix .price b")) == ["$15,220", "$18,370", "$17,570"]
  expect tab.texts(css(".fix .outlook"))[1].contains("The cost is $570 over budget.")
}

test "a fix for the cost that makes a section later comes last" {
  tab = open_tab("/")
  enter(tab, "Budget ($)", "17800")
  tab.click("Fix: The cost is $120 over budget")
  expect tab.texts(css(".fix .changes li")) == [
    "Put Prom just before Spring musical",
    "Print on 70 lb matte instead of 80 lb gloss",
    "Change the budget from $17,800 to $17,950",
    "Print Spring sports in black & white",
    "Move delivery from May 31 to May 24",
  ]
  expect tab.texts(css(".fix .outlook"))[4].contains("Prom is 14 days late.")
}

test "a longer Prom is blocked by sent signatures, and freed by shortening one other section" {
  tab = open_with(first_sent())
  before = whole_plan(tab)
  tab.click("Edit Prom")
  enter(tab, "Number of pages", "8")
  expect tab.texts(css(".obstacles strong")) == ["Blocked by sent signatures 5, 6 and 7."]
  expect not tab.is_visible("Choose it anyway")
  expect tab.texts(css(".fix .changes li"))[..3] == [
    "Cut Seniors from 22 to 20 pages",
    "Cut Student life from 16 to 14 pages",
    "Cut Spring musical from 6 to 4 pages",
  ]
  expect tab.texts(css(".fix .price b"))[..3] == List.filled(3, Text("$15,220"))
  expect tab.texts(css(".fix .outlook"))[..3] == List.filled(3, Text("Ready for the printer"))

  tab.click("Accept fix 1")
  expect tab.texts(css(".section .length"))[3..5] == ["8", "20"]
  tab.click("Undo")
  expect whole_plan(tab) == before and tab.count(css(".signature.sent")) == 4
}

test "removing Prom is freed by giving its pages to one other section" {
  tab = open_with(first_sent())
  for step in ["Edit Prom", "Remove"] { tab.click(step) }
  expect tab.texts(css(".obstacles strong")) == ["Blocked by sent signatures 5, 6 and 7."]
  expect tab.texts(css(".fix .changes li"))[..3] == [
    "Grow Seniors from 22 to 28 pages",
    "Grow Student life from 16 to 22 pages",
    "Grow Spring musical from 6 to 12 pages",
  ]
  expect tab.texts(css(".fix .price b"))[..3] == List.filled(3, Text("$14,870"))
}

test "with the first shipment sent, each fix for a short budget leaves its signatures as they went" {
  tab = open_with(Plan { ..first_sent(), budget: 14_500 })
  sent = tab.texts(css(".signature.sent"))
  tab.click("Make it ready…")
  offered = tab.count(css(".fix"))
  expect offered > 1
  for number in 1..=offered {
    tab.click("Accept fix {number}")
    expect tab.is_visible("Ready for the printer") and tab.texts(css(".signature.sent")) == sent
    expect tab.value("Copies") == "400" and tab.attribute("80 lb gloss", "aria-pressed") == "true"
    for step in ["Undo", "Make it ready…"] { tab.click(step) }
  }
}

test "a signature that's added after the first shipment is due for the second" {
  tab = open_with(first_sent())
  tab.click("176 pages")
  expect gauges(tab)[2] == "$15,860 of $19,500"
    and tab.texts(css(".signature .due"))[10] == "Due Mar 22"
}

test "a blocked choice has a heading over its fixes, and none if no fix was found" {
  tab = open_tab("/")
  tab.click("Softcover")
  send(tab)
  enter(tab, "Copies", "450")
  expect tab.texts(css(".obstacles strong")) == ["Blocked by sent signatures 1, 5, 6 and 7."]
  expect tab.is_visible("The planner found no changes that would do it.")
  expect tab.count(css(".fixes h3")) == 0

  for step in ["Keep my plan", "Edit Prom"] { tab.click(step) }
  enter(tab, "Number of pages", "8")
  expect tab.texts(css(".fixes h3")) == ["You can have it if you also…"]
  expect not tab.is_visible("The planner found no changes that would do it.")
}

test "a problem that no fix was found for has no heading for fixes" {
  // Four signatures are left for a final shipment that takes three.
  tab = open_with(sent_without(softcover, [[7], [7], [7, 9]]))
  tab.click("Make it ready…")
  expect tab.is_visible("The planner found no changes that would do it.")
  expect tab.count(css(".fixes h3")) == 0
}
