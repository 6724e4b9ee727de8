// Whole sittings at the planner. Each starts in a fresh browser, on the example, on Mar 1, 2027.
import test_tabs { css, open_tab }
import ./views/helpers { clock_at, enter, gauges, pick, save, send, table_rows, whole_plan }

with test_tabs
with Clock = clock_at("2027-03-01T12:00:00Z")

// README.md walks through this one, so keep the two alike.
test "the example is made ready by its first fix, and one Undo brings it back" {
  tab = open_tab("/")
  example = whole_plan(tab)
  expect tab.texts(css(".problem strong"))
    == ["Prom is 7 days late.", "The final shipment has 2 signatures too many."]

  tab.click("Make it ready…")
  expect tab.texts(css(".fix .price b")) == ["$18,830", "$15,220", "$17,570"]
  expect tab.texts(css(".fix:first-of-type :is(.changes li, .outlook)")) == [
    "Move delivery from May 31 to Jun 7",
    "Put Spring sports just before Seniors",
    "Ready for the printer",
  ]
  expect not tab.has_text(css(".fixes"), "isn't recorded as sent")

  tab.click("Accept fix 1")
  expect tab.texts(css(".verdict :is(h2, .reminder)"))
    == ["Ready for the printer", "The first shipment, due Feb 15, isn't recorded as sent"]
  tab.click("Undo")
  expect whole_plan(tab) == example and gauges(tab)[2] == "$17,920 of $19,500"
}

test "for a much later Prom, delivery after school is out is the second fix" {
  tab = open_tab("/")
  tab.click("Edit Prom")
  enter(tab, "Photographs exist on", "2027-05-12")
  expect tab.is_visible("Prom is 18 days late.")
  tab.click("Make it ready…")
  expect tab.texts(css(".fix :is(.changes li, .price b)")) == [
    "Make it softcover instead of hardcover",
    "Move delivery from May 31 to Jun 7",
    "$15,670",
    "Move delivery from May 31 to Jun 21, after school is out",
    "$18,720",
    "Leave Prom out of the book",
    "$17,570",
  ]
}

test "a softcover that comes after school is out is billed for mailing, and not for rush" {
  tab = open_tab("/")
  for step in ["Softcover", "Week of Jun 21", "Bill"] { tab.click(step) }
  lines = table_rows(tab, 4)
  expect lines.last() == "Mailing, week of Jun 21 | 1 | $1,900.00 | $1,900.00"
  expect not lines.any(line => line.contains("Rush")) and gauges(tab)[2] == "$16,020 of $19,500"
}

test "Compare says that a plan is all sent and over budget, beside a pin that's ready" {
  tab = open_tab("/")
  for step in ["Softcover", "Pin this plan"] { tab.click(step) }
  for _ in 0..4 { send(tab) }
  enter(tab, "Budget ($)", "15000")
  tab.click("Compare")
  expect tab.texts(css(".compare .outlook"))
    == ["Ready for the printer", "Every page is sent. The cost is $220 over budget."]
  expect table_rows(tab, 3) == [
    "Budget | $19,500 | $15,000",
    "First shipment sent | Not sent | Sent Feb 22, with signatures 1, 5, 6 and 7",
    "Second shipment sent | Not sent | Sent Mar 22, with signatures 4 and 8",
    "Third shipment sent | Not sent | Sent Apr 19, with signatures 9 and 10",
    "Final shipment sent | Not sent | Sent May 10, with signatures 2 and 3",
  ]
}

test "the list of signatures to send calls a blank one Autographs" {
  tab = open_tab("/")
  for step in ["Softcover", "176 pages"] { tab.click(step) }
  expect gauges(tab)[2] == "$15,860 of $19,500"
  for step in ["Schedule", "Send"] { tab.click(step) }
  expect tab.texts(css(".sending label b")) == [1, 5, 6, 7, 11].map(number => "Signature {number}")
  expect tab.texts(css(".sending label small")).last() == "pp. 161–176: Autographs"
}

test "namesakes are numbered in the verdict and under Compare's strips, but not in the list or a strip" {
  tab = open_tab("/")
  for name in ["Prom", "Spring musical"] {
    tab.click("Edit {name}")
    enter(tab, "Name", "Spring events")
  }

  for step in ["Pin this plan", "Compare"] { tab.click(step) }
  expect tab.texts(css(".problem strong"))[0] == "Spring events (1 of 2) is 7 days late."
  expect tab.count(css(".compare .outlook"), showing: "Spring events (1 of 2) is 7 days late") == 2
  expect tab.texts(css(".section b"))[3..6] == ["Spring events", "Seniors", "Spring events"]
  tip = "Spring events pp. 30–35, Seniors pp. 36–57, Spring events pp. 58–63"
  expect tab.count(css(".strip[data-tip*='{tip}']")) == 2
  expect tab.count(css(".slivers [data-tip='Spring events']")) == 6
}

test "a file's unknown fields are ignored, and aren't saved again" {
  school = open_tab("/")
  school.click("Softcover")
  file = save(school)
  noted = file
    .replace(`"sent":[]`, `"sent":[],"note":"call Monday"`)
    .replace(`"name":"Prom"`, `"name":"Prom","editor":"staff"`)
  expect noted.contains("call Monday") and noted.contains("staff")

  home = open_tab("/", browser: "home")
  pick(home, "noted.json", noted)
  expect gauges(home)[2] == "$15,220 of $19,500" and save(home) == file
}
