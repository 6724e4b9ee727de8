import test_tabs { BrowserTab, css, open_blank_tab, open_tab, wait }
import ../rules/examples { first_sent, sent_without, softcover }
import ../rules/plan { Plan }
import ../rules/sample { first_plan }
import ./helpers { clock_at, enter, gauges, open_with, send, store_plan }

with test_tabs

test "the first plan's problems are explained, with the decisions behind them" {
  tab = open_tab("/")
  expect tab.is_visible("Not ready: 2 problems")
  expect tab.texts(css(".gauges dd")) == ["128 of 160", "4 with room for 2", "$17,920 of $19,500"]
  expect tab.texts(css(".gauges .over dt")) == ["Pages on time", "Final shipment, Apr 26"]
  expect tab.texts(css(".problem p")) == [
    "Prom is 7 days late. Its photographs must exist by Apr 24 to be laid out for the final deadline, Apr 26.",
    "The final shipment has 2 signatures too many. Signatures 2, 3, 9 and 10 wait for it, and a hardcover book may send only 2.",
  ]
  expect tab.texts(css(".blockers li")) == [
    "Prom photographed May 1", "Week of May 31", "Hardcover",
    "Week of May 31", "Hardcover", "Prom on pp. 30–35", "Spring sports on pp. 134–145",
  ]
}

test "sixteen or more blank pages get a warning, and the plan is still ready" {
  tab = open_tab("/")
  for step in ["Softcover", "176 pages"] { tab.click(step) }
  expect tab.is_visible("Ready for the printer") and gauges(tab)[2] == "$15,860 of $19,500"
  expect tab.texts(css(".verdict .caution")) == ["20 pages will be printed blank"]
  expect tab.count(css(".verdict button")) == 0

  for _ in 11..15 { tab.click("Add a page to Ads & index") }
  expect tab.texts(css(".verdict .caution")) == ["16 pages will be printed blank"]
  tab.click("Add a page to Ads & index")
  expect tab.count(css(".verdict .caution")) == 0 and tab.count(css(".blank .page")) == 15
}

test "a plan that isn't ready is warned of blank pages, and has no more problems for them" {
  tab = open_tab("/")
  tab.click("192 pages")
  expect tab.texts(css(".verdict .caution")) == ["36 pages will be printed blank"]
  expect tab.is_visible("Not ready: 2 problems") and tab.count(css(".problem")) == 2
}

test "a book with no sections is ready, with a warning of all its pages" {
  tab = open_with(Plan { ..first_plan, sections: [] })
  expect tab.texts(css(".verdict .caution")) == ["160 pages will be printed blank"]
  expect tab.is_visible("Ready for the printer")
}

test "a section that has all gone is never late, and one that's partly gone names the rest" {
  tab = open_with(first_sent())
  tab.click("Edit Faculty")
  tab.type("Photographs exist on", "2027-05-20")
  expect tab.is_visible("All its pages have been sent, so no date can make them late.")
  tab.click("Save")
  expect tab.is_visible("Ready for the printer") and tab.count(css(".section .overdue")) == 0

  tab.click("Edit Underclass")
  expect tab.is_visible("That's in time for the second shipment, due Mar 22.")
  enter(tab, "Photographs exist on", "2027-05-20")
  expect tab.texts(css(".problem p")) == [
    "Underclass is 12 days late. Its photographs must exist by May 8 to be laid out for the final deadline, May 10. It's late because of p. 64, still to be sent.",
  ]
  expect gauges(tab) == ["144 of 160", "3 with room for 3", "$15,395 of $19,500"]
}

test "a crowded final shipment isn't blamed on dates once the others have gone" {
  tab = open_with(sent_without(softcover, [[7], [7], [7, 9]]))
  expect tab.texts(css(".problem p")) == [
    "The final shipment has 1 signature too many. Signatures 2, 3, 7 and 9 wait for it, and a softcover book may send only 3. Every earlier shipment has been sent.",
  ]
  expect tab.texts(css(".blockers li")) == ["Softcover", "160 pages"]
}

test "once every page is sent the verdict says so, and still reports the budget" {
  tab = open_with(sent_without(softcover, [[], [], [], []]))
  expect tab.texts(css(".verdict h2")) == ["Every page is sent"] and tab.count(css(".problem")) == 0
  enter(tab, "Budget ($)", "15000")
  expect tab.texts(css(".verdict :is(h2, strong)"))
    == ["Every page is sent", "The cost is $220 over budget."]
  tab.click("Make it ready…")
  expect tab.texts(css(".fix .changes li")) == ["Change the budget from $15,000 to $15,250"]
}

fn reminders(tab: BrowserTab) -> List<Text> { tab.texts(css(".verdict .reminder")) }

test "from the day after a deadline the verdict warns, until the shipment is sent" {
  set_time_limit(120s)
  with Clock = clock_at("2027-02-22T23:50:00Z") {
    tab = open_with(softcover)
    expect reminders(tab).is_empty()

    wait(12m)
    expect reminders(tab) == ["The first shipment, due Feb 22, isn't recorded as sent"]
    expect tab.is_visible("Ready for the printer") and tab.is_disabled("Undo")
    send(tab)
    expect reminders(tab).is_empty()
  }
}

test "the warning names the earliest open shipment, by the date where she is" {
  set_time_limit(120s)
  (moment, zone, count, warning) = each(
    ("2027-03-23T03:00:00Z", "America/Chicago", 1, ""),
    (
      "2027-03-22T16:00:00Z",
      "Asia/Tokyo",
      1,
      "The second shipment, due Mar 22, isn't recorded as sent",
    ),
    ("2031-01-01T12:00:00Z", "UTC", 0, "The first shipment, due Feb 22, isn't recorded as sent"),
    ("2031-01-01T12:00:00Z", "UTC", 4, ""),
    ("2020-06-01T12:00:00Z", "UTC", 0, ""),
  )
  with Clock = clock_at(moment) {
    tab = open_blank_tab()
    tab.set_time_zone(zone)
    store_plan(tab, sent_without(softcover, List.filled(count, List<Int>())))
    tab.visit("/")
    expect reminders(tab).join("") == warning and tab.count(css(".problem")) == 0
  }
}
