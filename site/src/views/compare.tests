import json
import test_tabs { BrowserTab, css, open_tab, role }
import unicode
import ../rules/examples { Edit, crowded, edited, first_sent, sent_without, softcover }
import ../rules/sample { first_plan }
import ./helpers {
  add_section, enter, gauges, open_with, open_with_pin, saved_plan, send, store_pin, table_rows,
  whole_plan, with_section_ids,
}

with test_tabs

test "a pinned plan stays as it was, and the table lists just what differs" {
  tab = open_tab("/")
  tab.click("Pin this plan")
  tab.click("Softcover")
  tab.click("Faculty in color")
  tab.click("Edit Ads & index")
  tab.click("Remove")
  tab.reload()
  tab.click("Compare")
  expect tab.texts(css(".compare h3")) == ["Pinned plan, $17,920", "Current plan, $16,840"]
  expect tab.texts(css(".compare .badge")) == ["−$1,080"]
  expect tab.texts(css(".compare .outlook")) == [
    "Not ready: Prom is 7 days late. The final shipment has 2 signatures too many.",
    "Ready for the printer",
  ]
  expect table_rows(tab, 3) == [
    "Binding | Hardcover | Softcover",
    "Final deadline | Apr 26 | May 10",
    "Final shipment | 4 with room for 2 | 2 with room for 3",
    "Color signatures | 7 | 9",
    "Cost | $17,920 | $16,840",
    "Faculty | pp. 90–97, black & white, Oct 9 | pp. 90–97, color, Oct 9",
    "Ads & index | pp. 146–156, black & white, Mar 26 | Left out",
  ]
}

test "Compare lists a change of pages, paper, copies, week, budget or a section's name" {
  tab = open_tab("/")
  tab.click("Pin this plan")
  for choice in ["176 pages", "70 lb matte", "Week of Jun 7"] { tab.click(choice) }
  enter(tab, "Copies", "300")
  enter(tab, "Budget ($)", "20000")
  tab.click("Edit Prom")
  enter(tab, "Name", "Formal")
  tab.click("Compare")
  rows = table_rows(tab, 3)
  expect rows[..4] == [
    "Pages | 160 | 176",
    "Paper | 80 lb gloss | 70 lb matte",
    "Copies | 400 | 300",
    "Delivery week | May 31 | Jun 7",
  ]
  expect rows.has("Budget | $19,500 | $20,000")
  expect rows.last() == "Formal | As Prom, pp. 30–35, color, May 1 | pp. 30–35, color, May 1"
}

test "going back to the pinned plan can be undone" {
  tab = open_tab("/")
  for step in ["Pin this plan", "Softcover", "Compare", "Go back to it"] { tab.click(step) }
  expect gauges(tab)[2] == "$17,920 of $19,500"
  tab.click("Undo")
  expect gauges(tab)[2] == "$15,220 of $19,500"
}

test "a pin that's replaced or removed can be put back" {
  tab = open_tab("/")
  for step in ["Pin this plan", "Softcover", "Compare"] { tab.click(step) }
  tab.click(each("Pin this plan", "Unpin"))
  expect not tab.is_visible("Pinned plan, $17,920")
  tab.click("Put it back")
  expect tab.is_visible("Pinned plan, $17,920")
}

test "a pin can still be put back after she has pinned another" {
  tab = open_tab("/")
  for step in ["Pin this plan", "Softcover", "Compare", "Unpin", "Pin this plan", "Put it back"] {
    tab.click(step)
  }

  expect tab.is_visible("Pinned plan, $17,920")
}

test "whatever she pins and unpins, each plan that's displaced is on offer" {
  set_time_limit(120s)
  tab = open_tab("/")
  for step in ["Pin this plan", "Compare"] { tab.click(step) }
  var displaced = List<Text>(), pinned: Text? = "$17,920"
  for (choice, cost) in [("Softcover", "$15,220"), ("70 lb matte", "$14,500")] {
    tab.click(choice)
    if pinned is some(was) { displaced.push(was) }
    is_unpinning = pinned is not none and each(false, true)
    tab.click(if is_unpinning { "Unpin" } else { "Pin this plan" })
    pinned = if is_unpinning { none } else { cost }
  }

  expect tab.count("Put it back") == displaced.size
  for cost in displaced { expect tab.count(css("[data-kind]"), showing: cost) == 1 }
}

test "putting a pin back doesn't lose the one that another tab has made since" {
  (here, there) = (open_tab("/"), open_tab("/"))
  for step in ["Pin this plan", "Softcover", "Compare", "Unpin"] { here.click(step) }
  for step in ["Pin this plan", "Compare"] { there.click(step) }
  here.click("Put it back")
  expect there.is_visible("Pinned plan, $17,920")
  here.click("Put it back")
  expect there.is_visible("Pinned plan, $15,220") and not here.is_visible("Put it back")
}

test "a pin that was made while this tab slept is offered back too" {
  tab = open_tab("/")
  store_pin(tab, json.encode(softcover), is_heard: false)
  for step in ["Pin this plan", "Compare", "Put it back"] { tab.click(step) }
  expect tab.is_visible("Pinned plan, $15,220")
}

test "a saved pin that the page couldn't have made isn't offered, and she can pin another" {
  (twins, too_many) = (with_section_ids([1, 2, 1]), with_section_ids(List.filled_by(31, id => id)))
  tab = open_with_pin(first_plan, each(twins, too_many, Plan { ..first_plan, signatures: 9 }))
  tab.click("Compare")
  expect tab.is_visible("Your pinned plan couldn't be read.")
    and not tab.is_visible("Go back to it")
  tab.click("Pin this plan")
  expect not tab.is_visible("Your pinned plan couldn't be read.")
    and tab.is_visible("Go back to it")
}

test "she can go back to a saved pin of thirty sections" {
  tab = open_with_pin(first_plan, with_section_ids(List.filled_by(30, id => id)))
  for step in ["Compare", "Go back to it"] { tab.click(step) }
  tab.reload()
  expect tab.count(css(".section")) == 30
}

// A text as a tab reads it back. Its spaces are JavaScript's, which differ from Unicode's in two
// characters.
fn as_read(text: Str) -> Text {
  var spaced = ""
  for char in text.chars {
    is_space = char == '\u{feff}' or (char != '\u{85}' and unicode.trim("{char}").is_empty())
    spaced.push_char(if is_space { ' ' } else { char })
  }

  spaced.split(' ').list().filter(word => not word.is_empty()).map(word => Text(word)).join(" ")
}

fn expect_every_row(pinned: Book, current: Book) {
  tab = open_with_pin(current, pinned)
  tab.click("Compare")
  cells =
    difference_words.rows(pinned, current).flat_map(row => row.cells.map(cell => as_read(cell)))
  expect table_rows(tab, 1) == cells
  expect tab.is_visible(css(".compare .empty")) == (pinned == current)
}

test "Compare draws every row, for any two plans" (here: List<Edit>, there: List<Edit>) {
  set_time_limit(120s)
  expect_every_row(edited(here), edited(there))
}

test "Compare draws every row for a name with an unusual space" {
  set_time_limit(120s)
  renamed = edited([:rename(1, each("a\u{85}", "a\u{feff}", "a\u{a0}", "a\u{2028}"))])
  expect renamed != first_plan
  expect_every_row(renamed, first_plan)
}

test "Compare draws every row for two full books that share no section, and for a blank one" {
  set_time_limit(120s)
  other = with_section_ids(List.filled_by(each(30, 0), at => 100 + at))
  expect difference_words.rows(crowded(0), other).size > 30 + other.sections.size
  expect_every_row(crowded(0), other)
}

test "a space too many in a name makes no difference" {
  tab = open_tab("/")
  for step in ["Pin this plan", "Compare", "Edit Student life"] { tab.click(step) }
  enter(tab, "Name", "Student  life")
  expect tab.has_text(css(".compare"), "The two are the same.")
    and not tab.is_visible(role(:button, "Save"))
}

test "a section that takes a removed one's place isn't shown as that one renamed" {
  tab = open_tab("/")
  for step in ["Edit Ads & index", "Remove"] { tab.click(step) }
  add_section(tab, "Band")
  for step in ["Pin this plan", "Edit Band", "Remove"] { tab.click(step) }
  tab.reload()
  add_section(tab, "Choir")
  tab.click("Compare")
  expect table_rows(tab, 3) == [
    "Choir | Left out | pp. 134–137, color, Feb 1",
    "Band | pp. 134–137, color, Feb 1 | Left out",
  ]
}

test "a new section isn't shown as a removed one renamed, when Start over brings that back" {
  tab = open_tab("/")
  for step in ["Edit Ads & index", "Remove"] { tab.click(step) }
  tab.reload()
  add_section(tab, "Band")
  for step in ["Pin this plan", "Start over", "Compare"] { tab.click(step) }
  expect table_rows(tab, 3).last() == "Band | pp. 134–137, color, Feb 1 | Left out"
}

test "a new section isn't shown as a removed one renamed, when a pin that's put back has that" {
  tab = open_tab("/")
  add_section(tab, "Band")
  for step in ["Pin this plan", "Undo"] { tab.click(step) }
  tab.reload()
  for step in ["Compare", each("Unpin", "Pin this plan")] { tab.click(step) }

  // Another tab has no way to know of the displaced pin.
  add_section(if each(true, false) { open_tab("/") } else { tab }, "Choir")
  tab.click("Put it back")
  expect table_rows(tab, 3) == [
    "Choir | Left out | pp. 146–149, color, Feb 1",
    "Band | pp. 146–149, color, Feb 1 | Left out",
  ]
}

// Pins the softcover with Prom in this place, undoes that, and sends the first shipment.
fn pin_then_send(place: Str) -> BrowserTab {
  tab = open_with(softcover)
  tab.click("Edit Prom")
  tab.type("Place", place)
  for step in ["Save", "Pin this plan", "Undo"] { tab.click(step) }
  send(tab)
  tab.click("Compare")
  tab
}

test "going back to a pin keeps today's shipments" {
  tab = pin_then_send("Before Spring musical")
  expect table_rows(tab, 3).filter(row => row.contains("sent"))
    == ["First shipment sent | Not sent | Sent Feb 22, with signatures 1, 5, 6 and 7"]
  before = whole_plan(tab)
  tab.click("Go back to it")
  expect gauges(tab)[2] == "$15,045 of $19,500" and tab.is_disabled("Go back to it")
  expect table_rows(tab, 3)
    == ["First shipment sent | Not sent | Sent Feb 22, with signatures 1, 5, 6 and 7"]
  tab.click("Undo")
  expect whole_plan(tab) == before
}

test "going back to a pin is refused, with the reason, if it would change what was sent" {
  tab = pin_then_send("Before Spring sports")
  expect tab.is_disabled("Go back to it")
  expect tab.texts(css(".refusal strong")) == ["Blocked by sent signatures 5, 6 and 7."]
}

test "a pin's own shipments come back only if none is sent now" {
  pinned = Plan { ..sent_without(softcover, [[7], [4, 7, 8]]), budget: 16_000 }
  current = each(softcover, first_sent())
  tab = open_with_pin(current, pinned)
  tab.click("Compare")
  expect table_rows(tab, 3).has("Second shipment sent | Sent Mar 22, with no signatures | Not sent")
  tab.click("Go back to it")
  sent = if current == softcover { pinned.sent } else { current.sent }
  expect saved_plan(tab) == Plan { ..pinned, sent }
}
