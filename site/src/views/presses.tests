// A press does what it was aimed at, however the page changes around it.
import json
import test_tabs { BrowserTab, css, open_blank_tab, wait }
import ../rules/changes { applied }
import ../rules/examples { sent_without, softcover }
import ../rules/plan { Plan }
import ../rules/sample { first_plan }
import ./helpers { all_that_she_has, enter, saved_plan, store_pin, store_plan, table_rows }

with test_tabs

type Pointer = mouse | finger

// A point of the window, which stays where it is if the page moves.
data Spot { x: F64, y: F64 }

fn open_at(width: Int, height: Int, pointer: Pointer, saved: Str? = none) -> BrowserTab {
  tab = open_blank_tab()
  if saved is some(text) { tab.store(:local, "plan", text) }
  if pointer == :finger { tab.add_touch_screen() }
  tab.resize(width, height)
  tab.set_frame_rate(10)
  tab.visit("/")
  tab
}

fn middle_of(tab: BrowserTab, target: Str) -> Spot {
  box = tab.bounding_box(target)
  Spot { x: box.x + box.width / 2.0, y: box.y + box.height / 2.0 }
}

// Scrolls until the target is this far from the top of the window, or the page ends.
fn scroll_to(tab: BrowserTab, target: Str, y: F64) {
  tab.scroll_by(css(".title-bar"), 0.0, tab.bounding_box(target).y - y)
}

// Presses whatever is there for 0.1 s, and then pauses for long enough not to make a double press.
fn press(tab: BrowserTab, pointer: Pointer, spot: Spot) {
  body = tab.bounding_box(css("body"))
  (x, y) = (spot.x - body.x, spot.y - body.y)
  match pointer {
    :mouse => {
      tab.point_at(css("body"), x, y)
      tab.pointer_down()
      wait(100ms)
      tab.pointer_up()
    }
    :finger => {
      tab.finger_down(css("body"), x, y)
      wait(100ms)
      tab.finger_up()
    }
  }

  wait(600ms)
}

test "two taps in one spot take two pages from Seniors, with the map's end showing" {
  set_time_limit(120s)
  tab = open_at(390, 800, :finger)
  scroll_to(tab, css("#sections-title"), 320.0)
  spot = middle_of(tab, "Take a page from Seniors")
  for _ in 0..2 { press(tab, :finger, spot) }
  expect saved_plan(tab) == applied(first_plan, [:resize(5, 20)])
  for _ in 0..2 { tab.click("Undo") }
  expect saved_plan(tab) == first_plan and tab.is_disabled("Undo")
}

test "four taps in one spot give four pages to Homecoming" {
  set_time_limit(120s)
  tab = open_at(360, 640, :finger)
  scroll_to(tab, css("#sections-title"), 320.0)
  spot = middle_of(tab, "Add a page to Homecoming")
  for _ in 0..4 { press(tab, :finger, spot) }
  expect saved_plan(tab) == applied(first_plan, [:resize(2, 12)])
  expect tab.is_visible("All 160 pages are used.")
}

// Presses a button where it is, and checks that it's still there.
fn expect_it_stays(tab: BrowserTab, pointer: Pointer, button: Str) {
  (spot, before) = (middle_of(tab, button), saved_plan(tab))
  press(tab, pointer, spot)
  expect saved_plan(tab) != before
  now = middle_of(tab, button)
  expect (now.x - spot.x).abs() <= 1.0 and (now.y - spot.y).abs() <= 1.0
}

// Within a few presses, Seniors passes 100 pages, the count of blank pages passes 10 and then gets
// a warning, and the cost crosses the budget.
fn near_every_limit() -> Plan {
  fewer = applied(softcover, [:remove(7), :remove(9), :remove(10), :remove(11), :remove(12)])
  applied(fewer, [:resize(3, 6), :resize(5, 101), :move(5, 2), :budget(16_000)])
}

test "at any width, and however far she has scrolled, a section's buttons stay where she pressed" {
  set_time_limit(120s)
  (width, height, pointer, pane): (Int, Int, Pointer, Text) = each(
    (320, 640, :finger, "Spreads"),
    (390, 800, :finger, "Schedule"),
    (768, 1024, :finger, "Compare"),
    (768, 1800, :mouse, "Compare"),
    (1000, 1000, :mouse, "Spreads"),
    (1440, 900, :mouse, "Spreads"),
  )
  tab = open_at(width, height, pointer, saved: json.encode(near_every_limit()))
  tab.click(pane)

  // The row is at the foot of the window, or as near to its top as the page can bring it.
  scroll_to(
    tab,
    "Edit Seniors",
    each(F64(height) - 60.0, tab.bounding_box(css(".title-bar")).height + 5.0),
  )
  for _ in 0..7 { expect_it_stays(tab, pointer, "Take a page from Seniors") }
  for _ in 0..2 { expect_it_stays(tab, pointer, "Seniors in color") }
  for _ in 0..7 { expect_it_stays(tab, pointer, "Add a page to Seniors") }
}

test "a section's buttons stay put even if the press takes a warning off the top of the page" {
  set_time_limit(120s)
  tab = open_at(each(390, 1000, 1440), 900, :mouse, saved: "junk")
  scroll_to(tab, "Edit Seniors", each(340.0, 840.0))
  expect tab.count(css(".alert")) == 1
  for _ in 0..2 { expect_it_stays(tab, :mouse, "Take a page from Seniors") }
  expect tab.count(css(".alert")) == 0
}

test "a section's buttons stay put on a page too short to scroll, stretched until the next change" {
  set_time_limit(120s)
  tab = open_at(768, 2400, :mouse)
  tab.click("Compare")
  page = tab.bounding_box(css("body"))

  // This goes over budget, so the verdict gets taller.
  expect_it_stays(tab, :mouse, "Faculty in color")
  tab.press("ctrl+z")
  expect tab.bounding_box(css("body")) == page
}

// Types in a field, and with no Enter, scrolls to a control if she has to and presses it.
fn type_and_press(tab: BrowserTab, pointer: Pointer, field: Str, entry: Str, control: Str) {
  tab.type(field, entry)
  if not (110.0 < tab.bounding_box(control).y < 740.0) { scroll_to(tab, control, 500.0) }
  press(tab, pointer, middle_of(tab, control))
}

fn open_for(pointer: Pointer) -> BrowserTab {
  if pointer == :mouse { open_at(1440, 1000, :mouse) } else { open_at(390, 800, :finger) }
}

test "a press on Pin this plan that confirms a budget pins the plan with that budget" {
  set_time_limit(120s)
  pointer = each(Pointer.all)
  tab = open_for(pointer)
  for step in ["Pin this plan", "Softcover"] { tab.click(step) }
  type_and_press(tab, pointer, "Budget ($)", "14000", "Pin this plan")
  for step in ["70 lb matte", "Compare"] { tab.click(step) }
  expect tab.texts(css(".compare h3")) == ["Pinned plan, $15,220", "Current plan, $14,500"]
  expect tab.value("Budget ($)") == "14000"
  expect table_rows(tab, 3) == ["Paper | 80 lb gloss | 70 lb matte", "Cost | $15,220 | $14,500"]
}

test "a click on Bill that confirms a budget shows the bill" {
  set_time_limit(120s)
  tab = open_for(:mouse)
  tab.click("Softcover")
  type_and_press(tab, :mouse, "Budget ($)", "14000", "Bill")
  expect tab.attribute("Bill", "aria-selected") == "true"
  expect tab.texts(css(".problem strong")) == ["The cost is $1,220 over budget."]
}

test "a click on Send that confirms a budget lists the signatures to send" {
  set_time_limit(120s)
  tab = open_for(:mouse)
  for step in ["Softcover", "Schedule"] { tab.click(step) }
  type_and_press(tab, :mouse, "Budget ($)", "14000", "Send")
  expect tab.is_visible("Send the first shipment, Feb 22") and saved_plan(tab)?.budget == 14_000
}

// A control from each part of the page, after the view that shows it.
const controls: List<(Text, Text)> = [
  ("Spreads", "Pin this plan"),
  ("Spreads", "Terms"),
  ("Spreads", "Opening, pp. 1–5"),
  ("Schedule", "Send"),
  ("Schedule", "Reopen"),
  ("Compare", "Go back to it"),
  ("Compare", "Unpin"),
  ("Spreads", "Edit Prom"),
  ("Spreads", "Take a page from Prom"),
  ("Spreads", "176 pages"),
  ("Spreads", "Undo"),
]

// Loads a plan with a pin and no history. Its first shipment went empty, so the copies are free.
fn start_again(tab: BrowserTab, budget: Int, pane: Str) {
  plan = Plan { ..sent_without(softcover, [[1, 5, 6, 7]]), budget }
  store_plan(tab, plan, is_heard: false)
  tab.store(:local, "history", "", is_heard: false)
  store_pin(tab, json.encode(first_plan), is_heard: false)
  tab.reload()
  tab.click(pane)
}

test "a press that confirms an entry does just what Enter and then that press would" {
  set_time_limit(120s)
  pointer = each(Pointer.all)

  // The first brings a problem, and the second clears one.
  (budget, field, entry): (Int, Text, Text) =
    each((19_500, "Budget ($)", "14000"), (15_000, "Copies", "300"))
  tab = open_for(pointer)
  for (pane, control) in controls {
    start_again(tab, budget, pane)
    enter(tab, field, entry)
    tab.click(control)
    expected = all_that_she_has(tab)

    start_again(tab, budget, pane)
    type_and_press(tab, pointer, field, entry, control)
    expect all_that_she_has(tab) == expected
  }
}

test "a press that confirms a blocked entry opens only that entry's dialog" {
  set_time_limit(120s)
  pointer = each(Pointer.all)
  tab = open_for(pointer)
  for (pane, control) in controls {
    start_again(tab, 19_500, pane)
    enter(tab, "Copies", "2000")
    expected = all_that_she_has(tab)
    expect tab.is_visible("That choice is blocked")

    start_again(tab, 19_500, pane)
    type_and_press(tab, pointer, "Copies", "2000", control)
    expect all_that_she_has(tab) == expected
  }
}

test "a press on an option's lock still chooses it, if the entry takes the lock away" {
  set_time_limit(120s)
  tab = open_for(:mouse)
  tab.click("Softcover")
  enter(tab, "Budget ($)", "15500")
  lock = middle_of(tab, css(".option[aria-label='176 pages'] svg"))
  tab.type("Budget ($)", "25000")
  press(tab, :mouse, Spot { ..lock, x: lock.x - 2.0, y: lock.y + 2.0 })
  expect saved_plan(tab) == Plan { ..softcover, budget: 25_000, signatures: 11 }
}

test "sliding off a button takes the entry but not the press, and the page then settles" {
  set_time_limit(120s)
  tab = open_for(:mouse)
  tab.type("Budget ($)", "14000")
  tab.hover("Pin this plan")
  tab.pointer_down()
  tab.point_at(css("h1"), 5.0, 5.0)
  tab.pointer_up()
  wait(600ms)
  expect saved_plan(tab)?.budget == 14_000 and tab.stored(:local, "pinned") is none
  expect not tab.bounding_box(css(".work")).overlaps(tab.bounding_box(css(".verdict")))
}
