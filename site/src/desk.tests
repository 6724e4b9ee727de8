import json
import random
import test_tabs { BrowserTab, css, open_tab }
import ./rules/examples { softcover }
import ./rules/plan { Plan }
import ./views/helpers {
  enter, gauges, open_with, saved_plan, store_pin, store_plan, whole_plan, with_section_ids,
}

with test_tabs

test "the plan is still there after a reload, and so is an undo of it" {
  tab = open_tab("/")
  tab.click("Softcover")
  shown = whole_plan(tab)
  tab.click("70 lb matte")
  tab.click("Undo")
  tab.reload()
  expect whole_plan(tab) == shown
}

test "starting over can be undone" {
  tab = open_tab("/")
  tab.click("Softcover")
  tab.click("Start over")
  expect gauges(tab)[2] == "$17,920 of $19,500"
  tab.click("Undo")
  expect gauges(tab)[2] == "$15,220 of $19,500"
}

test "one undo reverses a fix after a reload, and one redo brings it back after another" {
  tab = open_tab("/")
  before = whole_plan(tab)
  for step in ["Make it ready…", "Accept fix 1"] { tab.click(step) }
  fixed = whole_plan(tab)
  tab.reload()
  tab.click("Undo")
  expect tab.attribute("Week of May 31", "aria-pressed") == "true"
  expect tab.is_visible("Spring sports on pp. 134–145") and gauges(tab)[2] == "$17,920 of $19,500"
  expect whole_plan(tab) == before and tab.is_disabled("Undo")

  tab.reload()
  tab.click("Redo")
  expect tab.is_visible("Ready for the printer") and gauges(tab)[2] == "$18,830 of $19,500"
  expect whole_plan(tab) == fixed and tab.is_disabled("Redo")
}

test "starting over, or going back to the pin, can be undone after a reload" {
  tab = open_tab("/")
  for step in ["Pin this plan", "Compare"] { tab.click(step) }
  enter(tab, "Copies", "450")
  tab.click(each("Start over", "Go back to it"))
  tab.reload()
  expect tab.value("Copies") == "400"
  tab.click("Undo")
  expect tab.value("Copies") == "450" and gauges(tab)[2] == "$19,252.50 of $19,500"
  tab.click("Compare")
  expect tab.is_visible("Pinned plan, $17,920")
}

test "a hundred steps can be undone after she closes the page and comes back" {
  set_time_limit(120s)
  first = open_tab("/")
  for step in 1..=101 { enter(first, "Budget ($)", "{20_000 + step}") }
  first.close()
  tab = open_tab("/")
  for _ in 0..100 { tab.click("Undo") }
  expect gauges(tab)[2] == "$17,920 of $20,001"
}

fn has_no_history(tab: BrowserTab) -> Bool { tab.is_disabled("Undo") and tab.is_disabled("Redo") }

test "a plan that was saved without a history opens as it is, with nothing to undo" {
  tab = open_with(softcover)
  expect gauges(tab)[2] == "$15,220 of $19,500" and has_no_history(tab)
}

test "a spoiled history is dropped, and the plan still opens" {
  set_time_limit(120s)
  tab = open_tab("/")
  for step in ["Softcover", "70 lb matte", "Undo"] { tab.click(step) }
  sound = tab.stored(:local, "history") else panic("no history was saved")
  spoiled: List<Text> = [
    "junk",
    "",
    "[".repeat(100_000),
    sound.replace("hardcover", "stapled"),
    sound.replace("matte", "vellum"),
    sound.replace("19500", "19501"),
  ]
  for text in spoiled {
    tab.store(:local, "history", text)
    tab.reload()
    expect gauges(tab)[2] == "$15,220 of $19,500" and has_no_history(tab)
    expect saved_plan(tab) == softcover and tab.count(css(".alert")) == 0
  }

  tab.click("176 pages")
  tab.reload()
  tab.click("Undo")
  expect saved_plan(tab) == softcover and tab.is_disabled("Undo")
}

test "no history belongs to a saved plan that's missing or unreadable" {
  tab = open_tab("/")
  for step in ["Softcover", "Start over"] { tab.click(step) }
  tab.store(:local, "plan", each(some(Text("junk")), none))
  tab.reload()
  expect gauges(tab)[2] == "$17,920 of $19,500" and has_no_history(tab)
}

test "a change in another tab withdraws this one's offers" {
  (here, there) = (open_tab("/"), open_tab("/"))
  here.click("70 lb matte")
  here.click("Make it ready…")
  expect here.is_visible("Accept fix 1")
  there.click("Softcover")
  expect not here.is_visible("Accept fix 1")
  expect gauges(here)[2] == "$14,500 of $19,500" and whole_plan(here) == whole_plan(there)
}

test "undo in any tab takes back the latest change, whichever tab made it" {
  (first, second) = (open_tab("/"), open_tab("/"))
  first.click("Softcover")
  expect gauges(second)[2] == "$15,220 of $19,500"
  shown = whole_plan(first)
  second.click("70 lb matte")
  expect gauges(first)[2] == "$14,500 of $19,500"

  first.click("Undo")
  for tab in [first, second] { expect whole_plan(tab) == shown }
  second.click("Undo")
  for tab in [first, second] {
    expect gauges(tab)[2] == "$17,920 of $19,500" and tab.is_disabled("Undo")
  }

  first.click("Redo")
  for tab in [first, second] { expect whole_plan(tab) == shown }
}

test "one undo in another tab reverses a fix, and nothing else" {
  (here, there) = (open_tab("/"), open_tab("/"))
  there.click("70 lb matte")
  before = whole_plan(there)
  for step in ["Make it ready…", "Accept fix 1"] { here.click(step) }
  expect there.is_visible("Ready for the printer")
  there.press("ctrl+z")
  expect whole_plan(here) == before and whole_plan(there) == before
}

type Act = grow | shrink | start_over | undo | redo | reload

test "two tabs that take turns at random walk one history" {
  set_time_limit(120s)
  tabs = [open_tab("/"), open_tab("/")]
  var budgets: List<Int> = [19_500], at = 0
  var rng = random.new(each(1, 2))
  for _ in 0..30 {
    (tab, act) = (tabs[rng.below(2)], Act.all[rng.below(Act.all.size)])
    var next = budgets[at]
    match act {
      :grow | :shrink => {
        next += if act is :grow { 1 } else { -1 }
        enter(tab, "Budget ($)", "{next}")
      }
      :start_over => if next != 19_500 {
        next = 19_500
        tab.click("Start over")
      }
      :undo => {
        tab.press("ctrl+z")
        at = max(0, at - 1)
      }
      :redo => {
        tab.press("ctrl+shift+z")
        at = min(budgets.size - 1, at + 1)
      }
      :reload => tab.reload()
    }

    if act is :grow | :shrink | :start_over and next != budgets[at] {
      at += 1
      budgets = budgets[..at] + [next]
    }

    for one in tabs {
      expect gauges(one)[2] == "$17,920 of ${budgets[at].with_commas()}"
      expect (one.is_disabled("Undo"), one.is_disabled("Redo")) == (at == 0, at == budgets.size - 1)
    }
  }
}

// What another tab would have after starting on the example, and then going to each of these.
fn editor_after(books: [Book]) -> Editor {
  var theirs = Editor(example)
  for book in books { theirs.switch_to(book) }
  theirs
}

const longer_run: Book = Plan { ..example, copies: 450 }

test "an open tab keeps the steps that are too old to save" {
  set_time_limit(120s)
  theirs = editor_after(List.filled_by(100, step => Plan { ..example, budget: 20_000 + step }))
  tab = open_with(theirs.plan)
  tab.store(:local, "history", theirs.history_text())
  for step in ["Softcover", "70 lb matte"] { tab.click(step) }
  for _ in 0..102 { tab.click("Undo") }
  expect gauges(tab)[2] == "$17,920 of $19,500"
}

test "another tab's plan and history may arrive in either order" {
  tab = open_tab("/")
  writes: List<(Text, Text)> = [
    ("plan", json.encode(longer_run)),
    ("history", editor_after([softcover, longer_run]).history_text()),
  ]
  for (key, text) in each(writes, writes.reversed()) { tab.store(:local, key, text) }
  tab.click("Undo")
  expect saved_plan(tab) == softcover
}

test "a tab that slept catches up on the history, even if the plan has ended where it began" {
  tab = open_tab("/")
  tab.click("Softcover")
  (latest, previous): (Book, Book) = each((longer_run, softcover), (softcover, longer_run))
  theirs = editor_after([softcover, previous, latest])
  store_plan(tab, latest, is_heard: false)
  tab.store(:local, "history", theirs.history_text(), is_heard: false)

  tab.click(each("Undo", "70 lb matte"))
  expect tab.is_visible("Another tab has changed the plan, so nothing was done.")
  expect saved_plan(tab) == latest
  expect tab.stored(:local, "history") == theirs.history_text()
  tab.click("Undo")
  expect saved_plan(tab) == previous
}

test "a history that's spoiled under an open tab doesn't hold up her next change" {
  set_time_limit(120s)
  tab = open_tab("/")
  tab.click("Softcover")
  spoiled: Text? = each(none, some(Text("junk")), some(editor_after([longer_run]).history_text()))
  tab.store(:local, "history", spoiled, is_heard: each(true, false))
  tab.click("70 lb matte")
  expect gauges(tab)[2] == "$14,500 of $19,500"
  tab.reload()
  tab.click("Undo")
  expect gauges(tab)[2] == "$15,220 of $19,500"
}

test "a saved plan that has turned unreadable unnoticed doesn't hold up her next change" {
  tab = open_tab("/")
  tab.click("Softcover")
  tab.store(:local, "plan", "junk", is_heard: false)
  tab.click("70 lb matte")
  expect gauges(tab)[2] == "$14,500 of $19,500"
}

test "a tab that slept through another's change doesn't save over it" {
  tab = open_tab("/")
  store_plan(tab, Plan { ..example, copies: 333 }, is_heard: false)
  tab.click("Softcover")
  expect tab.value("Copies") == "333"
  expect tab.is_visible("Another tab has changed the plan, so nothing was done.")
  tab.click("Softcover")
  expect saved_plan(tab) == Plan { ..softcover, copies: 333 }
}

test "with no room to save, her changes and their history last until the tab closes" {
  tab = open_tab("/")
  tab.click("176 pages")
  tab.set_storage_full(true)
  for step in ["160 pages", "Softcover", "70 lb matte"] { tab.click(step) }
  expect gauges(tab)[2] == "$14,500 of $19,500"
  tab.click("Undo")
  expect gauges(tab)[2] == "$15,220 of $19,500"
}

fn says_it_could_not_save(tab: BrowserTab) -> Bool { tab.has_text(css("body"), "save") }

test "a history that a failed save left behind doesn't later pass for the current one" {
  tab = open_tab("/")
  tab.click("Softcover")
  tab.set_storage_full(true)
  for step in ["70 lb matte", "80 lb gloss", "Undo"] { tab.click(step) }
  expect gauges(tab)[2] == "$14,500 of $19,500" and says_it_could_not_save(tab)
}

// Leaves at most 500 bytes of Chromium's 5 MB, which is half of what the example plan takes.
fn fill_storage(tab: BrowserTab) {
  // Asking about layout moves the test to Chromium, where the limit is real.
  _ = tab.bounding_box("Undo")
  used = tab.stored_keys(:local).sum(key => key.size + (tab.stored(:local, key) else "").size)
  tab.store(:local, "filler", "x".repeat(5 * 1024 * 1024 - used - 500))
}

test "with no room for the history, the plan is still saved, even if it has grown" {
  set_time_limit(120s)
  tab = open_with(with_section_ids([1]))
  for step in ["Softcover", "70 lb matte", "176 pages", "192 pages"] { tab.click(step) }
  fill_storage(tab)
  tab.click("Start over")
  expect saved_plan(tab) == example and tab.stored(:local, "history") is none
  expect not says_it_could_not_save(tab)

  tab.click("Undo")
  expect tab.count(css(".section")) == 1
  tab.click("Redo")
  tab.reload()
  expect gauges(tab)[2] == "$17,920 of $19,500" and has_no_history(tab)
}

test "the history doesn't take the pin's room" {
  set_time_limit(120s)
  tab = open_tab("/")
  tab.click("Softcover")
  fill_storage(tab)
  tab.click("Pin this plan")
  expect not says_it_could_not_save(tab)
  tab.reload()
  tab.click("Compare")
  expect tab.is_visible("Pinned plan, $15,220")
}

test "a saved plan that the page couldn't have made gives way to the example" {
  twins = Plan { ..example, sections: [example.sections[0], example.sections[0]] }
  too_many = with_section_ids(List.filled_by(31, id => id))
  tab = open_with(each(Plan { ..example, signatures: 9 }, twins, too_many))
  expect tab.is_visible("Your saved plan couldn't be read, so this is the example.")
  expect gauges(tab)[2] == "$17,920 of $19,500"
}

test "if what's saved turns unreadable, the plan that's open isn't called the example" {
  tab = open_tab("/")
  tab.click("Softcover")
  tab.store(:local, "plan", "junk")
  expect gauges(tab)[2] == "$15,220 of $19,500"
  expect tab.texts(css(".alert"))
    == ["Your saved plan couldn't be read. Your next change will save this one in its place."]
}

test "the notice of an unreadable saved plan calls the plan the example just when it is" {
  tab = open_tab("/")
  if each(false, true) { tab.click("Softcover") }
  tab.store(:local, "plan", each(Text("junk"), json.encode(Plan { ..example, signatures: 9 })))
  if each(false, true) { tab.reload() }
  expect tab.has_text(css(".alert"), "the example") == tab.is_disabled("Start over")

  tab.click("70 lb matte")
  changed = whole_plan(tab)
  tab.reload()
  expect whole_plan(tab) == changed and tab.count(css(".alert")) == 0
}

test "no section can be added past the printer's limit" {
  count = each(29, 30)
  sections = List.filled_by(count, id => Section { ..example.sections[0], id })
  expect open_with(Plan { ..example, sections }).is_visible("Add section") == (count == 29)
}

// As the page wrote it before shipments were recorded.
fn older_plan(budget: Int) -> Text {
  `{"signatures":10,"paper":"gloss","binding":"softcover","copies":400,"delivery":"may_31","budget":`
    + "{budget}"
    + `,"sections":[{"id":1,"name":"Opening","pages":5,"ink":"color","photos_on":41}]}`
}

test "a plan, a pin and a history from before shipments were recorded open with nothing sent" {
  tab = open_tab("/")
  tab.store(:local, "plan", older_plan(2))
  store_pin(tab, older_plan(4))
  tab.store(
    :local,
    "history",
    `{"plan":`
      + older_plan(2)
      + `,"past":[`
      + older_plan(1)
      + `],"future":[`
      + older_plan(3)
      + "]}",
  )
  tab.reload()
  for (step, budget) in [
    ("Compare", "2"), ("Redo", "3"), ("Undo", "2"), ("Undo", "1"), ("Go back to it", "4"),
  ] {
    tab.click(step)
    expect tab.value("Budget ($)") == budget and tab.count(css(".alert, .sent")) == 0
  }
}
