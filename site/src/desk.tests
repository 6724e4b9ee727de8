import json
import test_tabs { css, open_tab }
import ./rules/plan { Plan }
import ./views/helpers { gauges, open_with, whole_plan, with_section_ids }

with test_tabs

test "the plan is still there after a reload, and so is an undo of it" {
  tab = open_tab("/")
  tab.click("Softcover")
  softcover = whole_plan(tab)
  tab.click("70 lb matte")
  tab.click("Undo")
  tab.reload()
  expect whole_plan(tab) == softcover
}

test "starting over can be undone" {
  tab = open_tab("/")
  tab.click("Softcover")
  tab.click("Start over")
  expect gauges(tab)[2] == "$17,920 of $19,500"
  tab.click("Undo")
  expect gauges(tab)[2] == "$15,220 of $19,500"
}

test "a change in another tab withdraws this one's offers and its history" {
  (here, there) = (open_tab("/"), open_tab("/"))
  here.click("70 lb matte")
  here.click("Make it ready…")
  expect here.is_visible("Accept fix 1")
  there.click("Softcover")
  expect not here.is_visible("Accept fix 1") and here.is_disabled("Undo")
  expect gauges(here)[2] == "$14,500 of $19,500" and whole_plan(here) == whole_plan(there)
}

test "a tab that slept through another's change doesn't save over it" {
  tab = open_tab("/")
  tab.store(:local, "plan", json.encode(Plan { ..example, copies: 333 }), is_heard: false)
  tab.click("Softcover")
  expect tab.value("Copies") == "333"
  expect tab.is_visible("Another tab has changed the plan, so nothing was done.")
  tab.click("Softcover")
  expect tab.stored(:local, "plan")
    == json.encode(Plan { ..example, copies: 333, binding: :softcover })
}

test "with no room to save, her changes and their history last until the tab closes" {
  tab = open_tab("/")
  tab.click("176 pages")
  tab.set_storage_full(true)
  for step in ["160 pages", "Softcover", "70 lb matte"] { tab.click(step) }
  expect gauges(tab)[2] == "$14,500 of $19,500"
  tab.click("Undo")
  expect gauges(tab)[2] == "$15,220 of $19,500"
}

test "a saved plan that the page couldn't have made gives way to the example" {
  twins = Plan { ..example, sections: [example.sections[0], example.sections[0]] }
  too_many = with_section_ids(List.filled_by(31, id => id))
  tab = open_with(each(Plan { ..example, signatures: 9 }, twins, too_many))
  expect tab.is_visible("Your saved plan couldn't be read, so this is the example.")
  expect gauges(tab)[2] == "$17,920 of $19,500"
}

test "if what's saved turns unreadable, the plan that's open isn't called the example" {
  tab = open_tab("/")
  tab.click("Softcover")
  tab.store(:local, "plan", "junk")
  expect gauges(tab)[2] == "$15,220 of $19,500"
  expect tab.texts(css(".alert"))
    == ["Your saved plan couldn't be read. Your next change will save this one in its place."]
}

test "however it learns of that, it says that the plan is the example just when it is" {
  tab = open_tab("/")
  if each(false, true) { tab.click("Softcover") }
  tab.store(:local, "plan", each(Text("junk"), json.encode(Plan { ..example, signatures: 9 })))
  if each(false, true) { tab.reload() }
  expect tab.has_text(css(".alert"), "the example") == tab.is_disabled("Start over")

  tab.click("70 lb matte")
  changed = whole_plan(tab)
  tab.reload()
  expect whole_plan(tab) == changed and tab.count(css(".alert")) == 0
}

test "no section can be added past the printer's limit" {
  count = each(29, 30)
  sections = List.filled_by(count, id => Section { ..example.sections[0], id })
  expect open_with(Plan { ..example, sections }).is_visible("Add section") == (count == 29)
}
