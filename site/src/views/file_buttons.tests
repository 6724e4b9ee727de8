import json
import test_tabs { BrowserTab, css, open_tab }
import ../rules/examples { first_sent, softcover }
import ../rules/plan { Plan }
import ../rules/sample { first_plan }
import ./helpers { gauges, open_with, send, whole_plan }

with test_tabs

// Saves to a file, and gives its text.
fn save(tab: BrowserTab) -> Text {
  earlier = tab.downloads().size
  tab.click("Save to a file")
  expect tab.downloads()[earlier..].map(file => file.name) == ["heron-2027-plan.json"]
  tab.downloads()[earlier].text()
}

// The plan, its history and the pin, as the browser keeps them.
fn kept(tab: BrowserTab) -> List<Text?> {
  ["plan", "history", "pinned"].map(key => tab.stored(:local, key))
}

test "the file has the plan and its shipments, and saving changes nothing" {
  tab = open_tab("/")
  for step in ["Pin this plan", "Softcover"] { tab.click(step) }
  send(tab)
  for step in ["176 pages", "Undo"] { tab.click(step) }
  before = (kept(tab), whole_plan(tab))
  expect json.decode_strict<Plan>(save(tab)) == first_sent()
  expect (kept(tab), whole_plan(tab)) == before
  tab.click("Redo")
  expect gauges(tab)[2] == "$15,860 of $19,500"
}

test "the file has a number that she typed just before saving" {
  tab = open_tab("/")
  tab.type("Copies", "300")
  expect json.decode<Plan>(save(tab)) == Plan { ..first_plan, copies: 300 }
}

test "a tab that slept through a change catches up in place of saving an older plan" {
  tab = open_tab("/")
  tab.store(:local, "plan", json.encode(softcover), is_heard: false)
  tab.click("Save to a file")
  expect tab.is_visible("Another tab has changed the plan, so nothing was done.")
  expect tab.downloads().is_empty() and json.decode<Plan>(save(tab)) == softcover
}

test "a plan that the browser had no room for can still be saved to a file" {
  tab = open_with(first_plan)
  tab.set_storage_full(true)
  send(tab)
  tab.click("Softcover")
  file = json.decode<Plan>(save(tab))
  expect file.binding == :softcover and file.sent.size == 1
}
