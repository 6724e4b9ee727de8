// Steps and readings that the page tests share.
import clock { FakeClock }
import json
import test_tabs { BrowserTab, css, open_blank_tab, open_tab }
import time
import ../rules/plan { Plan, Section }
import ../rules/sample { first_plan }

pub fn gauges(tab: BrowserTab) -> List<Text> { tab.texts(css(".gauges dd")) }

// Everything that the page says about the plan, leaving out any dialog.
pub fn whole_plan(tab: BrowserTab) -> List<Text> { tab.texts(css("main")) }

pub fn enter(tab: BrowserTab, field: Str, text: Str) {
  tab.type(field, text)
  tab.press("enter")
}

// Fills in the form for a new section and saves it. With no `pages`, it has the form's own length.
pub fn add_section(tab: BrowserTab, name: Str, pages: Int? = none) {
  tab.click("Add section")
  tab.type("Name", name)
  if pages is some(count) { tab.type("Number of pages", "{count}") }
  tab.press("enter")
}

// The plan that the browser keeps. It's none unless the text there is exactly what the page would
// write for a plan, so comparing these is as strict as comparing the text.
pub fn saved_plan(tab: BrowserTab) -> Plan? {
  text = try tab.stored(:local, "plan")
  plan = try json.try_decode<Plan>(text)
  if json.encode(plan) == text { plan } else { none }
}

// The plan, its history and the pin, as the browser keeps them.
pub fn all_saved(tab: BrowserTab) -> List<Text?> {
  ["plan", "history", "pinned"].map(key => tab.stored(:local, key))
}

// All that's saved, and all that the page and its dialogs say.
pub fn all_that_she_has(tab: BrowserTab) -> (List<Text?>, List<Text>) {
  (all_saved(tab), tab.texts(css("main, dialog")))
}

// Saves a plan as another tab would. If it isn't heard, this tab has slept through that.
pub fn store_plan(tab: BrowserTab, plan: Plan, is_heard: Bool = true) {
  tab.store(:local, "plan", json.encode(plan), is_heard: is_heard)
}

// This takes the plan as JSON, so that it can be in an older format.
pub fn store_pin(tab: BrowserTab, plan_json: Str, is_heard: Bool = true) {
  tab.store(:local, "pinned", `{"book":` + plan_json + "}", is_heard: is_heard)
}

pub fn open_with(plan: Plan) -> BrowserTab {
  tab = open_tab("/")
  store_plan(tab, plan)
  tab.reload()
  tab
}

pub fn open_with_pin(plan: Plan, pinned: Plan) -> BrowserTab {
  tab = open_blank_tab()
  store_plan(tab, plan)
  store_pin(tab, json.encode(pinned))
  tab.visit("/")
  tab
}

// The first plan, with a short section for each id in place of its own.
pub fn with_section_ids(ids: [Int]) -> Plan {
  Plan { ..first_plan, sections: ids.map(id => Section { ..first_plan.sections[0], id }) }
}

// The rows of the table that's showing, which has this many columns.
pub fn table_rows(tab: BrowserTab, columns: Int) -> List<Text> {
  tab.texts(css(".work tbody :is(th, td)")).chunks(columns).map(cells => cells.join(" | "))
}

// Sends the next shipment, without these signatures.
pub fn send(tab: BrowserTab, unfinished: [Int] = []) {
  for step in ["Schedule", "Send"] { tab.click(step) }
  for number in unfinished { tab.click("Signature {number}") }
  tab.click("Confirm")
}

// Each shipment's date and signatures, as Schedule shows them.
pub fn shipments(tab: BrowserTab) -> List<Text> {
  dates = tab.texts(css(".shipment b"))
  List.filled_by(
    dates.size,
    at => "{dates[at]}: {tab.texts(css(".shipment:nth-child({at + 1}) .load span")).join(" ")}",
  )
}

// Saves to a file, and gives its text.
pub fn save(tab: BrowserTab) -> Text {
  earlier = tab.downloads().size
  tab.click("Save to a file")
  expect tab.downloads()[earlier..].map(file => file.name) == ["heron-2027-plan.json"]
  tab.downloads()[earlier].text()
}

pub fn pick(tab: BrowserTab, name: Str, contents: [u8]) {
  tab.add_file(name, "application/json", contents)
  tab.type("Open a file…", name)
}

pub fn clock_at(moment: Str) -> FakeClock {
  FakeClock { ms: (time.parse(moment) else panic("this isn't a time")).ms() }
}
