// Steps and readings that the page tests share.
import clock { FakeClock }
import json
import test_tabs { BrowserTab, css, open_blank_tab, open_tab }
import time
import ../rules/plan { Plan, Section }
import ../rules/sample { first_plan }

pub fn gauges(tab: BrowserTab) -> List<Text> { tab.texts(css(".gauges dd")) }

// Everything that the page says about the plan, leaving out any dialog.
pub fn whole_plan(tab: BrowserTab) -> List<Text> { tab.texts(css("main")) }

pub fn enter(tab: BrowserTab, field: Str, text: Str) {
  tab.type(field, text)
  tab.press("enter")
}

pub fn open_with(plan: Plan) -> BrowserTab {
  tab = open_tab("/")
  tab.store(:local, "plan", json.encode(plan))
  tab.reload()
  tab
}

pub fn open_with_pin(plan: Plan, pinned: Plan) -> BrowserTab {
  tab = open_blank_tab()
  tab.store(:local, "plan", json.encode(plan))
  tab.store(:local, "pinned", `{"book":` + json.encode(pinned) + "}")
  tab.visit("/")
  tab
}

// The first plan, with a short section for each id in place of its own.
pub fn with_section_ids(ids: [Int]) -> Plan {
  Plan { ..first_plan, sections: ids.map(id => Section { ..first_plan.sections[0], id }) }
}

// The rows of the table that's showing, which has this many columns.
pub fn table_rows(tab: BrowserTab, columns: Int) -> List<Text> {
  tab.texts(css(".work tbody :is(th, td)")).chunks(columns).map(cells => cells.join(" | "))
}

// Sends the next shipment, without these signatures.
pub fn send(tab: BrowserTab, unfinished: [Int] = []) {
  for step in ["Schedule", "Send"] { tab.click(step) }
  for number in unfinished { tab.click("Signature {number}") }
  tab.click("Confirm")
}

// Each shipment's date and signatures, as Schedule shows them.
pub fn shipments(tab: BrowserTab) -> List<Text> {
  dates = tab.texts(css(".shipment b"))
  List.filled_by(
    dates.size,
    at => "{dates[at]}: {tab.texts(css(".shipment:nth-child({at + 1}) .load span")).join(" ")}",
  )
}

// Saves to a file, and gives its text.
pub fn save(tab: BrowserTab) -> Text {
  earlier = tab.downloads().size
  tab.click("Save to a file")
  expect tab.downloads()[earlier..].map(file => file.name) == ["heron-2027-plan.json"]
  tab.downloads()[earlier].text()
}

pub fn pick(tab: BrowserTab, name: Str, contents: [u8]) {
  tab.add_file(name, "application/json", contents)
  tab.type("Open a file…", name)
}

pub fn clock_at(moment: Str) -> FakeClock {
  FakeClock { ms: (time.parse(moment) else panic("this isn't a time")).ms() }
}
