import json
import test_tabs { BrowserTab, css, open_tab }
import ../rules/examples { crowded, first_sent, softcover }
import ../rules/plan { Plan, Section, Sending }
import ../rules/sample { first_plan }
import ./helpers {
  all_saved, all_that_she_has, enter, gauges, open_with, pick, save, saved_plan, send, shipments,
  store_plan, whole_plan,
}

with test_tabs

test "the file has the plan and its shipments, and saving changes nothing" {
  tab = open_tab("/")
  for step in ["Pin this plan", "Softcover"] { tab.click(step) }
  send(tab)
  for step in ["176 pages", "Undo"] { tab.click(step) }
  before = all_that_she_has(tab)
  expect json.decode_strict<Plan>(save(tab)) == first_sent()
  expect all_that_she_has(tab) == before
  tab.click("Redo")
  expect gauges(tab)[2] == "$15,860 of $19,500"
}

test "the file has a number that she typed just before saving" {
  tab = open_tab("/")
  tab.type("Copies", "300")
  expect json.decode<Plan>(save(tab)) == Plan { ..first_plan, copies: 300 }
}

test "a tab that slept through a change catches up in place of saving an older plan" {
  tab = open_tab("/")
  store_plan(tab, softcover, is_heard: false)
  tab.click("Save to a file")
  expect tab.is_visible("Another tab has changed the plan, so nothing was done.")
  expect tab.downloads().is_empty() and json.decode<Plan>(save(tab)) == softcover
}

test "a plan that the browser had no room for can still be saved to a file" {
  tab = open_with(first_plan)
  tab.set_storage_full(true)
  send(tab)
  tab.click("Softcover")
  file = json.decode<Plan>(save(tab))
  expect file.binding == :softcover and file.sent.size == 1
}

const saved_name = "heron-2027-plan.json"

// The toasts, oldest first, each without its button.
fn notices(tab: BrowserTab) -> List<Text> {
  tab.texts(css(".toast")).reversed().map(text => text.replace(" ×", ""))
}

const matte_softcover = Plan { ..softcover, paper: :matte }

test "a saved file opens in another browser as one step, which a reload and a second tab keep" {
  school = open_tab("/")
  for step in ["Softcover", "70 lb matte"] { school.click(step) }
  (file, shown) = (save(school), whole_plan(school))
  school.click("Undo")
  expect gauges(school)[2] == "$15,220 of $19,500"

  (home, second) = (open_tab("/", browser: "home"), open_tab("/", browser: "home"))
  example = whole_plan(home)
  pick(home, saved_name, file)
  expect home.is_visible("Opened heron-2027-plan.json. Undo brings back the plan that you had.")
  for tab in [home, second] {
    expect tab.is_visible("Ready for the printer") and gauges(tab)[2] == "$14,500 of $19,500"
    expect whole_plan(tab) == shown
  }

  home.reload()
  home.click("Undo")
  expect whole_plan(home) == example and home.is_disabled("Undo")
  home.click("Redo")
  expect whole_plan(home) == shown
}

test "a saved file takes its shipments to another browser" {
  school = open_tab("/")
  school.click("Softcover")
  send(school, unfinished: [7])
  home = open_tab("/", browser: "home")
  pick(home, saved_name, save(school))
  expect home.texts(css(".signature.sent .due")) == List.filled(3, Text("Sent Feb 22"))
  home.click("Schedule")
  expect shipments(home)[..2] == ["Sent Feb 22: 1 5 6", "Mar 22: 4 7 8"]
  expect home.is_visible("Ready for the printer") and gauges(home)[2] == "$15,220 of $19,500"
}

test "a name with quotes, an accent and an emoji comes back from a file exactly" {
  school = open_tab("/")
  school.click("Edit Prom")
  enter(school, "Name", `Prom "Étoiles" 🌙`)
  home = open_tab("/", browser: "home")
  pick(home, saved_name, save(school))
  expect home.texts(css(".section b"))[3] == `Prom "Étoiles" 🌙`
  expect home.is_visible("Not ready: 2 problems") and gauges(home)[2] == "$17,920 of $19,500"
  expect whole_plan(home) == whole_plan(school)
}

test "a file with the current plan adds no step" {
  tab = open_tab("/")
  pick(tab, saved_name, save(tab))
  expect tab.is_visible("heron-2027-plan.json and the current plan are the same.")
  expect tab.is_disabled("Undo") and all_saved(tab) == [none, none, none]
}

test "opening a file leaves the pin, and the same one can be picked twice in a row" {
  tab = open_tab("/")
  for step in ["Pin this plan", "Compare"] { tab.click(step) }
  pick(tab, saved_name, json.encode(matte_softcover))
  expect tab.texts(css(".compare h3")) == ["Pinned plan, $17,920", "Current plan, $14,500"]

  tab.click("Week of Jun 7")
  expect gauges(tab)[2] == "$14,950 of $19,500"
  tab.type("Open a file…", saved_name)
  expect tab.attribute("Week of May 31", "aria-pressed") == "true"
  tab.click("Undo")
  expect tab.attribute("Week of Jun 7", "aria-pressed") == "true"
  expect tab.texts(css(".compare h3")) == ["Pinned plan, $17,920", "Current plan, $14,950"]
}

test "a bad file is refused by name, and changes nothing" {
  tab = open_tab("/")
  for step in ["Softcover", "Pin this plan", "Undo"] { tab.click(step) }
  before = all_that_she_has(tab)
  sound = json.encode(matte_softcover)
  pick(tab, "empty.json", "")
  pick(tab, "prom.jpg", [0xff, 0xd8, 0xff, 0xe0, 0, 16])
  pick(tab, "half.json", sound[..sound.size / 2])
  pick(tab, "edited.json", sound.replace(`"Seniors","pages":22`, `"Seniors","pages":60`))
  expect notices(tab) == [
    "empty.json wasn't opened. It isn't a plan, or it's damaged.",
    "prom.jpg wasn't opened. It couldn't be read as a plan.",
    "half.json wasn't opened. It isn't a plan, or it's damaged.",
    "edited.json wasn't opened. It holds a book that this page couldn't have made.",
  ]
  expect all_that_she_has(tab) == before and tab.is_disabled("Undo")
  tab.click("Redo")
  expect gauges(tab)[2] == "$15,220 of $19,500"
}

test "a file with a shipment that went too early, or a name that the form wouldn't take, is refused" {
  school = open_tab("/")
  school.click("Softcover")
  sound = save(school)
  home = open_tab("/", browser: "home")
  example = whole_plan(home)
  edits: List<(Text, Text)> = [
    (`"sent":[]`, `"sent":[{"on":2,"signatures":[2,3]}]`),
    (`"sent":[]`, `"sent":[{"on":156,"signatures":[7]}]`),
    ("Prom", "   "),
    ("Prom", "x".repeat(41)),
  ]
  for at, (was, now) in edits {
    pick(home, "{at}.json", sound.replace(was, now))
    expect notices(home).last()
      == "{at}.json wasn't opened. It holds a book that this page couldn't have made."
    expect whole_plan(home) == example and home.is_disabled("Undo")
  }

  pick(home, saved_name, sound.replace("Prom", "x".repeat(40)))
  expect gauges(home)[2] == "$15,220 of $19,500"
}

test "a shipment that went on the earliest day of all opens" {
  school = open_tab("/")
  school.click("100 lb silk")
  enter(school, "Copies", "700")
  for step in ["Choose it anyway", "Week of May 17"] { school.click(step) }
  send(school)
  home = open_tab("/", browser: "home")
  pick(home, saved_name, save(school))
  home.click("Schedule")
  expect gauges(home)[2] == "$27,540 of $19,500" and shipments(home)[0] == "Sent Jan 11: 5 6"
}

test "a file from before a sending is refused until she starts over" {
  tab = open_with(first_sent())
  before = all_saved(tab)
  pick(tab, "january.json", json.encode(softcover))
  expect notices(tab) == [
    "january.json wasn't opened. It would take back or change what has been sent. To open it anyway, press Start over first.",
  ]
  expect all_saved(tab) == before and tab.count(css(".signature.sent")) == 4

  tab.click("Start over")
  tab.type("Open a file…", "january.json")
  expect saved_plan(tab) == softcover
}

test "a file doesn't open over a change that was made while this tab slept" {
  tab = open_tab("/")
  store_plan(tab, first_sent(), is_heard: false)
  pick(tab, saved_name, json.encode(matte_softcover))
  expect tab.is_visible("Another tab has changed the plan, so nothing was done.")
  expect saved_plan(tab) == first_sent()
}

test "pressing Open and picking no file does nothing" {
  tab = open_tab("/")
  for step in ["Softcover", "Undo"] { tab.click(step) }
  before = all_that_she_has(tab)
  tab.click("Open a file…")
  expect all_that_she_has(tab) == before and notices(tab).is_empty()
}

test "the keyboard reaches both file buttons, saves, and undoes an opening" {
  tab = open_tab("/")
  tab.click("Softcover")
  tab.press_in("Undo", "tab")
  expect tab.is_focused("Save to a file")
  tab.press(each("enter", "space"))
  expect tab.downloads().size == 1
  tab.press("tab")
  expect tab.is_focused("Open a file…")
  pick(tab, saved_name, json.encode(matte_softcover))
  expect tab.is_focused("Open a file…") and gauges(tab)[2] == "$14,500 of $19,500"
  tab.press("ctrl+z")
  expect gauges(tab)[2] == "$15,220 of $19,500"
}

test "on a phone the file buttons leave Undo and Redo in the top row, and a long name fits" {
  set_time_limit(120s)
  tab = open_tab("/")
  width = each(320, 390)
  tab.resize(width, 700)
  pick(tab, "x".repeat(200), "")
  title = tab.bounding_box(css("h1"))
  boxes = ["Undo", "Redo", "Save to a file", "Open a file…", "Dismiss"].map(
    control => tab.bounding_box(control)
  )
  for at, box in boxes {
    expect box.x >= 0.0 and box.x + box.width <= F64(width)
    expect not boxes[..at].any(other => other.overlaps(box))
  }

  expect boxes[..2].all(box => box.y < title.y + title.height)
  tab.scroll_by(css(".gauges"), 0.0, 600.0)
  expect tab.bounding_box("Undo").y == boxes[0].y and tab.bounding_box("Save to a file").y < 0.0
}

test "the largest and the oddest books open, draw, and save as they were" {
  set_time_limit(120s)
  full = crowded(0x5555_5555)
  longest_names = full.sections.map(section => Section { ..section, name: "🌙".repeat(40) })
  odd_section = Section {
    id: Int.max_value(),
    name: "<b>\\\n\u{0}",
    pages: 1,
    ink: :black,
    photos_on: 395,
  }

  books = [
    Plan { ..full, sections: longest_names },
    Plan { ..softcover, budget: 0, sections: [] },
    Plan { ..softcover, sections: [odd_section, Section { ..odd_section, id: Int.min_value() }] },
    Plan { ..softcover, sent: [Sending { on: 163, signatures: [2, 3] }] },
  ]
  tab = open_tab("/")
  tab.click("Pin this plan")
  for book in books {
    pick(tab, saved_name, json.encode(book))
    for pane in ["Schedule", "Bill", "Compare", "Spreads"] { tab.click(pane) }
    expect json.decode<Plan>(save(tab)) == book
  }
}
