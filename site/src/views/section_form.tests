import test_tabs { css, open_tab, role, wait }
import ../rules/changes { applied }
import ../rules/sample { first_plan }
import ./helpers { enter, gauges, saved_plan, store_plan, whole_plan }

with test_tabs

test "a new section goes ahead of the index, in one step" {
  tab = open_tab("/")
  before = whole_plan(tab)
  tab.click("Add section")
  tab.type("Name", "  Graduation ")
  tab.type("Number of pages", "3")
  tab.type("Photographs exist on", "2027-06-05")
  expect tab.is_visible("That's too late for the final shipment, due Apr 26.")
  tab.click("Save")
  expect tab.texts(css(".signature:last-child .run-name"))
    == ["Spring sports", "Graduation", "Ads & index", "Autographs"]
  expect tab.texts(css(".section .overdue")) == ["Photos May 1, too late", "Photos Jun 5, too late"]
  expect tab.is_visible("Graduation is 42 days late.")
  tab.click("Undo")
  expect whole_plan(tab) == before
}

test "every part of a section can be edited, starting from the map" {
  tab = open_tab("/")
  tab.click("Prom, pp. 30–32")
  expect (tab.value("Number of pages"), tab.value("Photographs exist on")) == ("6", "2027-05-01")
  tab.type("Name", "Winter formal")
  tab.type("Number of pages", "2")
  tab.type("Photographs exist on", "2027-02-07")
  expect tab.is_visible("That's in time for the second shipment, due Mar 8.")
  tab.type("Place", "At the end")
  tab.click("Print in color")
  tab.click("Save")
  expect tab.is_visible("Winter formal, pp. 151–152") and tab.is_visible("Ready for the printer")
  expect tab.attribute("Winter formal in color", "aria-pressed") == "false"
}

test "a form that's canceled, or saved as it was, changes nothing" {
  tab = open_tab("/")
  tab.click("Edit Prom")
  tab.type("Name", "Half a thought")
  tab.press("escape")
  tab.click(each("Edit Prom", "Edit Ads & index"))
  expect tab.value("Name") != "Half a thought"
  tab.click("Save")
  expect tab.is_disabled("Undo") and not tab.is_visible(role(:button, "Save"))
}

test "a form that's half filled says what it needs" {
  tab = open_tab("/")
  tab.click("Add section")
  tab.type("Number of pages", "")
  tab.type("Photographs exist on", each("", "2072-05-01"))
  tab.click("Save")
  expect tab.is_visible("Give the section a short name.")
  tab.type("Name", "Band")
  tab.click("Save")
  expect tab.is_visible("Say how many pages it has.")
  tab.type("Number of pages", "2")
  tab.click("Save")
  expect tab.is_visible("Choose a date from August 2026 to August 2027.")
}

test "the longest and oddest names that the form takes outlast a reload" {
  set_time_limit(120s)
  tab = open_tab("/")
  for (typed, kept) in [
    ("x".repeat(41), "x".repeat(40)),
    ("語".repeat(40), "語".repeat(40)),
    ("🌙".repeat(20), "🌙".repeat(20)),
    (Text("\u{200b}"), Text("\u{200b}")),
  ] {
    tab.click(css(".ladder li:first-child .title"))
    enter(tab, "Name", typed)
    tab.reload()
    expect saved_plan(tab) == applied(first_plan, [:rename(1, Name(kept))])
    expect tab.count(css(".alert, dialog")) == 0
  }
}

test "a section that doesn't fit keeps its form until she makes room" {
  tab = open_tab("/")
  tab.click("Add section")
  tab.type("Name", "Band")
  tab.type("Number of pages", "10")
  tab.click("Save")
  tab.click("Keep my plan")
  expect tab.value("Name") == "Band"
  tab.click("Save")
  tab.click("Accept fix 1")
  expect not tab.is_visible(role(:button, "Save"))
  expect tab.is_visible("166 of 176 pages are used, leaving 10 for autographs.")
}

test "with every section removed, the book is blank and can be started again" {
  set_time_limit(120s)
  tab = open_tab("/")
  for name in tab.texts(css(".section b")) {
    tab.click("Edit {name}")
    tab.click("Remove")
  }

  expect tab.is_visible("The book is blank. Add its first section.")
  expect tab.count(css(".blank .page")) == 160 and gauges(tab)[2] == "$11,550 of $19,500"
  tab.click("Add section")
  tab.type("Name", "Band")
  tab.click("Save")
  expect tab.is_visible("Band, pp. 1–4")
}

test "what she has typed outlasts a change in another tab" {
  (here, there) = (open_tab("/"), open_tab("/"))
  here.click("Add section")
  here.type("Name", "Band")
  there.click("Softcover")
  here.click("Save")
  expect there.is_visible("Band, pp. 146–149") and there.is_visible("Ready for the printer")
}

test "whatever else another tab changes, saving the form keeps the work of both" {
  set_time_limit(120s)
  band = Section { id: 20, name: "Band", pages: 1, ink: :black, photos_on: 0 }

  // Prom is 4, and its form says that it comes before 5.
  theirs: List<Change> = each(
    [:copies(300)],
    [:rename(5, "Class of 2027"), :resize(5, 20), :ink(5, :black), :photos(5, 0)],
    [:remove(5)],
    [:move(5, 2)],
    [:move(4, none)],
    [:add(band), :move(20, 5)],
  )
  tab = open_tab("/")
  tab.click("Edit Prom")
  tab.type("Name", "Formal")
  store_plan(tab, applied(first_plan, theirs))
  tab.click("Save")
  expect saved_plan(tab) == applied(first_plan, theirs + [Change.rename(4, "Formal")])
}

test "a place that she has picked stays picked, unless another tab removes it" {
  (removed, neighbor, neighbor_id) = each((7, "Clubs", "9"), (9, "Seniors", "5"))
  tab = open_tab("/")
  tab.click("Edit Prom")
  expect tab.value("Place") == "5"
  tab.type("Place", "Before Clubs")
  store_plan(tab, applied(first_plan, [:remove(removed)]))
  expect tab.value("Place") == neighbor_id
  tab.click("Save")
  expect tab.texts(css(".section b")).join(", ").contains("Prom, {neighbor}")
}

test "if another tab changes the form's own section, the form closes and she's told" {
  theirs: Change =
    each(:remove(4), :rename(4, "Ball"), :resize(4, 5), :ink(4, :black), :photos(4, 0))
  tab = open_tab("/")
  tab.click("Edit Prom")
  store_plan(tab, applied(first_plan, [theirs]))
  wait(1m)
  expect tab.is_visible("Another tab has changed Prom, so its form was closed.")
  expect not tab.is_visible(role(:button, "Save"))
}
