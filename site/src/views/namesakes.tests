// Within one dialog, a name always means the same section, and no two sections share it.
import test_tabs { BrowserTab, css, open_tab }
import ../rules/changes { Change, applied }
import ../rules/examples { first_sent, softcover }
import ../rules/plan { Name, Plan }
import ../rules/sample { first_plan }
import ./helpers { enter, open_with, saved_plan }

with test_tabs

fn open_with_two_spring_events() -> BrowserTab {
  tab = open_tab("/")
  tab.click("Softcover")
  for name in ["Prom", "Spring musical"] {
    tab.click("Edit {name}")
    enter(tab, "Name", "Spring events")
  }

  tab
}

test "the form's places number sections that share a name" {
  tab = open_with_two_spring_events()
  tab.click("Edit Opening")
  expect tab.texts(css("option"))[2..5]
    == ["Before Spring events (1 of 2)", "Before Seniors", "Before Spring events (2 of 2)"]
}

test "a section that she moves past its namesake keeps its number throughout the dialog" {
  tab = open_with_two_spring_events()
  tab.click(css(".ladder li:nth-child(4) .title"))
  tab.type("Place", "Before Underclass")
  enter(tab, "Number of pages", "14")
  expect tab.texts(css(".wanted")) == [
    "You asked: Grow Spring events (1 of 2) from 6 to 14 pages. Put Spring events (1 of 2) just before Underclass.",
  ]
  expect tab.texts(css(".fix:nth-of-type(3) :is(.changes, .price b)"))
    == ["Leave Spring events (2 of 2) out of the book", "$16,030"]

  tab.click("Accept fix 3")
  kept = applied(softcover, [:rename(4, "Spring events"), :resize(4, 14), :move(4, 7), :remove(6)])
  expect saved_plan(tab) == kept
}

// The ways to open a dialog. The edits are all blocked, and all but two of them are to Prom.
type Opener = ready | option | form | move | remove | rename_away | rename_another | add | send

// `new_name` is for the section that joins the namesakes, if one does.
fn open_dialog(tab: BrowserTab, opener: Opener, new_name: Str) {
  prom = css(".ladder li:nth-child(4) .title")
  match opener {
    :ready => tab.click("Make it ready…")
    :option => tab.click("Week of May 17")
    :send => for step in ["Schedule", "Send"] { tab.click(step) }
    :add => tab.click("Add section")
    :rename_another => tab.click("Edit Homecoming")
    :form | :move | :remove | :rename_away => tab.click(prom)
  }

  match opener {
    :ready | :option | :send | :form => return
    :remove => return tab.click("Remove")
    :move => tab.type("Place", "Before Ads & index")
    :rename_away => tab.type("Name", "Ball")
    :rename_another | :add => {
      tab.type("Name", new_name)
      tab.type("Place", "Before Student life")
    }
  }

  enter(tab, "Number of pages", "14")
}

// All that the topmost dialog says, with its tips, and how many slivers have each of the names.
fn read_dialog(tab: BrowserTab, names: [Text]) -> (Text?, List<Text?>, List<Int>) {
  tips = List.filled_by(
    tab.count(css(".fix")),
    at => tab.attribute(css(".fix:nth-of-type({at + 1}) .strip"), "data-tip"),
  )
  slivers = names.map(name => tab.count(css("dialog [data-tip='{name}']")))
  (tab.texts(css("dialog")).last(), tips, slivers)
}

fn renamed(plan: Plan, ids: [Int], names: [Text]) -> Plan {
  applied(plan, List.filled_by(ids.size, at => Change.rename(ids[at], Name(names[at]))))
}

test "every dialog reads as it would if each namesake's number were part of its name" {
  set_time_limit(120s)
  opener = each(Opener.all)

  // Prom, Spring musical and Spring sports are the sections that fixes move and leave out.
  ids: List<Int> = each([4, 6], [4, 6, 12], [4, 5, 12])
  count = ids.size + (if opener is :add | :rename_another { 1 } else { 0 })
  numbered = List.filled_by(count, at => "Dance ({at + 1} of {count})")
  plan: Plan = match opener {
    :remove | :send => first_sent()
    else => first_plan
  }

  var read = List<(Text?, List<Text?>, List<Int>)>()
  for names in [numbered, List.filled(count, Text("Dance"))] {
    tab = open_with(renamed(plan, ids, names))
    open_dialog(tab, opener, names[count - 1])
    read.push(read_dialog(tab, numbered))
    tab.close()
  }

  expect (read[0].0 else "").contains("Dance (") and read[1] == read[0]
}

test "no two sections read the same, even if a name looks like a number or is spaced oddly" {
  names: List<Text> = each(
    ["Dance", "Dance", "Dance (1 of 2)"],
    ["Dance", "dance", "DANCE (2 of 2)", "Dance (2 of 2) (1 of 1)"],
    ["Spring events", "Spring  events", " Spring events"],
  )
  tab = open_with(renamed(first_plan, [2, 3, 4, 5][..names.size], names))
  tab.click("Add section")
  places = tab.texts(css("option"))
  expect Set.of(places.map(place => place.lower_ascii())).size == 14
}
