import test_tabs { BrowserTab, open_tab, wait }
import ../rules/changes { applied }
import ../rules/examples { softcover }
import ../rules/sample { first_plan }
import ./helpers { all_saved, enter, saved_plan, store_plan }

with test_tabs

test "no control acts when it's only shown, pointed at or focused" {
  set_time_limit(120s)
  tab = open_tab("/")
  for step in ["Pin this plan", "70 lb matte", "176 pages", "Undo", "Compare"] { tab.click(step) }
  saved = all_saved(tab)
  expect saved is [some(_), some(_), some(_)]

  (opener, controls): (Text, List<Text>) = each(
    (
      "Compare",
      [
        "Softcover", "Copies", "Budget ($)", "Move Prom", "Start over", "Undo", "Redo",
        "Pin this plan", "Unpin", "Go back to it", "Save to a file", "Open a file…",
      ],
    ),
    ("Week of May 17", ["Accept fix 1", "Choose it anyway"]),
    ("Edit Prom", ["Remove", "Save"]),
  )
  tab.click(opener)
  if opener == "Edit Prom" { tab.type("Name", "Half a thought") }
  for control in controls {
    tab.hover(control)
    tab.focus(control)
  }

  tab.hide()
  wait(24h)
  tab.show()
  tab.reload()
  expect all_saved(tab) == saved
}

test "no control saves over a change that was made while this tab slept" {
  set_time_limit(120s)
  tab = open_tab("/")
  for step in ["Pin this plan", "70 lb matte", "176 pages", "Undo", "Compare"] { tab.click(step) }

  // Catching up on a plan with no history clears this tab's, so a run can use that only once.
  controls = [
    each("Undo", "Redo", "ctrl+z", "ctrl+shift+z"),
    "Add a page to Clubs",
    "Copies",
    "Budget ($)",
    "Move Prom",
    "Accept fix 1",
    "Save",
    "Start over",
    "Go back to it",
  ]
  for at, control in controls {
    if control == "Accept fix 1" { tab.click("Make it ready…") }
    if control == "Save" { tab.click("Edit Clubs") }
    theirs = applied(first_plan, [:photos(4, 274 + at)])
    store_plan(tab, theirs, is_heard: false)
    use(tab, control)
    expect saved_plan(tab) == theirs
    if control == "Save" { tab.click("Cancel") }
    tab.click("Dismiss")
  }
}

fn use(tab: BrowserTab, control: Str) {
  match control {
    "ctrl+z" | "ctrl+shift+z" => tab.press(control)
    "Copies" | "Budget ($)" => enter(tab, control, "300")
    "Move Prom" => for key in ["space", "down", "space"] { tab.press_in(control, key) }
    else => tab.click(control)
  }
}

test "the undo keys work wherever the focus is, once her entry is confirmed" {
  set_time_limit(120s)
  tab = open_tab("/")
  field = each("Copies", "Budget ($)")
  enter(tab, field, "300")
  entered = saved_plan(tab) else panic("her entry wasn't saved")
  for focused in [field, "Copies", "Budget ($)", "Softcover", "Spreads", "Move Prom", "Edit Prom"] {
    tab.press_in(focused, "ctrl+z")
    expect saved_plan(tab) == first_plan and tab.value(field) != "300"
    tab.press("ctrl+shift+z")
    expect saved_plan(tab) == entered and tab.value(field) == "300"
  }
}

test "the undo keys leave the plan alone while she's typing, or has entered what isn't a number" {
  set_time_limit(120s)
  tab = open_tab("/")
  tab.click("Softcover")
  field = each("Copies", "Budget ($)")
  if each(true, false) { tab.type(field, "300") } else { enter(tab, field, "lots") }
  tab.press("ctrl+z")
  expect saved_plan(tab) == softcover
}
