import test_tabs { open_tab, wait }

with test_tabs

test "no control acts when it's only shown, pointed at or focused" {
  set_time_limit(120s)
  tab = open_tab("/")
  for step in ["Pin this plan", "70 lb matte", "176 pages", "Undo", "Compare"] { tab.click(step) }
  saved = (tab.stored(:local, "plan"), tab.stored(:local, "pinned"))
  expect saved is (some(_), some(_))

  (opener, controls): (Text, List<Text>) = each(
    (
      "Compare",
      [
        "Softcover", "Copies", "Budget ($)", "Move Prom", "Start over", "Undo", "Redo",
        "Pin this plan", "Unpin", "Go back to it",
      ],
    ),
    ("Week of May 17", ["Accept fix 1", "Choose it anyway"]),
    ("Edit Prom", ["Remove", "Save"]),
  )
  tab.click(opener)
  if opener == "Edit Prom" { tab.type("Name", "Half a thought") }
  for control in controls {
    tab.hover(control)
    tab.focus(control)
  }

  tab.hide()
  wait(24h)
  tab.show()
  tab.reload()
  expect (tab.stored(:local, "plan"), tab.stored(:local, "pinned")) == saved
}
