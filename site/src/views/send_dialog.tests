import test_tabs { css, open_tab, wait }
import ../rules/examples { first_sent, sent_without, softcover }
import ./helpers { enter, gauges, open_with, saved_plan, send, shipments, store_plan, whole_plan }

with test_tabs

test "she sends each shipment in turn, and can undo or reopen the latest" {
  set_time_limit(120s)
  tab = open_tab("/")
  for step in ["Softcover", "Schedule", "Send"] { tab.click(step) }
  expect tab.texts(css(".sending label b"))
    == ["Signature 1", "Signature 5", "Signature 6", "Signature 7"]
  expect [1, 5, 6, 7].all(number => tab.is_checked("Signature {number}"))
  tab.click("Confirm")
  expect shipments(tab) == ["Sent Feb 22: 1 5 6 7", "Mar 22: 4 8", "Apr 19: 9 10", "May 10: 2 3"]
  expect tab.is_visible("Ready for the printer") and gauges(tab)[2] == "$15,220 of $19,500"

  tab.reload()
  expect tab.texts(css(".signature.sent .folio b")) == ["1", "5", "6", "7"]
  for step in ["Schedule", "Undo"] { tab.click(step) }
  expect shipments(tab)[0] == "Feb 22: 1 5 6 7" and not tab.is_visible("Reopen")

  tab.click("Redo")
  for _ in 0..3 { send(tab) }
  expect tab.is_visible("Every page is sent") and not tab.is_visible("Send")
  for option in ["Week of Jun 7", "176 pages"] {
    tab.click(option)
    expect tab.texts(css(".obstacles strong")) == ["Blocked by the final shipment, sent May 10."]
    expect not tab.is_visible("Choose it anyway")
    tab.click("Keep my plan")
  }

  tab.click("Reopen")
  expect shipments(tab)[2..] == ["Sent Apr 19: 9 10", "May 10: 2 3"]
  expect tab.attribute("Week of Jun 7", "aria-description") == "+$450"
  tab.click("Undo")
  expect tab.is_visible("Every page is sent")
}

test "signatures that she unticks wait for later shipments, until the final one can't take them" {
  tab = open_with(softcover)
  send(tab, unfinished: [7])
  expect shipments(tab)[..2] == ["Sent Feb 22: 1 5 6", "Mar 22: 4 7 8"]
  send(tab, unfinished: [7])
  send(tab, unfinished: [7, 9])
  expect shipments(tab)[1..] == ["Sent Mar 22: 4 8", "Sent Apr 19: 10", "May 10: 2 3 7 9"]
  expect gauges(tab)[1..] == ["4 with room for 3", "$15,570 of $19,500"]
  expect tab.is_visible("Not ready: 1 problem")

  tab.click("Send")
  expect tab.is_disabled("Confirm")
  expect tab.texts(css(".sending .alert")) == [
    "The final shipment can't be sent with 4 signatures, since a softcover book has room for 3.",
  ]
}

test "the final shipment says why it can't leave a signature behind, or take a late one" {
  tab = open_with(sent_without(softcover, [[], [], []]))
  for step in ["Schedule", "Send", "Signature 3"] { tab.click(step) }
  expect tab.is_disabled("Confirm")
  expect tab.texts(css(".sending .alert"))
    == ["The final shipment can't be sent without signature 3, since there's no later one."]
  tab.click("Signature 3")
  expect tab.is_enabled("Confirm")

  for step in ["Cancel", "Edit Prom"] { tab.click(step) }
  enter(tab, "Photographs exist on", "2027-05-09")
  tab.click("Send")
  expect tab.is_disabled("Confirm")
  expect tab.texts(css(".sending .alert"))
    == ["The final shipment can't be sent with late pages in signatures 2 and 3."]
}

test "a plan that isn't ready can send, even nothing, which leaves the paper free" {
  tab = open_tab("/")
  send(tab, unfinished: [1, 5, 6])
  expect shipments(tab)[..2] == ["Sent Feb 8: ", "Mar 8: 1 5 6 7 8"]
  tab.click("70 lb matte")
  expect gauges(tab)[2] == "$17,200 of $19,500"
}

test "canceling the send list sends nothing, and it's all ticked again next time" {
  tab = open_with(softcover)
  for step in ["Schedule", "Send", "Signature 5"] { tab.click(step) }
  if each(true, false) { tab.click("Cancel") } else { tab.press("escape") }
  expect tab.is_disabled("Undo")
  tab.click("Send")
  expect tab.is_checked("Signature 5")
}

test "a sent shipment keeps its date when the delivery week moves" {
  tab = open_with(softcover)
  tab.click("Week of Jun 21")
  send(tab)
  tab.click("Week of May 31")
  expect shipments(tab) == ["Sent Mar 15: 1 5 6 7 8", "Mar 22: 4", "Apr 19: 9 10", "May 10: 2 3"]
  expect gauges(tab)[2] == "$15,220 of $19,500"

  // May 24 would put the second shipment on the day that the first went.
  send(tab)
  for step in ["Week of May 24", "Choose it anyway"] { tab.click(step) }
  expect tab.is_disabled("Reopen")
    and tab.texts(css(".stays-closed")) == [
      "To reopen the second shipment, first choose a later delivery week or a quicker binding. It would be due Mar 15, and has to come after the first shipment, sent Mar 15.",
    ]
  for step in ["Week of Jun 7", "Reopen"] { tab.click(step) }
  expect tab.texts(css(".shipment b")) == ["Sent Mar 15", "Mar 29", "Apr 26", "May 17"]
}

test "Start over clears the shipments, and Undo brings them back" {
  tab = open_tab("/")
  send(tab)
  sent = whole_plan(tab)
  tab.click("Start over")
  expect shipments(tab)[0] == "Feb 8: 1 5 6"
  tab.click("Undo")
  expect whole_plan(tab) == sent
}

test "if two tabs are about to send, the first to confirm does, and the other is told" {
  (here, there) = (open_with(softcover), open_tab("/"))
  for step in ["Schedule", "Send"] { here.click(step) }
  send(there, unfinished: [7])
  expect not here.is_visible("Confirm") and shipments(here) == shipments(there)
  expect here.is_visible("Another tab has changed the plan, so nothing was sent from this one.")
  here.click("Undo")
  expect shipments(there)[0] == "Feb 22: 1 5 6 7"
}

test "a tab that slept through a sending neither sends nor reopens another" {
  tab = open_with(first_sent())
  tab.click("Schedule")
  control = each("Confirm", "Reopen")
  if control == "Confirm" { tab.click("Send") }
  theirs = sent_without(softcover, [[], [4]])
  store_plan(tab, theirs, is_heard: false)
  tab.click(control)
  expect saved_plan(tab) == theirs and not tab.is_visible("Confirm")
}

test "a section's form that's open while another tab sends can't change the sent pages" {
  (here, there) = (open_with(softcover), open_tab("/"))
  here.click("Edit Prom")
  here.type("Number of pages", "8")
  send(there)
  here.click("Save")
  expect here.texts(css(".obstacles strong")) == ["Blocked by sent signatures 5, 6 and 7."]
}

test "nothing is sent or reopened by pointing at a button, or by the days going by" {
  set_time_limit(120s)
  tab = open_with(first_sent())
  tab.click("Schedule")
  for control in ["Reopen", "Send", "Confirm"] {
    tab.hover(control)
    tab.focus(control)
    if control == "Send" { tab.click(control) }
  }

  wait(24h)
  expect saved_plan(tab) == first_sent()
}

test "the keyboard keeps its place among the shipments when its button goes" {
  tab = open_with(softcover)
  send(tab)
  expect tab.is_focused(css(".shipments"))
  tab.press_in("Reopen", "enter")
  expect tab.is_focused(css(".shipments")) and shipments(tab)[0] == "Feb 22: 1 5 6 7"
}
