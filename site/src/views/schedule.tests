import test_tabs { css, open_tab }
import ../rules/calendar { day }
import ../rules/changes { applied }
import ../rules/examples { first_sent, sent_without, softcover }
import ./helpers { open_with }

with test_tabs

test "each shipment lists its signatures" {
  tab = open_tab("/")
  tab.click("Schedule")
  expect tab.texts(css(".shipment b")) == ["Feb 8", "Mar 8", "Apr 5", "Apr 26"]
  expect tab.texts(css(".load span")).join(" ") == "1 5 6 7 8 4 2 3 9 10"
  expect tab.texts(css(".shipment .count"))
    == ["3 signatures", "2 signatures", "1 signature", "4 signatures, limit 2"]
}

test "the timeline runs from each section's photographs to its first deadline" {
  tab = open_tab("/")
  tab.click("Schedule")
  expect tab.texts(css(".subject b"))[6..] == [
    "Student life", "Clubs", "Winter sports", "Spring musical", "Ads & index", "Spring sports",
    "Prom",
  ]
  expect tab.texts(css(".slack"))[6..].join(", ")
    == "8 days spare, 15 days spare, 7 days spare, 14 days spare, 29 days spare, 7 days spare, 7 days late"

  // It's 150 days from January 11 to June 10. April 26 is day 105 of those, and prom is day 110.
  for (target, style) in [
    (".marker.shipment-final", "left: 70"),
    (".track.late .bar", "left: 70"),
    (".track.late .bar", "width: 3.3%"),
    (".track.late .dot", "left: 73.3%"),
    (".track:first-child .bar", "width: 18.7%"),
  ] {
    expect (tab.attribute(css(target), "style") else "").contains(style)
  }
}

test "the timeline runs to a section's next unsent page, or says that it's sent" {
  tab = open_with(applied(first_sent(), [
    :photos(7, day("2027-05-20")), :photos(8, day("2027-05-21")),
  ]))
  tab.click("Schedule")
  expect tab.texts(css(".shipment b")) == ["Sent Feb 22", "Mar 22", "Apr 19", "May 10"]
  expect tab.texts(css(".track.sent .subject b")) == ["Opening", "Homecoming", "Faculty"]

  // Clubs has just p. 113 left, which is due Mar 22.
  expect tab.texts(css(".track", showing: "Clubs"))[0].ends_with("29 days spare")
  expect tab.texts(css(".slack"))[11..] == ["12 days late", "Sent"]
}

test "the dates of shipments that are a week apart don't cover each other" {
  sent = sent_without(Plan { ..softcover, delivery: :june_21 }, [[]])
  tab = open_with(Plan { ..sent, delivery: :may_31 })
  tab.click("Schedule")
  labels = tab.bounding_boxes(css(".marker span"))
  for at, label in labels { expect not labels[..at].any(other => other.overlaps(label)) }
}
