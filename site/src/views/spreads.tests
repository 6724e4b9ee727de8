import test_tabs { css, open_tab }
import ../rules/calendar { day }
import ../rules/changes { applied }
import ../rules/examples { first_sent, sent_without, softcover }
import ../rules/plan { Name }
import ../rules/sample { first_plan }
import ./helpers { open_with }

with test_tabs

test "the map shows each signature's deadline, ink and cost" {
  tab = open_tab("/")
  expect tab.texts(css(".signature .due")) == [
    "Due Feb 8", "Misses Apr 26", "Misses Apr 26", "Due Apr 5", "Due Feb 8",
    "Due Feb 8", "Due Mar 8", "Due Mar 8", "Due Apr 26", "Due Apr 26",
  ]
  expect tab.texts(css(".signature .ink")).join(" ")
    == "Color Color Color Color B&W B&W B&W Color Color Color"
  expect tab.texts(css(".signature .cost")).join(" ")
    == "$1,450 $1,625 $1,625 $1,450 $640 $640 $640 $1,450 $1,625 $1,625"
}

test "every page is drawn once, in order, with even pages on the left" {
  tab = open_tab("/")
  expect tab.texts(css(".map .page")) == List.filled_by(160, i => "{i + 1}")
  expect tab.texts(css(".map .page.left")) == List.filled_by(80, i => "{2 * i + 2}")
  expect tab.texts(css(".overdue .page")) == ["30", "31", "32", "33", "34", "35"]
  expect tab.texts(css(".blank .page")) == ["157", "158", "159", "160"]
  expect tab.texts(css(".signature:nth-child(4) .run-name"))
    == ["Seniors", "Spring musical", "Underclass"]
  expect tab.texts(css(".signature:nth-child(4) .folio small")) == ["pp. 49–64"]
}

test "a signature says which pages hold it back, and which waste its color" {
  tab = open_tab("/")
  expect tab.texts(css(".signature:nth-child(2) .why")) == ["Waits for 3 pages of Prom"]
  expect tab.texts(css(".signature:nth-child(4) .why"))
    == ["Waits for 6 pages of Spring musical · 1 page pays for unused color"]
  expect tab.texts(css(".signature:nth-child(10) .why"))
    == ["Waits for 1 page of Spring sports · 15 pages pay for unused color"]
}

test "a run that's too short for its name has it underneath, starting or ending at its page" {
  tab = open_tab("/")
  tab.resize(1280, 1400)
  expect tab.texts(css(".callout")) == ["Underclass", "Faculty", "Clubs", "Spring sports"]

  (page, name) =
    (tab.bounding_box("Faculty, p. 97"), tab.bounding_box(css(".callout", text: "Faculty")))
  expect (name.x - page.x).abs() < 1.0 and name.y >= page.y + page.height
  (last, label) =
    (tab.bounding_box("Underclass, p. 64"), tab.bounding_box(css(".callout", text: "Underclass")))
  expect (label.x + label.width - last.x - last.width).abs() < 1.0
}

test "no name on the map is cut off or covered, however short its run" {
  set_time_limit(120s)
  names: List<Name> = [
    "Underclass",
    "WWW",
    "Science fair and the robotics tournament",
    "M".repeat(40),
  ]
  slivers = List.filled_by(30, id => Section {
    ..first_plan.sections[0],
    id,
    name: names[id % 4],
    pages: 1 + id / 20,
  })

  tab = open_with(each(first_plan, Plan { ..first_plan, sections: slivers }))
  for width in [390, 1280, 1700] {
    tab.resize(width, 800)
    expect not tab.overflows_horizontally(css(".run-name"))
    expect tab.count(css(".run-name")) == tab.count(css(".run"))
    boxes = tab.bounding_boxes(css(".run-name"))
    for at, box in boxes { expect not boxes[..at].any(other => other.overlaps(box)) }
  }
}

test "the map shows what's sent, and blames no page for a shipment that has gone" {
  tab = open_with(sent_without(softcover, [[7]]))
  expect tab.texts(css(".signature .due")) == [
    "Sent Feb 22", "Due May 10", "Due May 10", "Due Mar 22", "Sent Feb 22",
    "Sent Feb 22", "Due Mar 22", "Due Mar 22", "Due Apr 19", "Due Apr 19",
  ]
  expect tab.texts(css(".signature:nth-child(4) .why")) == ["1 page pays for unused color"]
}

test "of a late section, only the pages that haven't gone are striped" {
  tab = open_with(applied(first_sent(), [
    :photos(7, day("2027-05-20")), :photos(8, day("2027-05-20")),
  ]))
  expect tab.texts(css(".overdue .page")) == ["64"]
  expect tab.texts(css(".signature.late .folio b")) == ["4"]
  expect tab.count(css(".signature .why"), showing: "Underclass") == 1
}
