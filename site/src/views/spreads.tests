import test_tabs { css, open_tab }

with test_tabs

test "the map shows each signature's deadline, ink and cost" {
  tab = open_tab("/")
  expect tab.texts(css(".signature .due")) == [
    "Due Feb 8", "Misses Apr 26", "Misses Apr 26", "Due Apr 5", "Due Feb 8",
    "Due Feb 8", "Due Mar 8", "Due Mar 8", "Due Apr 26", "Due Apr 26",
  ]
  expect tab.texts(css(".signature .ink")).join(" ")
    == "Color Color Color Color B&W B&W B&W Color Color Color"
  expect tab.texts(css(".signature .cost")).join(" ")
    == "$1,450 $1,625 $1,625 $1,450 $640 $640 $640 $1,450 $1,625 $1,625"
}

test "every page is drawn once, in order, with even pages on the left" {
  tab = open_tab("/")
  expect tab.texts(css(".map .page")) == List.filled_by(160, i => "{i + 1}")
  expect tab.texts(css(".map .page.left")) == List.filled_by(80, i => "{2 * i + 2}")
  expect tab.texts(css(".overdue .page")) == ["30", "31", "32", "33", "34", "35"]
  expect tab.texts(css(".blank .page")) == ["157", "158", "159", "160"]
  expect tab.texts(css(".signature:nth-child(4) .run-name"))
    == ["Seniors", "Spring musical", "Underclass"]
  expect tab.texts(css(".signature:nth-child(4) .folio small")) == ["pp. 49–64"]
}

test "a signature says which pages hold it back, and which waste its color" {
  tab = open_tab("/")
  expect tab.texts(css(".signature:nth-child(2) .why")) == ["Waits for 3 pages of Prom"]
  expect tab.texts(css(".signature:nth-child(4) .why"))
    == ["Waits for 6 pages of Spring musical · 1 page pays for unused color"]
  expect tab.texts(css(".signature:nth-child(10) .why"))
    == ["Waits for 1 page of Spring sports · 15 pages pay for unused color"]
}
