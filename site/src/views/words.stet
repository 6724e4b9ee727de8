// Small phrases that several views use.

// Gives "a", "a and b" or "a, b and c".
pub fn listed(items: [Text]) -> Text {
  if items.size < 2 { return items.join("") }
  "{items[..items.size - 1].join(", ")} and {items[items.size - 1]}"
}

pub fn page_range(first: Int, count: Int) -> Text {
  if count == 1 { "p. {first}" } else { "pp. {first}–{first + count - 1}" }
}

pub fn tenths(count: Int) -> Text { "{count / 10}.{count % 10}" }

pub fn millimeters(thickness: Int) -> Text { "{tenths(thickness)} mm" }

expect [listed(["a"]), listed(["a", "b"]), listed(["a", "b", "c"])]
  == ["a", "a and b", "a, b and c"]

expect [page_range(7, 1), page_range(17, 16)] == ["p. 7", "pp. 17–32"]
