// Small phrases that several views use.
import unicode
import ../rules/plan { Plan }
import ../rules/printer { Ink }
import ../rules/signatures

// Gives "a", "a and b" or "a, b and c".
pub fn listed(items: [Text]) -> Text {
  if items.size < 2 { return items.join("") }
  "{items[..items.size - 1].join(", ")} and {items[items.size - 1]}"
}

pub fn page_range(first: Int, count: Int) -> Text {
  if count == 1 { "p. {first}" } else { "pp. {first}–{first + count - 1}" }
}

// The pages that one of the plan's sections is on.
pub fn place_of(plan: Plan, id: Int) -> Text {
  found = signatures.placed(plan, id) else panic("no section has this id")
  page_range(found.first_page, found.section.pages)
}

// Gives "p. 64 and pp. 81–89", for page numbers that are in order.
pub fn page_ranges(numbers: [Int]) -> Text {
  firsts = numbers.filter(number => not numbers.has(number - 1))
  lasts = numbers.filter(number => not numbers.has(number + 1))
  listed(List.filled_by(firsts.size, at => page_range(firsts[at], lasts[at] - firsts[at] + 1)))
}

// A browser shows a run of spaces as one, and none at either end.
pub fn as_shown(typed: Str) -> Text { unicode.words(typed).map(word => Text(word)).join(" ") }

pub fn ink(kind: Ink) -> Text { kind.label.lower_ascii() }

pub fn tenths(count: Int) -> Text { "{count / 10}.{count % 10}" }

pub fn millimeters(thickness: Int) -> Text { "{tenths(thickness)} mm" }

expect [listed(["a"]), listed(["a", "b"]), listed(["a", "b", "c"])]
  == ["a", "a and b", "a, b and c"]

expect [page_range(7, 1), page_range(17, 16)] == ["p. 7", "pp. 17–32"]
expect page_ranges([64, 81, 82, 83]) == "p. 64 and pp. 81–83"
expect [as_shown(" Ads  & index "), as_shown("  ")] == ["Ads & index", ""]
