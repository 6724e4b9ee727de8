// Sums of money, from cents.

// Gives "$1,234.50" or "$1,234.00", for a column of figures.
pub fn exact(cents: Int) -> Text {
  sign = if cents < 0 { "−" } else { "" }
  "{sign}${(cents.abs() / 100).with_commas()}.{(cents.abs() % 100).zero_pad(2)}"
}

// Gives "$1,234.50" or "$1,234". Nothing is rounded, so a plan is never "$0 over" its budget.
pub fn dollars(cents: Int) -> Text { exact(cents).replace(".00", "") }

// Gives "+$120" or "−$120".
pub fn difference(cents: Int) -> Text {
  if cents > 0 { "+{dollars(cents)}" } else if cents == 0 { "same cost" } else { dollars(cents) }
}

expect [exact(1234_00), exact(5), exact(-1234_50)] == ["$1,234.00", "$0.05", "−$1,234.50"]
expect [dollars(1000_00), dollars(1000_05), dollars(0)] == ["$1,000", "$1,000.05", "$0"]
expect [difference(120_00), difference(0), difference(-25)] == ["+$120", "same cost", "−$0.25"]
