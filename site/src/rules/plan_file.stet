// The plan as a file, which she can keep, and carry to another computer.
import json
import ./editor { Book, read_book }

pub const name = "heron-2027-plan.json"

pub fn write(plan: Book) -> Text {
  claim read_book(result) == plan

  json.encode(plan)
}
