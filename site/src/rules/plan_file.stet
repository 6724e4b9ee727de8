// The plan as a file, which she can keep, and carry to another computer.
import json
import ./book { Book, may_become, read_book }
import ./editor { Editor }
import ./plan { Plan }

pub const name = "heron-2027-plan.json"

pub fn write(plan: Book) -> Text {
  claim read_book(result) == plan

  json.encode(plan)
}

// What came of opening a file. The last three are the reasons to refuse one.
pub type Opening = opened | same_plan | not_a_plan | not_a_book | changes_what_is_sent

// Carries on from the file's plan as one step, or else changes nothing.
pub fn open(edit editor: Editor, text: Str) -> Opening {
  claim if result != :opened { identical(editor, old editor) }
  claim if result == :opened {
    read_book(text) == editor.plan and editor.plan != old editor.plan
  }

  claim (result == :same_plan) == (read_book(text) == old editor.plan)
  claim (result is :not_a_plan | :not_a_book) == (read_book(text) is none)
  claim (result == :changes_what_is_sent)
    == (read_book(text) is some(found) and not keeps_what_is_sent(old editor.plan, found))

  // Whatever the file says, no sending is taken back, and `what_has_gone_is_fixed` applies.
  claim editor.plan.sent.size >= old editor.plan.sent.size
  claim editor.plan.sent[..old editor.plan.sent.size] == old editor.plan.sent
  claim if result == :opened { may_become(old editor.plan, editor.plan) }

  plan = json.try_decode<Plan>(text) else return :not_a_plan
  book = Book.of(plan) else return :not_a_book
  if book == editor.plan { return :same_plan }
  if not keeps_what_is_sent(editor.plan, book) { return :changes_what_is_sent }
  editor.switch_to(book)
  :opened
}

// A file may have sent more than she has here, but it can't take a sending back or alter one.
fn keeps_what_is_sent(current: Book, found: Book) -> Bool {
  found.sent.size >= current.sent.size
    and found.sent[..current.sent.size] == current.sent
    and may_become(current, found)
}
