// The plan that she has set aside to compare with. It's outside the undo history, so she can accept
// a fix, pin it, undo, and see the two side by side.
import json { Json }
import storage
import widgets/toasts
import ./history
import ./rules/bill
import ./rules/book { Book, is_book }
import ./rules/money
import ./rules/plan { Plan }

// Saved text may have been written by hand, so the plan in it counts only if it's a Book.
data Saved { book: Plan? = none }
Saved is Json

fn read_saved(text: Str) -> Saved? {
  found = try json.try_decode<Saved>(text)
  if found.book is some(plan) and not is_book(plan) { none } else { found }
}

live saved = storage.slot("pinned", Saved {}, from_text: read_saved)

pub live pinned: Book? = if @saved.value.book is some(plan) { Book.of(plan) } else { none }
pub live is_unreadable = @saved.is_unreadable

// The pin may be her only copy of a plan, so one that's displaced can be had back.
pub action set(book: Book?) {
  overlap if running

  // This tab may have been frozen while another pinned a plan.
  @saved.read_again()
  displaced = copy @pinned
  save(book)

  // Several of these notices may show at once, so each names its plan by the cost.
  cost = displaced.map(plan => money.dollars(bill.cost_of(plan))) else return
  notice = "The {cost} plan is no longer pinned."
  if not await toasts.show_with_button(notice, "Put it back") { return }

  // If another plan has been pinned meanwhile, that one is displaced in its turn.
  if @pinned == book { save(displaced) } else { set(displaced) }
}

// If there's no room for both, the pin is worth more than the saved history.
fn save(book: Book?) {
  @saved.set(Saved { book })
  if not @saved.has_failed { return }
  history.erase()
  @saved.set(Saved { book })
}
