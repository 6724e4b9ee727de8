// The plan that she has set aside to compare with. It's outside the undo history, so she can accept
// a fix, pin it, undo, and see the two side by side.
import json { Json }
import storage
import widgets/toasts
import ./rules/editor { Book }

data Saved { book: Book? = none }
Saved is Json

live saved = storage.slot("pinned", Saved {})

pub live pinned = @saved.value.book

// The pin may be her only copy of a plan, so one that's displaced can be had back.
pub action set(book: Book?) {
  restart if running

  displaced = copy @saved.value
  @saved.set(Saved { book })
  if displaced.book is none { return }

  notice = if book is none { "The plan was unpinned." } else { "This replaced the pinned plan." }
  if await toasts.show_with_button(notice, "Put it back") { @saved.set(displaced) }
}
