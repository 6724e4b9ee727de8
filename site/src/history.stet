// The undo history as it's kept in the browser. It has a key of its own, so that nothing that's
// wrong with it can reach the saved plan.
import ./rules/book { Book }
import ./rules/editor { Editor }

pub const storage_key = "history"

pub fn read(plan: Book) -> Editor? { Editor.restore(plan, try Storage.get(:local, storage_key)) }

// With no room for it, the history lasts only as long as this tab.
pub fn write(editor: Editor) { _ = Storage.set(:local, storage_key, editor.history_text()) }

pub fn erase() { _ = Storage.set(:local, storage_key, none) }
