// Keeps the book in the browser, and knows when what's on show isn't what's kept (rule 11).
//
// The slot is private, so every write goes through `change` or `overwrite` and is checked. Screens
// don't call those, but go through changes.stet, which also records the step for Undo.
import browser
import storage
import ../rules/book { Book }
import ../rules/book_text { from_text, to_text }
import ../rules/example { example_book }
import ./calendar
import ./history

const storage_key = "book"

// When a book is first packed, the slot keeps its old text here, which may take half of the room.
const replaced_key = "book.replaced"

// This stands in until a book has been saved.
pub live example = example_book(calendar.today)

live slot = storage.slot(
  storage_key,
  @example,
  from_text: from_text,
  to_text: to_text,
  area: :unsent,
  shows_notice: false,
  on.outside_change: hear_change(),
)

pub live book = @slot.value
pub live is_unreadable = @slot.is_unreadable

// How many times another tab has saved the book.
pub var outside_changes = 0

fn hear_change() {
  history.forget()
  @outside_changes += 1
}

// Takes in a save that this tab hasn't heard of yet.
pub fn catch_up() { @slot.read_again() }

pub fn saved_text() -> Text { Storage.get(:unsent, storage_key) else "" }

// Makes a change to the newest book, saves that, and gives the change's own result.
pub fn change<R: Owned, E>(make_change: pure fn(edit Book) -> R fails E) -> R fails E {
  outcome = @slot.change(make_change)
  finish_write()
  outcome
}

// Only this saves over a book that can't be read.
pub fn overwrite(next: Book) {
  @slot.set(next)
  finish_write()
}

fn finish_write() {
  if @slot.has_failed { retry_without_old_text() }
  note_what_is_kept()
}

// The book has a better claim to the room than its old text.
fn retry_without_old_text() {
  if not Storage.keys(:unsent).has(replaced_key) { return }
  _ = Storage.set(:unsent, replaced_key, none)

  // A slot has no call that only saves again, but any change saves the whole book that's on show.
  @slot.change(_ => {})
}

// What a reload would open, while saves are failing. Undo may have led back to that very book.
var kept: Book? = none

pub live is_unsaved = @slot.has_failed and @kept != some(@book)

// After a failed save the slot goes on showing this tab's book, whatever another tab saves. So this
// listens for those saves, which change what's kept. It works by existing, and nothing reads it.
live other_tabs = storage.watch(storage_key, on.outside_change: note_what_is_kept())

fn note_what_is_kept() {
  @kept = if @slot.has_failed { stored_book() } else { none }
}

fn stored_book() -> Book? {
  from_text(Storage.get(:unsent, storage_key) else return @example)
}

// A link within the page loses nothing, so only the browser's own question is wanted.
task ask_before_closing {
  run while @is_unsaved

  window.on_beforeunload(event => event.prevent_default())
  await until false
}
