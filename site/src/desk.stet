// The open book, which is saved in the browser, and what's worked out from it.
import browser
import locale
import storage
import time
import extra/undo
import widgets/toasts
import ./rules/book { Book }
import ./rules/book_text { from_text, to_text }
import ./rules/drafting
import ./rules/example { example_book }
import ./rules/forecast { forecast }
import ./rules/ledger { replay }
import ./rules/pace { recent_pace }
import ./rules/ratio { Misfit }
import ./rules/refusal { Refusal }

const storage_key = "book"

// When a book is first packed, the slot keeps its old text here, which may take half of the room.
const replaced_key = "book.replaced"

fn local_today() -> time.Date { locale.local_date(Clock.now()) else time.date(Clock.now()) }

pub var today = local_today()

// The page may be left open overnight, while a deadline passes.
task follow_the_date {
  loop {
    await sleep(1m)
    @today = local_today()
  }
}

pub live example = example_book(@today)

// Each step of the history is a whole book, so undoing one would erase what another tab has saved.
var history = undo.History<Book>.new(max_steps: 50)

live store = storage.slot(
  storage_key,
  @example,
  from_text: from_text,
  to_text: to_text,
  area: :unsent,
  shows_notice: false,
  on.outside_change: hear_change(),
)

// How many times another tab has saved the book.
pub var outside_changes = 0

fn hear_change() {
  @history.clear()
  @outside_changes += 1
}

// Takes in a save that this tab hasn't heard of yet.
pub fn catch_up() { @store.read_again() }

pub live book = @store.value
pub live ledger = replay(@book)
pub live pace = recent_pace(@book, @today)
pub live outlooks = forecast(@book, @ledger.lots, @pace, 100, @today)
pub live waiting = drafting.waiting(@book, @ledger.lots)
pub live is_unreadable = @store.is_unreadable
pub live can_undo = @history.can_undo() and not @is_unreadable
pub live can_redo = @history.can_redo() and not @is_unreadable

// What a reload would open, while saves are failing. Undo may have led back to that very book.
var kept: Book? = none
live other_tabs = storage.watch(storage_key, on.outside_change: look_at_storage())

pub live is_unsaved = @store.has_failed and @kept != some(@book)

// This follows every write. The book has a better claim to the room than its old text.
fn check_saved() {
  if @store.has_failed and Storage.keys(:unsent).has(replaced_key) {
    _ = Storage.set(:unsent, replaced_key, none)
    @store.change(_ => {})
  }

  look_at_storage()
}

fn look_at_storage() {
  @kept = if @store.has_failed { stored_book() } else { none }
}

fn stored_book() -> Book? {
  from_text(Storage.get(:unsent, storage_key) else return @example)
}

// A link within the page loses nothing, so only the browser's own question is wanted.
task ask_before_closing {
  run while @is_unsaved

  window.on_beforeunload(event => event.prevent_default())
  await until false
}

// Says that a change has been made, without letting it pass for saved if it isn't.
pub fn announce(done: Str, kind: toasts.Kind = :info) {
  if @is_unsaved {
    return toasts.show("{done} This isn't saved yet.", kind: :warning)
  }

  toasts.show(done, kind: kind)
}

// Makes a change and saves it, as one step that can be undone.
pub fn change(make_change: pure fn(edit Book) fails Refusal | Misfit) {
  // What's shown is only standing in, so saving it would wipe out the clerk's book.
  if @is_unreadable { fail Refusal.unreadable }

  (before, is_changed) = @store.change(saved => {
    before = copy saved
    make_change(edit saved)
    (before, saved != before)
  })

  check_saved()
  if is_changed { @history.record(before) }
}

// The same for a button that has no form to show a refusal in.
pub fn change_or_explain(done: Str, make_change: pure fn(edit Book) fails Refusal) {
  change(make_change) catch problem {
    return match problem {
      Refusal(refusal) => toasts.show(refusal.message, kind: :error)
      Misfit(misfit) => toasts.show(misfit.message(), kind: :error)
    }
  }

  announce(done)
}

// Only this saves over a book that can't be read, so ask the clerk first.
pub fn replace_book(next: Book) {
  if @is_unreadable {
    @history.clear()
    @store.set(next)
    check_saved()
    announce("Replaced the book.")
  } else {
    change_or_explain("Replaced the book. Undo brings the last one back.", book => book = copy next)
  }
}

// Another tab may have saved without this one's hearing of it, and then its work stands.
fn step_to(next: Book) {
  shown = copy @book
  @store.change(saved => if saved == shown { saved = copy next })
  check_saved()
}

pub fn go_back() {
  var next = copy @book
  if @can_undo and @history.undo(edit next) { step_to(next) }
}

pub fn go_forward() {
  var next = copy @book
  if @can_redo and @history.redo(edit next) { step_to(next) }
}

pub fn saved_text() -> Text { Storage.get(:unsent, storage_key) else "" }
