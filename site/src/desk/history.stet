// Undo and Redo.
import extra/undo
import ../rules/book { Book }
import ./saving

var steps = undo.History<Book>.new(max_steps: 50)

pub live can_undo = @steps.can_undo() and not saving.is_unreadable
pub live can_redo = @steps.can_redo() and not saving.is_unreadable

pub fn record(take before: Book) { @steps.record(before) }

// Each step is a whole book, so once another tab has saved, undoing one would erase that tab's
// work.
pub fn forget() { @steps.clear() }

pub fn go_back() {
  var next = copy saving.book
  if @can_undo and @steps.undo(edit next) { step_to(next) }
}

pub fn go_forward() {
  var next = copy saving.book
  if @can_redo and @steps.redo(edit next) { step_to(next) }
}

// Another tab may have saved without this one's hearing of it, and then its work stands.
fn step_to(next: Book) {
  shown = copy saving.book
  saving.change(saved => if saved == shown { saved = copy next })
}
