// How a screen changes the book, and tells the clerk what came of it.
import calls
import widgets/toasts
import ../rules/book { Book }
import ../rules/ratio { Misfit }
import ../rules/refusal { Refusal }
import ./history
import ./saving

// Makes a change and saves it, as one step that can be undone. A refusal becomes a CallError, which
// a form shows beside the field that caused it.
pub fn submit(make_change: pure fn(edit Book) fails Refusal | Misfit) {
  // What's shown is only standing in, so saving it would wipe out the clerk's book.
  if saving.is_unreadable { fail invalid(Refusal.unreadable) }

  (before, is_changed) = saving.change(saved => {
    before = copy saved
    make_change(edit saved)
    (before, saved != before)
  }) catch problem {
    match problem {
      Refusal(refusal) => fail invalid(refusal)
      Misfit(misfit) => fail calls.invalid(misfit.message())
    }
  }

  if is_changed { history.record(before) }
}

fn invalid(refusal: Refusal) -> calls.CallError {
  calls.invalid(refusal.message, field: refusal.field)
}

// The same for a button that has no form to show a refusal in.
pub fn submit_or_explain(done: Str, make_change: pure fn(edit Book) fails Refusal) {
  submit(make_change) catch refused { return toasts.show(refused.message, kind: :error) }
  announce(done)
}

// Says that a change has been made, without letting it pass for saved if it isn't.
pub fn announce(done: Str, kind: toasts.Kind = :info) {
  if saving.is_unsaved {
    return toasts.show("{done} This isn't saved yet.", kind: :warning)
  }

  toasts.show(done, kind: kind)
}

// This even saves over a book that can't be read, so ask the clerk first.
pub fn replace_book(next: Book) {
  if saving.is_unreadable {
    history.forget()
    saving.overwrite(next)
    announce("Replaced the book.")
  } else {
    submit_or_explain("Replaced the book. Undo brings the last one back.", book => book = copy next)
  }
}
