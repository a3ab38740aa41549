// Backing the book up, and putting another in its place.
import browser
import icons { Icon }
import json
import router
import uploads
import widgets/dialog
import widgets/toasts
import ../desk
import ../desk/calendar
import ../desk/changes
import ../desk/saving
import ../rules/book { Book }
import ../rules/book_text { from_text }

// Nobody is asked about a book that has none of their work in it.
fn ask_and_replace(next: Book, question: Str) -> Bool {
  if saving.is_unreadable or (desk.book != saving.example and desk.book != Book()) {
    detail = if saving.is_unreadable {
      "It takes the place of the saved book that can't be read. Download that first, since Undo won't bring it back."
    } else {
      "It takes the place of the book that's open. Download a backup first if you'll need that again."
    }

    if not await dialog.confirm(
      question,
      detail: detail,
      accept: "Replace the book",
      is_destructive: true,
    ) {
      return false
    }
  }

  changes.replace_book(next)
  true
}

pub action start_new_book() {
  skip if running

  if await ask_and_replace(Book(), "Start an empty book?") { router.push("/") }
}

action open_example() {
  skip if running

  if await ask_and_replace(copy saving.example, "Open the example?") { router.push("/") }
}

action restore(file: File) {
  skip if running

  text = await Files.read_text(file) else ""
  backup = from_text(text) else return toasts.show(
    "That file isn't a backup from this page, or it's damaged.",
    kind: :error,
  )

  if await ask_and_replace(backup, "Open this backup?") { router.push("/") }
}

pub fn download_backup() {
  Files.download(File([json.encode(desk.book)], "drawdown-{calendar.today}.json"))
}

pub view BookFiles() {
  <section>
    <h2>"Your book"</h2>
    <p class="muted">
      "The book is kept in this browser alone, and is lost if the browser's data is cleared. Keep a backup, and use one for each permit."
    </p>
    <div class="stack" style.gap="0.5rem">
      <button
        disabled={saving.is_unreadable and desk.book == saving.example}
        on.click={download_backup()}
      >
        <Icon name={icons.download}/>"Download a backup"
      </button>
      <uploads.FileButton
        accept=".json"
        multiple={false}
        on.files={for file in value { restore(file) }}
      >
        <Icon name={icons.upload}/>"Open a backup"
      </uploads.FileButton>
      <button on.click={start_new_book()}>
        <Icon name={icons.file_plus}/>"Start an empty book"
      </button>
      <button on.click={open_example()}><Icon name={icons.bike}/>"Open the example"</button>
    </div>
  </section>
}
