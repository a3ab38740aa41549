// The frame round every screen.
import browser
import icons { Icon }
import router
import widgets/dialog
import widgets/toasts
import widgets/tooltips
import ./desk
import ./desk/history
import ./desk/saving
import ./forms/entry_dialog { EntryDialog }
import ./keys
import ./permit/book_files

pub view Shell(children: view()) {
  <div class="shell" on.keydown={keys.press(event)}>
    <header>
      <a class="brand" href="/"><Icon name={icons.stamp}/>"Drawdown"</a>
      <nav>
        <a href="/" aria-current={current("")}><Icon name={icons.gauge}/>"Overview"</a>
        <a href="/log" aria-current={current("log")}><Icon name={icons.scroll_text}/>"Log"</a>
        <a href="/returns" aria-current={current("returns")}>
          <Icon name={icons.file_check}/>"Returns"
        </a>
        <a href="/recipes" aria-current={current("recipes")}><Icon name={icons.boxes}/>"Recipes"</a>
        <a href="/permit" aria-current={current("permit")}>
          <Icon name={icons.file_badge}/>"Permit"
        </a>
      </nav>
      <div class="row history">
        <button
          class="ghost icon"
          aria-label="Undo"
          data-tip="Undo"
          disabled={not history.can_undo}
          on.click={history.go_back()}
        >
          <Icon name={icons.undo_2}/>
        </button>
        <button
          class="ghost icon"
          aria-label="Redo"
          data-tip="Redo"
          disabled={not history.can_redo}
          on.click={history.go_forward()}
        >
          <Icon name={icons.redo_2}/>
        </button>
      </div>
    </header>
    <main class="flow">
      <UnsavedNotice/>
      <BookNotice/>
      children()
    </main>
  </div>
  <EntryDialog/>
  <dialog.ConfirmDialog/>
  <toasts.ToastList/>
  <tooltips.Tooltips/>
}

fn current(screen: Str) -> Literal? {
  if (router.segments().first() else "") == screen { "page" } else { none }
}

view UnsavedNotice() {
  if not saving.is_unsaved { return }

  <p class="notice unsaved" role="alert">
    <span>
      <b>"This book has unsaved changes."</b>
      " A reload would lose them. Storage is full or blocked, or another tab has saved meanwhile."
    </span>
    <button class="small" on.click={book_files.download_backup()}>"Download a backup"</button>
  </p>
}

view BookNotice() {
  if saving.is_unreadable {
    <p class="notice unreadable" role="alert">
      "The book that was saved here can't be read, so what's shown isn't that book. Nothing can be changed until you replace it under Permit. Download it first."
      <button
        class="small"
        on.click={Files.download(File([saving.saved_text()], "drawdown-damaged.json"))}
      >
        "Download what was saved"
      </button>
    </p>
  } else if desk.book.is_example {
    <p class="notice">
      "This is an example: a bicycle maker that imports parts free of duty, and has to export them in time. Try logging an export."
      <button class="small" on.click={book_files.start_new_book()}>"Start your own book"</button>
    </p>
  }
}
