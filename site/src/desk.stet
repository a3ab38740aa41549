// The open book, which is saved in the browser, and what's worked out from it.
import locale
import storage
import time
import ./rules/example { example_book }
import ./rules/forecast { forecast }
import ./rules/ledger { replay }
import ./rules/pace { recent_pace }

fn local_today() -> time.Date { locale.local_date(Clock.now()) else time.date(Clock.now()) }

pub var today = local_today()

// The page may be left open overnight, while a deadline passes.
task follow_the_date {
  loop {
    await sleep(1m)
    @today = local_today()
  }
}

live example = example_book(@today)
live store = storage.slot("book", @example, area: :unsent)

pub live book = @store.value
pub live ledger = replay(@book)
pub live pace = recent_pace(@book, @today)
pub live outlooks = forecast(@book, @ledger.lots, @pace, 100, @today)
