// Today's date, where the clerk is.
import locale
import time

fn local_today() -> time.Date { locale.local_date(Clock.now()) else time.date(Clock.now()) }

pub var today = local_today()

// The page may be left open overnight, while a deadline passes.
task follow_the_date {
  loop {
    await sleep(1m)
    @today = local_today()
  }
}
