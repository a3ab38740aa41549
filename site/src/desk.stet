// The open book and what's worked out from it, for the screens to read. The folder desk/ has
// today's date, and what changes and saves the book.
import ./desk/calendar
import ./desk/saving
import ./rules/drafting
import ./rules/forecast { forecast }
import ./rules/ledger { replay }
import ./rules/pace { recent_pace }

pub live book = saving.book
pub live ledger = replay(@book)
pub live pace = recent_pace(@book, calendar.today)
pub live outlooks = forecast(@book, @ledger.lots, @pace, 100, calendar.today)
pub live waiting = drafting.waiting(@book, @ledger.lots)
