// Takes a book apart to be stored, and puts it together again as it's read, for book_text.stet.
part of book

pub fn without_returns(book: Book) -> Book { Book { ..book, returns: [] } }

pub fn with_returns(take book: Book, take returns: List<Return>) -> Book? {
  for at, filed in returns {
    if filed.report.after != last_filed_day(returns[..at]) { return none }
    if filed.report.after is some(after) and after >= filed.report.last_day { return none }
  }

  Book { ..book, returns }
}
