// The text that a book is kept as in the browser.
import json
import ./book { Book }

pub fn to_text(book: Book) -> Text {
  claim from_text(result) == book

  json.encode(book)
}

pub fn from_text(text: Str) -> Book? { json.try_decode<Book>(text) }
