import ./fixtures { day }

test "a lot gets the permit's months, up to the end of a shorter month" {
  permit = Permit { months: 6 }
  expect permit.deadline(day("2026-03-15")) == day("2026-09-15")
  expect permit.deadline(day("2026-08-31")) == day("2027-02-28")
}

test "the permit's end cuts a lot's months short" {
  permit = Permit { months: 6, ends: day("2026-10-01") }
  expect permit.deadline(day("2026-03-15")) == day("2026-09-15")
  expect permit.deadline(day("2026-05-15")) == day("2026-10-01")
}

expect is_currency_code("EUR") and not is_currency_code("eur") and not is_currency_code("EURO")
