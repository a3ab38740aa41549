// The terms on which customs lets materials in without duty.
import time
import ./units { Day }

pub type Months = Int where 1 <= it <= 120, "Enter from 1 to 120 months."
pub type Allowance = Int where 0 <= it <= 100, "Enter a whole number from 0 to 100."
pub type PaceDays = Int where 7 <= it <= 365, "Enter from 7 to 365 days."
pub type Currency = Text where is_currency_code(it), "Enter three capital letters, such as USD."

pub data Permit {
  holder: Text = "",
  number: Text = "",
  currency: Currency = "USD",
  // How long each lot may stay.
  months: Months = 12,
  ends: Day? = none,
  // The percentage of each lot that may be scrapped free of duty.
  scrap_allowance: Allowance = 0,
  // How far back the forecast looks for the export pace.
  pace_days: PaceDays = 90,
}

fn is_currency_code(text: Str) -> Bool {
  text.size == 3 and text.bytes.all(letter => letter is 'A'..='Z')
}

// The last day on which a lot may be exported, unless customs has given it a date of its own.
pub fn Permit.deadline(self, arrived: Day) -> time.Date {
  // No lot outlasts the permit, and only the permit's end can cut a lot's months short.
  claim if @ends is some(end) { result <= end }
  claim arrived.plus_months(@months) is some(full_term)
    and result <= full_term
    and (result == full_term or @ends == some(result))

  full_term = arrived.plus_months(@months) else panic("ten years after a Day is a date")
  if @ends is some(end) and end < full_term { end } else { full_term }
}
