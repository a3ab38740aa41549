// The numbers, names and ids that the rest of the rules are written in. The limits are far beyond
// any real permit's. They catch slips of the keyboard, and keep the arithmetic exact.
import time

// An amount of some material, in that material's own unit.
pub type Amount = Decimal(4)
pub type Money = Decimal(2)
pub type Hundredths = Decimal(2)

pub type Quantity = Amount where 0 < it <= 1_000_000_000, "Enter more than 0, up to a billion."
pub type Count = Int where 1 <= it <= 10_000_000, "Enter a whole number from 1 to 10 million."
pub type CustomsValue = Money where 0 <= it <= 1_000_000_000_000, "Enter from 0 to a trillion."
pub type DutyRate = Hundredths where 0 <= it <= 1000, "Enter a rate from 0 to 1000."
pub type Name = Text where not it.is_blank(), "Fill this in."
pub type Day = time.Date where 1990 <= it.year <= 2199, "Enter a year from 1990 to 2199."

pub const max_quantity: Quantity = 1_000_000_000

pub type MaterialId = distinct Int
pub type ProductId = distinct Int
pub type LotId = distinct Int
pub type OutflowId = distinct Int
