// The reasons for which the book turns down a change, each with the form field that's to blame.

pub table Refusal      | field: Str?    | message: Str {
  name_taken           | "name"         | "That name is already in use."
  gone                 | none           | "Something that this refers to has been removed."
  unreadable           | none           | "The saved book can't be read. Replace it under Permit."
  material_in_use      | none           | "A recipe or a log entry still uses this material."
  product_in_use       | none           | "A log entry still uses this product."
  lot_is_named         | none           | "Another entry names this lot. Change that entry first."
  wrong_lot            | "lot"          | "That isn't a lot of this material."
  logged_already       | none           | "The log already has an entry that's exactly the same."
  after_today          | "date"         | "That's after today. Log it once it has happened."
  after_permit         | "date"         | "The permit had ended by then."
  ends_too_early       | "ends"         | "The log has an arrival after that day."
  made_after_leaving   | "made_on"      | "Goods can't be made after they've left."
  deadline_too_early   | "own_deadline" | "The deadline can't be before the arrival."
  day_not_over         | "last_day"     | "The last day has to be before today."
  day_is_filed         | "last_day"     | "The last day has to be after the previous return's."
  reference_taken      | "reference"    | "Another return has that reference."
  draft_altered        | none           | "Another tab has altered this draft. Check its figures, and then file it again."
  return_gone          | none           | "That return has been withdrawn."
  return_is_settled    | none           | "A settled return can't be withdrawn."
  return_not_latest    | none           | "Only the latest return can be withdrawn."
  lot_is_reported      | "material"     | "A return has reported this lot's material. Remove the lot, and log it again."
  currency_is_reported | "currency"     | "It can't change while a return is filed, since that would relabel the duty reported."
  unit_is_reported     | "unit"         | "A return has reported a lot in this unit. Use Convert, where 1 making 1 renames it."
  same_unit            | "unit"         | "That's the unit that it has now."
  unit_altered         | none           | "Another tab has changed this material's unit. Check the numbers, and then convert it again."
}
