// Warns that saving an entry would change what the next return has to correct.
import ../desk
import ../rules/corrections { are_same_corrections }
import ../rules/returns { Row }
import ../rules/units { LotId }

// `waiting` is what would be waiting once the entry is saved.
pub view CorrectionsWarning(waiting: Map<LotId, Row>) {
  if are_same_corrections(desk.waiting, waiting) { return }

  <p class="alert warning" role="status">
    "Saving this changes the corrections for the next return. The filed returns stay as they are."
  </p>
}
