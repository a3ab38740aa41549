// The small views of a lot that several screens share.
import ./words
import ./rules/forecast { Outlook, Status }
import ./rules/units { Amount }

pub view StatusBadge(status: Status) {
  <span
    class="badge"
    class.danger={status == :overdue}
    class.warning={status == :at_risk}
    class.success={status == :on_track}
  >
    {status.label}
  </span>
}

// What became of each unit of a lot. The style sheet gives each part its color.
pub table Part | label: Str {
  exported     | "Exported"
  scrapped     | "Scrapped"
  sold         | "Sold locally"
  on_track     | "Leaves in time"
  at_risk      | "Will overstay"
  overdue      | "Overdue"
}

pub fn amount_of(part: Part, outlook: Outlook) -> Amount {
  match part {
    :exported => outlook.lot.drawn(:exported)
    :scrapped => outlook.lot.drawn(:scrapped)
    :sold => outlook.lot.drawn(:sold)
    :on_track => outlook.projection.exported
    :at_risk => if outlook.status == :at_risk { outlook.projection.overstays } else { 0 }
    :overdue => if outlook.status == :overdue { outlook.projection.overstays } else { 0 }
  }
}

pub view LotBar(outlook: Outlook) {
  arrival = outlook.lot.arrival
  parts = Part.all.filter(part => amount_of(part, outlook) > 0)
  labels =
    parts.map(part => "{part.label}: {words.quantity(amount_of(part, outlook), arrival.material)}")
  summary = labels.join(", ")

  <span class="lot-bar" role="img" aria-label={summary} tabindex="0" data-tip={summary}>
    for i, part in parts key part {
      percent = F64(amount_of(part, outlook)) / F64(arrival.quantity) * 100.0
      <span class="part-{part.name}" style.width="{percent}%" data-tip={labels[i]}></span>
    }
  </span>
}

pub view Legend(parts: [Part]) {
  <ul class="legend">
    for part in parts {
      <li><span class="swatch part-{part.name}"></span>{part.label}</li>
    }
  </ul>
}
