// Draws a material's runway. The shapes stretch to fit the box, so the labels are laid over them as
// HTML, which doesn't. Both are placed in percentages of the box.
import locale
import time
import ../desk/calendar
import ../words
import ../rules/runway { Band, Phase, Point, Runway }
import ../rules/units { Amount }

data Scale { first_day: Int, last_day: Int, step: Amount, steps: Int }

// The grid goes up in the smallest round step that covers the peak in seven lines or fewer.
fn scale_of(runway: Runway) -> Scale {
  var power = Amount.units(1)
  loop {
    for factor in [1, 2, 5] {
      step = power * factor
      if step * 7 >= runway.peak {
        steps = max(1, runway.peak.units.ceil_div(step.units))
        return Scale { first_day: runway.first_day, last_day: runway.last_day, step, steps }
      }
    }

    power = power * 10
  }
}

fn Scale.x(self, day: Int) -> F64 { F64(day - @first_day) / F64(@last_day - @first_day) * 100.0 }
fn Scale.y(self, amount: Amount) -> F64 { 100.0 - F64(amount) / F64(@step * @steps) * 100.0 }

fn Scale.corner(self, day: Int, amount: Amount) -> Text {
  "{@x(day).to_fixed(2)},{@y(amount).to_fixed(2)}"
}

fn Scale.outline(self, points: [Point]) -> Text {
  top = points.map(it => @corner(it.day, it.high))
  bottom = points.map(it => @corner(it.day, it.low))
  (top + bottom.reversed()).join(" ")
}

// The first days of evenly spaced months, of which there are at most eight.
fn Scale.months(self, today: time.Date) -> List<time.Date> {
  (some(first), some(last)) =
    (today.plus_days(@first_day), today.plus_days(@last_day)) else return []
  starts =
    first.year_month().through(last.year_month()).map(it => it.first_day()).filter(it => it > first)
  gap = [1, 2, 3, 6].first_where(months => starts.size <= months * 8) else 12
  starts.filter(it => (it.month - 1) % gap == 0)
}

pub view Chart(runway: Runway, label: Str) {
  live scale = scale_of(runway)
  live labels = List.filled_by(@scale.steps + 1, line => words.number(@scale.step * line))

  // The labels hang to the left of the box, so it leaves room for the longest.
  <div class="chart" style.--label-length={@labels.map(it => it.char_count()).max() else 0}>
    for line, text in @labels key line {
      <span class="grid-line" style.top="{@scale.y(@scale.step * line)}%">
        <span>{text}</span>
      </span>
    }
    <svg viewBox="0 0 100 100" preserveAspectRatio="none" role="img" aria-label={label}>
      for band in runway.bands key band.outlook.lot.id {
        for phase in Phase.all {
          points = band.during(phase)
          if points.is_empty() { continue }
          <polygon
            class="part-{phase.name}"
            points={@scale.outline(points)}
            data-tip={describe(band)}
          />
        }
      }
    </svg>
    for date in @scale.months(calendar.today) key date.day_number() {
      <span class="month" style.left="{@scale.x(time.days_between(calendar.today, date))}%">
        if date.month == 1 { "{date.year}" } else { "{locale.month_name(date.month, short: true)}" }
      </span>
    }
    <span class="today" style.left="{@scale.x(0)}%"><span>"Today"</span></span>
    for band in runway.bands key band.outlook.lot.id { <BandLabels band={band} scale={@scale}/> }
  </div>
}

fn describe(band: Band) -> Text {
  lot = band.outlook.lot
  "{lot.arrival.reference}: {words.quantity(lot.remaining, lot.arrival.material)} left, due out {locale.date(lot.deadline)}"
}

// A band is named just before today, if it's thick enough there, and has a pin at its deadline.
view BandLabels(band: Band, scale: Scale) {
  outlook = band.outlook

  if outlook.status == :closed { return }
  if band.points.first_where(it => it.day == 0) is some(now)
      and scale.y(now.low) - scale.y(now.high) >= 8.0 {
    <span
      class="name"
      style.left="{scale.x(0)}%"
      style.top="{(scale.y(now.low) + scale.y(now.high)) / 2.0}%"
    >
      {outlook.lot.arrival.reference}
    </span>
  }
  if band.points.first_where(it => it.day == outlook.days_left) is some(due) {
    <span
      class="pin part-{outlook.status.name}"
      style.left="{scale.x(due.day)}%"
      style.top="{scale.y(due.high)}%"
      data-tip={describe(band)}
    ></span>
  }
}
