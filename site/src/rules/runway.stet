// One material's stock over time, with a band for each lot. Days are counted from today.
import time
import ./forecast { Outlook }
import ./pace { Rate }
import ./units { Amount }

const days_back = 180
const max_days_ahead = 1100
const samples = 360

pub data Point { day: Int, low: Amount, high: Amount }

// The lots are stacked in the order in which they're drawn on, so the lowest shrinks first.
pub data Band { outlook: Outlook, points: List<Point> }

pub data Runway { first_day: Int, last_day: Int, peak: Amount, bands: List<Band> }

// What's in a lot at the end of a day, by the log until today and by the forecast after that.
fn level(outlook: Outlook, rate: Rate, today: time.Date, day: Int) -> Amount {
  (lot, projection) = (outlook.lot, outlook.projection)
  if day > 0 {
    return lot.remaining - (rate.reach(day) - projection.ahead).clamp(0, projection.exported)
  }

  if time.days_between(today, lot.arrival.date) > day { return 0 }
  later = lot.draws.sum(draw => if time.days_between(today, draw.need.date) > day {
    draw.amount
  } else {
    0
  })

  lot.remaining + later
}

// The days are evenly spread, with today and the deadlines added, since the colors change there.
fn days_to_sample(outlooks: [Outlook], first_day: Int, last_day: Int) -> List<Int> {
  var days = Set.of([0, last_day])
  for day in first_day..last_day by (last_day - first_day).ceil_div(samples) { days.add(day) }
  for it in outlooks {
    if first_day <= it.days_left <= last_day { days.add(it.days_left) }
  }

  days.keys().sorted()
}

// The outlooks are those of one material, and `rate` is the one that they were made with.
pub fn runway(outlooks: [Outlook], rate: Rate, today: time.Date) -> Runway {
  oldest = outlooks.map(it => time.days_between(today, it.lot.arrival.date)).min() else 0
  latest = outlooks.filter(it => it.status != :closed).map(it => it.days_left).max() else 0
  (first_day, last_day) =
    ((oldest - 7).clamp(-days_back, -14), (latest + 21).clamp(45, max_days_ahead))
  var floor =
    days_to_sample(outlooks, first_day, last_day).map(day => Point { day, low: 0, high: 0 })
  var bands = List<Band>()
  for outlook in outlooks {
    floor = floor.map(it => Point {
      day: it.day,
      low: it.high,
      high: it.high + level(outlook, rate, today, it.day),
    })

    if floor.any(it => it.high > it.low) { bands.push(Band { outlook, points: floor }) }
  }

  Runway { first_day, last_day, peak: floor.map(it => it.high).max() else 0, bands }
}

// A band is colored by whether its lot is in time, and by whether that's history or forecast.
pub type Phase = held | on_track | at_risk | overdue

pub fn Band.during(self, phase: Phase) -> List<Point> {
  due = @outlook.days_left
  points = @points.filter(it => match phase {
    :held => it.day <= min(0, due)
    :on_track => 0 <= it.day <= due
    :at_risk => 0 <= due <= it.day
    :overdue => due < 0 and due <= it.day
  })

  if points.any(it => it.high > it.low) { points } else { [] }
}
