// Builds generated histories of Ann's roster, in whole hours of UTC. Hour 0 starts a Saturday, two
// days before a pay period ends.
import time
import ./input { Guarantee, Input, Night, Request, Rest, Shift, Version }
import ./samples { hours, sample }
import ./statement { Compensation, Interval }

pub const last_hour = 72

pub type Start = Int where 0 <= it <= 60
pub type Hours = Int where 1 <= it <= 12
pub type Offset = Int where -12 <= it <= 12
pub type Guaranteed = Int where 0 <= it <= 30
pub type Action = add(Start, Hours) | cancel(u8) | move(u8, Offset) | resize(u8, Hours) | undo

// The samples' correction window is 30 minutes.
pub table Wait   | duration: Duration {
  brief          | 10m
  most_of_window | 20m
  past_window    | 31m
  half_day       | 12h
  day            | 24h
}

pub type Actions = List<(Action, Bool)> where 1 <= it.size <= 3  // Each says if Ann asked for it.
pub type Posted = List<(Start, Hours)> where it.size <= 6
pub type Updates = List<(Wait, Actions)> where it.size <= 6
pub data Script { posted: Posted, updates: Updates, guaranteed: Guaranteed }

// A shift is its first hour and the hour after its last.
pub data Published { at: Moment, shifts: List<(Int, Int)>, asked: List<(Int, Int)> = [] }

pub fn moment(hour: Int) -> Moment {
  (time.parse("2027-03-06T00:00:00Z") else panic("it's a time")) + 1h * hour
}

pub fn hours_of(interval: Interval) -> (Int, Int) {
  ((interval.start - moment(0)) / 1h, (interval.end - moment(0)) / 1h)
}

pub fn has_hour(shifts: [(Int, Int)], hour: Int) -> Bool {
  shifts.any(((start, end)) => start <= hour < end)
}

// Adds a shift, unless it would overlap another.
fn add(edit shifts: List<(Int, Int)>, start: Int, end: Int) {
  is_free = shifts.all(other => other.1 <= start or end <= other.0)
  if is_free and 0 <= start and end <= last_hour { shifts.push((start, end)) }
}

pub fn play(script: Script) -> List<Published> {
  var shifts = List<(Int, Int)>(), now = moment(-48)
  for (start, length) in script.posted { add(edit shifts, start, start + length) }
  var history: List<Published> = [Published { at: now, shifts }]
  for (wait, actions) in script.updates {
    now += wait.duration
    previous = history[history.size - 1].shifts
    var asked = List<(Int, Int)>()
    for (action, is_asked) in actions {
      before = shifts
      apply(edit shifts, action, history[max(history.size - 2, 0)].shifts)
      if is_asked { asked.append(differing(before, shifts)) }
    }

    asked.retain(shift => previous.has(shift) != shifts.has(shift))
    history.push(Published { at: now, shifts, asked })
  }

  history
}

pub fn differing(a: [(Int, Int)], b: [(Int, Int)]) -> List<(Int, Int)> {
  (a + b).filter(shift => a.has(shift) != b.has(shift))
}

fn apply(edit shifts: List<(Int, Int)>, action: Action, older: [(Int, Int)]) {
  match action {
    :add(start, length) => add(edit shifts, start, start + length)
    :undo => shifts = copy older
    _ if shifts.is_empty() => {}
    :cancel(which) => _ = shifts.remove(Int(which) % shifts.size)
    :move(which, by) => {
      (start, end) = shifts.remove(Int(which) % shifts.size)
      add(edit shifts, start + by, end + by)
    }
    :resize(which, length) => {
      (start, _) = shifts.remove(Int(which) % shifts.size)
      add(edit shifts, start, start + length)
    }
  }
}

fn listed(shifts: [(Int, Int)]) -> List<Shift> {
  shifts.map(((start, end)) => Shift {
    person: "ann",
    start: :exact(moment(start)),
    end: :exact(moment(end)),
  })
}

// Each version's id is its position. The agreement has every premium, each at its own percentage.
pub fn input_of(history: [Published], guaranteed: Int) -> Input {
  var given = sample(List.filled_by(history.size, at => Version {
    id: "{at}",
    published: :exact(history[at].at),
    shifts: listed(history[at].shifts),
    requests: [Request { by: ["ann"], shifts: listed(history[at].asked) }],
  }))

  given.agreement.time_zone = "UTC"
  given.agreement.rest = Rest { minimum: hours(11), percent: 45 }
  given.agreement.night = Night {
    from: time.time_of_day(moment(23)),
    to: time.time_of_day(moment(7)),
    percent: 20,
  }

  given.agreement.guarantee = Guarantee {
    period_start: time.date(moment(48)),
    period_days: 7,
    percent: 100,
  }

  given.staff[0].guaranteed_hours = hours(guaranteed)
  given
}

// Returns the whole percentage that each hour is paid at, and expects that none is paid twice.
pub fn percents(owed: Compensation) -> List<Int> {
  var found = List.filled(last_hour, 0)
  for payment in owed.payments {
    for (start, end) in payment.times.map(hours_of) {
      for hour in start..end {
        expect found[hour] == 0
        found[hour] = payment.percent.to_int(:down)
      }
    }
  }

  found
}
