// Builds generated histories of Ann's week, in which shifts are put on any day and corrected in
// quick succession. Those in histories.tests are too short for that: a shift there is seldom moved
// out of reach, or given enough notice.
import random { Rng }
import ./agreements { Terms }
import ./histories { Duty, Published, Script }

// The week is one pay period, and the first edit is published at noon on its first day. So there's
// short notice until noon on the fourth.
pub fn week(guaranteed_hours: histories.Guaranteed) -> Script {
  Script {
    terms: Terms {
      place: :utc,
      window: :half_hour,
      reach: :day,
      bands: :nested,
      rest: (:eleven_hours, :full),
      night: none,
      guarantee: (0, 7, :full),
    },
    guaranteed: [guaranteed_hours, 0],
    posted: [],
    updates: [],
    rush: none,
  }
}

pub fn shift_at(day: Int, hour: Int) -> Duty {
  start = (day * 24 + hour) * 60
  Duty { nurse: :ann, start, end: start + 8 * 60 }
}

// Returns a version that's published some minutes after the first edit.
pub fn listing(minutes: Int, shifts: [Duty]) -> Published {
  Published { at: week(0).terms.place.moment(12 * 60 + minutes), shifts: copy shifts }
}

pub fn posted(shifts: [Duty]) -> Published { listing(-7 * 24 * 60, shifts) }

pub fn overlaps(shift: Duty, others: [Duty]) -> Bool {
  others.any(other => shift.start < other.end and other.start < shift.end)
}

pub fn draw<T: Copy>(edit rng: Rng, items: [T]) -> T {
  rng.choice(items) else panic("there are some")
}

// Returns a shift that overlaps none of the others, from `first_day` to the end of the week.
pub fn draw_shift(edit rng: Rng, first_day: Int, others: [Duty]) -> Duty {
  loop {
    shift = shift_at(first_day + rng.below(7 - first_day), draw(edit rng, [0, 7, 7, 9, 15, 16]))
    if not overlaps(shift, others) { return shift }
  }
}
