// Builds generated histories of Ann's week, in which shifts are put on any day and corrected in
// quick succession. Those in histories.tests are too short for that: a shift there is seldom moved
// out of reach, or given enough notice.
import random { Rng }
import ./agreements { Terms }
import ./histories { Duty, Published, Script, differing, draw }

// The week is one pay period, and the first edit is published at noon on its first day. So there's
// short notice until noon on the fourth.
pub fn week(guaranteed_hours: histories.Guaranteed) -> Script {
  Script {
    terms: Terms {
      place: :utc,
      window: :half_hour,
      reach: :day,
      bands: :nested,
      rest: (:eleven_hours, :full),
      night: none,
      guarantee: (0, 7, :full),
    },
    guaranteed: [guaranteed_hours, 0],
    posted: [],
    updates: [],
    rush: none,
  }
}

pub fn shift_at(day: Int, hour: Int) -> Duty {
  start = (day * 24 + hour) * 60
  Duty { nurse: :ann, start, end: start + 8 * 60 }
}

// Returns a version that's published some minutes after the first edit.
pub fn listing(minutes: Int, shifts: [Duty]) -> Published {
  Published { at: week(0).terms.place.moment(12 * 60 + minutes), shifts: copy shifts }
}

pub fn posted(shifts: [Duty]) -> Published { listing(-7 * 24 * 60, shifts) }

pub fn overlaps(shift: Duty, others: [Duty]) -> Bool {
  others.any(other => shift.start < other.end and other.start < shift.end)
}

// Returns a shift that overlaps none of the others, from `first_day` to the end of the week.
pub fn draw_shift(edit rng: Rng, first_day: Int, others: [Duty]) -> Duty {
  loop {
    shift = shift_at(first_day + rng.below(7 - first_day), draw(edit rng, [0, 7, 7, 9, 15, 16]))
    if not overlaps(shift, others) { return shift }
  }
}

// Returns up to three posted shifts, and two to four versions that each make an edit or two.
pub fn draw_history(edit rng: Rng) -> List<Published> {
  var shifts = List<Duty>(), minutes = 0
  for _ in 0..rng.below(4) { shifts.push(draw_shift(edit rng, 1, shifts)) }
  var history: List<Published> = [posted(shifts)]
  for _ in 0..2 + rng.below(3) {
    previous = history[history.size - 1].shifts
    var asked = List<Duty>()
    for _ in 0..draw(edit rng, [1, 1, 2]) {
      before = shifts
      draw_edit(edit rng, edit shifts, history.flat_map(version => version.shifts))
      if rng.chance(0.1) { asked += differing(before, shifts) }
    }

    edited = differing(previous, shifts).filter(shift => asked.has(shift))
    history.push(Published {
      ..listing(minutes, shifts),
      asked: edited.map(it => (Text("ann"), it)),
    })

    minutes += draw(edit rng, [10, 10, 25, 25, 60])
  }

  history
}

// Adds, cancels or moves a shift, most often the latest, and sometimes to times that it has `had`.
fn draw_edit(edit rng: Rng, edit shifts: List<Duty>, had: [Duty]) {
  var new = draw_shift(edit rng, 1, shifts)
  if not shifts.is_empty() and rng.chance(0.85) {
    old_shift =
      shifts.remove(if rng.chance(0.6) { shifts.size - 1 } else { rng.below(shifts.size) })
    if rng.chance(0.2) { return }
    if rng.chance(0.5) {
      start = old_shift.start + 60 * draw(edit rng, [-24, -16, -8, -4, 4, 8, 16, 24])
      new = Duty { ..old_shift, start, end: start + 60 * draw(edit rng, [8, 8, 8, 4, 12]) }
    }
  }

  if not had.is_empty() and rng.chance(0.2) { new = draw(edit rng, had) }
  if not overlaps(new, shifts) and new.start >= 0 { shifts.push(new) }
}
