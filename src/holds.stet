// Finds the edits that a pay run has to hold back, since a correction could still change their pay.
import ./edits { Edit, are_in_order, are_within }

// Divides one person's edits at a cutoff. Those before the position `settled` can be paid, those
// from there to `known` are held, and the rest came after the cutoff.
pub data Division { settled: Size, known: Size }

pub fn at_cutoff(all: [Edit], cutoff: Moment, window: Duration) -> Division {
  proved require are_in_order(all) and window >= 0m

  claim result.settled <= result.known <= all.size
  claim every at, found in all { (at < result.known) == (found.published <= cutoff) }

  // No edit that's held or still to come is in time to correct one that's paid.
  claim every paid in 0..result.settled {
    cutoff - all[paid].published >= window
      and every other in result.settled..all.size { not are_within(all, paid, other, window) }
  }

  // An edit is only held if its window is open, or has a later edit that's held.
  claim every held in result.settled..result.known {
    cutoff - all[held].published < window
      or any other in held + 1..result.known { are_within(all, held, other, window) }
  }

  known = all.partition_point(found => found.published <= cutoff)
  var settled = known
  while settled > 0 {
    last = all[settled - 1].published
    is_open = cutoff - last < window
    has_held_edit = settled < known and all[settled].published - last <= window
    if not (is_open or has_held_edit) { break }
    settled -= 1
  }

  Division { settled, known }
}
