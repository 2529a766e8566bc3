// Decides which of a person's removed shifts became which of their added ones.
import ./minutes { Span }

// A move has both shifts, a cancellation has only `before`, and an addition has only `after`.
pub data Pairing { before: Span?, after: Span? }

// Two shifts can be a move if they overlap, or if they start at most `reach` minutes apart.
// Of the ways to pair shifts in order, this picks the one that keeps the most minutes in place,
// then the one with the most moves, then the one with the shortest moves. Pairing the closest two
// first would get a series of days that become nights wrong, as each night is closest to the next
// day.
//
// Each list has to be in order, with no overlaps.
pub fn pair(removed: [Span], added: [Span], reach: Int) -> List<Pairing> {
  // No shift is made up, and none is left out.
  claim every paired in result {
    (paired.before is not none or paired.after is not none)
      and (if paired.before is some(shift) { removed.has(shift) })
      and (if paired.after is some(shift) { added.has(shift) })
  }

  claim every shift in removed {
    any paired in result { paired.before == shift }
  }

  claim every shift in added {
    any paired in result { paired.after == shift }
  }

  var became = List<Size?>.filled(removed.size, none)
  for move in best_moves(removed, added, reach) { became[move.from] = move.to }

  var pairings = List<Pairing>(), is_paired = List.filled(added.size, false)
  for at, shift in removed {
    invariant every to in 0..added.size {
      if is_paired[to] {
        any paired in pairings { paired.after == added[to] }
      }
    }

    if became[at] is some(to) {
      pairings.push(Pairing { before: shift, after: added[to] })
      is_paired[to] = true
    } else {
      pairings.push(Pairing { before: shift, after: none })
    }
  }

  for at, shift in added {
    if not is_paired[at] { pairings.push(Pairing { before: none, after: shift }) }
  }

  pairings
}

// Positions in the removed and the added shifts, and the position of the move before this one.
type Move { from: Size, to: Size, previous: Size? }

// A series of moves, which is found by following `previous` from the last.
type Plan { kept: Int = 0, moves: Int = 0, distance: Int = 0, last: Size? = none }

fn Plan.beats(self, other: Plan) -> Bool {
  (@kept, @moves, -@distance) > (other.kept, other.moves, -other.distance)
}

const longest_handover = 60  // In minutes.

// A night that runs into the next day's handover hasn't kept that day's shift in place.
fn kept_in_place(before: Span, after: Span) -> Int {
  shared = before.overlap(after)
  if shared > longest_handover { shared } else { 0 }
}

// Aligns the two lists as a diff does, but only tries the shifts that are within reach.
fn best_moves(removed: [Span], added: [Span], reach: Int) -> List<Move> {
  // best[n] is the best plan for the removed shifts so far and the first n added ones.
  var best: List<Plan> = [Plan {}], tried = List<Move>()
  for from, shift in removed {
    first = added.partition_point(other => is_out_of_reach(other, shift, reach))
    end = added.partition_point(other => not is_out_of_reach(shift, other, reach))
    best.grow_to(end + 1, best[best.size - 1])

    // Going backward, a plan never builds on one that already moves this shift.
    for to in reverse first..end {
      plan = Plan {
        kept: best[to].kept + kept_in_place(shift, added[to]),
        moves: best[to].moves + 1,
        distance: best[to].distance + (added[to].start - shift.start).abs(),
        last: tried.size,
      }

      if plan.beats(best[to + 1]) {
        tried.push(Move { from, to, previous: best[to].last })
        best[to + 1] = plan
      }
    }

    // A tie goes to the earlier shift.
    for to in first..end {
      if not best[to + 1].beats(best[to]) { best[to + 1] = best[to] }
    }
  }

  var moves = List<Move>(), next = best[best.size - 1].last
  while next is some(at) {
    moves.push(tried[at])
    next = tried[at].previous
  }

  moves
}

pub fn can_move(before: Span, after: Span, reach: Int) -> Bool {
  not is_out_of_reach(before, after, reach) and not is_out_of_reach(after, before, reach)
}

fn is_out_of_reach(earlier: Span, later: Span, reach: Int) -> Bool {
  earlier.end <= later.start and later.start - earlier.start > reach
}
