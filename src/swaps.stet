// Finds the swaps that the employer changed only part of. That isn't a withdrawal, since it leaves
// the person with neither what they had nor what they asked for.
part lemmas/swaps

import ./edits { Edit, are_in_order }
import ./minutes { MinuteSet, covers }

spec fn are_in_one_request(a: Edit, b: Edit) -> Bool {
  a.is_requested
    and b.is_requested
    and a.version == b.version
    and any request in a.own_requests { b.own_requests.has(request) }
}

// Says that an edit's request both gives up minutes and takes some on.
spec fn is_in_a_swap(found: Edit, all_edits: [Edit]) -> Bool {
  (any other in all_edits {
    are_in_one_request(found, other) and not other.lost.is_empty()
  })
    and any other in all_edits {
      are_in_one_request(found, other) and not other.gained.is_empty()
    }
}

// Says that the employer published `other` before a request's window had closed.
spec fn is_in_time(other: Edit, request: Edit, window: Duration) -> Bool {
  not other.is_requested and other.published - request.published <= window
}

// This is 1 if an edit gained a minute and -1 if it lost it, unless the employer changed it back in
// time.
spec fn lasting_change(all_edits: [Edit], at: Int, minute: Int, window: Duration) -> Int {
  found = all_edits.get(at) else return 0
  later = all_edits[at + 1..]
  is_taken = any other in later { is_in_time(other, found, window) and other.lost.has(minute) }
  is_given = any other in later {
    is_in_time(other, found, window) and other.gained.has(minute)
  }

  (if is_taken { 0 } else { count_in(found.gained, minute) })
    - (if is_given { 0 } else { count_in(found.lost, minute) })
}

spec fn count_in(set: MinuteSet, minute: Int) -> Int {
  if set.has(minute) { 1 } else { 0 }
}

spec fn are_undone(all_edits: [Edit], positions: [Int], window: Duration) -> Bool {
  every minute: Int {
    positions.sum(at => lasting_change(all_edits, at, minute, window)) == 0
  }
}

// Returns the positions of the requested edits before `end`.
spec fn requested(all_edits: [Edit], end: Int) -> [Int] {
  claim every at in result { 0 <= at < all_edits.size }

  range_list(0, end).filter(at => all_edits.get(at) is some(found) and found.is_requested)
}

spec fn asked_with(found: Edit, all_edits: [Edit], asked: [Int]) -> [Int] {
  asked.filter(at => all_edits.get(at) is some(other) and are_in_one_request(found, other))
}

spec fn asked_near(found: Edit, all_edits: [Edit], asked: [Int], window: Duration) -> [Int] {
  asked.filter(
    at => all_edits.get(at) is some(other)
      and -window <= other.published - found.published <= window
  )
}

// Says that an edit is in a swap that the employer didn't wholly undo in time, either alone or
// together with the other requests in its window.
pub spec fn stands(found: Edit, all_edits: [Edit], window: Duration) -> Bool {
  asked = requested(all_edits, all_edits.size)
  any part in all_edits {
    are_in_one_request(part, found)
      and is_in_a_swap(part, all_edits)
      and not are_undone(all_edits, asked_with(part, all_edits, asked), window)
      and not are_undone(all_edits, asked_near(part, all_edits, asked, window), window)
  }
}

// Returns the positions of those swaps' edits.
pub fn broken(all_edits: [Edit], window: Duration) -> Set<Size> {
  proved require are_in_order(all_edits)

  claim every at in result {
    at < all_edits.size and stands(all_edits[at], all_edits, window)
  }

  var left = Map<Size, Edit>()
  for at, found in all_edits {
    invariant left.keys() == requested(all_edits, at)
    invariant are_left(left, all_edits, window)

    if found.is_requested {
      left[at] = left_by_employer(found, all_edits[at + 1..], window)
    }
  }

  var positions = Set<Size>()
  asked = left.keys()
  for at, found in left {
    invariant every done in positions {
      done < all_edits.size and stands(all_edits[done], all_edits, window)
    }

    if found == all_edits[at] or positions.has(at) { continue }
    request = in_request_of(all_edits[at], all_edits, asked)
    is_swap = request.any(other => not all_edits[other].lost.is_empty())
      and request.any(other => not all_edits[other].gained.is_empty())
    proof cancel_if_undone(request, left, all_edits, window)
    if not is_swap or cancel_out(request, left) { continue }

    // One edit can withdraw two swaps in a row, without touching the shift in between.
    nearby = in_window_of(all_edits[at], all_edits, asked, window)
    proof cancel_if_undone(nearby, left, all_edits, window)
    prove is_in_a_swap(all_edits[at], all_edits)
    if not cancel_out(nearby, left) { positions.extend(request) }
  }

  positions
}

// Returns an edit without the minutes that the employer changed back within its window.
fn left_by_employer(take found: Edit, later: [Edit], window: Duration) -> Edit {
  proved require are_in_order(later)

  claim identical(result, Edit { ..old found, gained: result.gained, lost: result.lost })
  claim every minute: Int {
    result.gained.has(minute)
      == ((old found).gained.has(minute) and not any other in later {
        is_in_time(other, old found, window) and other.lost.has(minute)
      })
  }

  claim every minute: Int {
    result.lost.has(minute)
      == ((old found).lost.has(minute) and not any other in later {
        is_in_time(other, old found, window) and other.gained.has(minute)
      })
  }

  for other in later {
    if other.published - found.published > window { break }
    if other.is_requested { continue }
    found.gained = found.gained.without(other.lost)
    found.lost = found.lost.without(other.gained)
  }

  found
}

// `asked` has the positions of the requested edits.
fn in_request_of(found: Edit, all_edits: [Edit], asked: [Size]) -> List<Size> {
  proved require found.is_requested
    and every at in asked { at < all_edits.size and all_edits[at].is_requested }

  claim result == asked_with(found, all_edits, asked)

  asked.filter(other => share_a_request(found, all_edits[other]))
}

fn in_window_of(found: Edit, all_edits: [Edit], asked: [Size], window: Duration) -> List<Size> {
  claim result == asked_near(found, all_edits, asked, window)

  asked.filter(other => -window <= all_edits[other].published - found.published <= window)
}

fn share_a_request(a: Edit, b: Edit) -> Bool {
  a.version == b.version and a.own_requests.any(request => b.own_requests.has(request))
}

// Says whether these edits gain each minute as often as they lose it.
fn cancel_out(positions: [Size], left: Map<Size, Edit>) -> Bool {
  claim result or any minute: Int { total_change(left, positions, minute) != 0 }

  var edges = Map<Int, Int>()
  for done, at in positions {
    invariant every minute: Int {
      step_at(edges, minute)
        == total_change(left, positions[..done], minute)
          - total_change(left, positions[..done], minute - 1)
    }

    invariant total_change(left, positions[..done], Int.min_value() - 1) == 0

    count_edges(edit edges, left[at].gained, 1)
    count_edges(edit edges, left[at].lost, -1)
  }

  // Where a step isn't 0, the count on one side of it isn't either.
  prove every minute, step in edges {
    step == total_change(left, positions, minute) - total_change(left, positions, minute - 1)
  }

  edges.all((_, step) => step == 0)
}

// `edges` has how much a count goes up at each minute.
fn count_edges(edit edges: Map<Int, Int>, set: MinuteSet, step: Int) {
  claim every minute: Int {
    step_at(edges, minute)
      == step_at(old edges, minute) + step * (count_in(set, minute) - count_in(set, minute - 1))
  }

  for at, span in set.spans {
    invariant every minute: Int {
      step_at(edges, minute)
        == step_at(old edges, minute)
          + (if covers(set.spans[..at], minute) { step } else { 0 })
          - (if covers(set.spans[..at], minute - 1) { step } else { 0 })
    }

    edges.get_or_insert(span.start, 0) += step
    edges.get_or_insert(span.end, 0) -= step
  }
}
