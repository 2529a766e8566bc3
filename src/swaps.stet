// Finds the swaps that the employer changed only part of. That isn't a withdrawal, since it leaves
// the person with neither what they had nor what they asked for.
import ./edits { Edit }
import ./minutes { MinuteSet }

// Returns the positions of those swaps' edits.
pub fn broken(published: [Edit], window: Duration) -> Set<Size> {
  var left = Map<Size, Edit>()
  for at, found in published {
    if found.is_requested {
      left[at] = left_by_employer(found, published[at + 1..], window)
    }
  }

  var positions = Set<Size>()
  asked = left.keys()
  for at, found in left {
    if found == published[at] or positions.has(at) { continue }
    request = asked.filter(other => share_a_request(found, published[other]))
    is_swap = request.any(other => not published[other].lost.is_empty())
      and request.any(other => not published[other].gained.is_empty())
    if not is_swap or cancel_out(request, left) { continue }

    // One edit can withdraw two swaps in a row, without touching the shift in between.
    nearby =
      asked.filter(other => -window <= published[other].published - found.published <= window)
    if not cancel_out(nearby, left) { positions.extend(request) }
  }

  positions
}

// Returns an edit without the minutes that the employer changed back within its window.
fn left_by_employer(take found: Edit, later: [Edit], window: Duration) -> Edit {
  for other in later {
    if other.published - found.published > window { break }
    if other.is_requested { continue }
    found.gained = found.gained.without(other.lost)
    found.lost = found.lost.without(other.gained)
  }

  found
}

fn share_a_request(a: Edit, b: Edit) -> Bool {
  a.version == b.version and a.own_requests.any(request => b.own_requests.has(request))
}

// Says whether these edits gain each minute as often as they lose it.
fn cancel_out(positions: [Size], left: Map<Size, Edit>) -> Bool {
  var edges = Map<Int, Int>()
  for at in positions {
    count_edges(edit edges, left[at].gained, 1)
    count_edges(edit edges, left[at].lost, -1)
  }

  edges.all((_, step) => step == 0)
}

// `edges` has how much a count goes up at each minute.
fn count_edges(edit edges: Map<Int, Int>, set: MinuteSet, step: Int) {
  for span in set.spans {
    edges.get_or_insert(span.start, 0) += step
    edges.get_or_insert(span.end, 0) -= step
  }
}
