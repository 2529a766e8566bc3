// Relates the counts that `broken` keeps to the terms of its claim.
part of swaps

spec fn step_at(edges: Map<Int, Int>, minute: Int) -> Int { edges.get(minute) else 0 }

// Says that `left` has requested edits, without the minutes that the employer changed back in time.
spec fn are_left(left: Map<Size, Edit>, all_edits: [Edit], window: Duration) -> Bool {
  every at, found in left {
    at < all_edits.size
      and all_edits[at].is_requested
      and found.version == all_edits[at].version
      and found.published == all_edits[at].published
      and found.own_requests == all_edits[at].own_requests
      and every minute: Int {
        net_change(left, at, minute) == lasting_change(all_edits, at, minute, window)
      }
  }
}

spec fn net_change(left: Map<Size, Edit>, at: Size, minute: Int) -> Int {
  found = left.get(at) else return 0
  count_in(found.gained, minute) - count_in(found.lost, minute)
}

spec fn total_change(left: Map<Size, Edit>, positions: [Size], minute: Int) -> Int {
  positions.sum(at => net_change(left, at, minute))
}

proof fn cancel_if_undone(
  positions: [Size],
  left: Map<Size, Edit>,
  all_edits: [Edit],
  window: Duration,
) {
  require are_left(left, all_edits, window), every at in positions { left.has(at) }

  claim if are_undone(all_edits, positions, window) {
    every minute: Int { total_change(left, positions, minute) == 0 }
  }

  prove every minute: Int {
    total_change(left, positions, minute)
      == positions.sum(at => lasting_change(all_edits, at, minute, window))
  }
}
