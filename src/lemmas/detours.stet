// The terms of the claims on joining a detour, and why the move that it makes is sound.
part of detours

// Says that the joined changes have all of a change's new minutes, with no more notice.
spec fn carry_gains(joined: [Change], change: Change) -> Bool {
  every minute: Int {
    if change.gained.has(minute) { changes.gain(joined, minute, change.published) }
  }
}

// Says that a change has a correction, or that some edit in its window puts a shift on.
spec fn may_be_replaced(change: Change, all_edits: [Edit], window: Duration) -> Bool {
  change.edits.size != 1 or any other, found in all_edits {
    found.after is not none and edits.are_within(all_edits, change.edits[0], other, window)
  }
}

// Says that an edit that puts a shift on was published together with the one at `last`.
spec fn has_new_shift(all_edits: [Edit], last: Int) -> Bool {
  0 <= last < all_edits.size and any at in 0..last + 1 {
    all_edits[at].after is not none and all_edits[at].published == all_edits[last].published
  }
}

spec fn is_involved(at: Int, found: Map<Size, Detour>) -> Bool {
  any from, detour in found { from == at or detour.to == at }
}

// Says that a move has one change's lost minutes and another's new ones, and the edits of both.
spec fn is_joined(
  move: Change,
  from: Change,
  to: Change,
  all: [Change],
  all_edits: [Edit],
) -> Bool {
  move.lost == from.lost
    and move.gained == to.gained
    and (every index in from.edits { move.edits.has(index) })
    and (every index in to.edits { move.edits.has(index) })
    and (every index in move.edits {
      any change in all { change.edits.has(index) }
    })
    and (move.keeps_notice(all_edits) or not move.is_made_of(all_edits))
    and (move.published == from.published
      or any index in move.edits { all_edits.get(index)?.published == move.published })
}

proof fn move_is_sound(
  move: Change,
  from: Change,
  to: Change,
  all: [Change],
  all_edits: [Edit],
  last: Int,
) {
  require edits.are_in_order(all_edits), has_new_shift(all_edits, last)
  require is_joined(move, from, to, all, all_edits)
  require is_sound(from, all_edits, last), is_sound(to, all_edits, last)
  require every change in all { is_sound(change, all_edits, last) }

  claim is_sound(move, all_edits, last)
  claim every minute: Int {
    if to.gained.has(minute) { to.published <= move.published }
  }
}
