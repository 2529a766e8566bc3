// Takes what earlier runs paid out of what's due now.
import ./awards { Award, Piece, hourly_pay }
import ./input { Percent }
import ./minutes { MinuteSet, Span, covers }
import ./rates { Rates }

// Says that a minute has been paid more than it's now due.
pub data Overpaid { minute: Int }

// Minutes that were paid at one percentage.
data Level { percent: Percent, minutes: MinuteSet }

// Says that earlier runs paid this percentage for a minute, or that it's 0 and they paid nothing.
pub spec fn has_had(paid: [Piece], minute: Int, percent: Percent) -> Bool {
  is_paid_at(paid, minute, percent)
    or (percent == 0 and every piece in paid { not piece.has(minute) })
}

pub spec fn is_paid_at(paid: [Piece], minute: Int, percent: Percent) -> Bool {
  any piece in paid { piece.has(minute) and piece.award.percent == percent }
}

pub spec fn is_paid_in_full(paid: [Piece], minute: Int, percent: Percent) -> Bool {
  any piece in paid { piece.has(minute) and piece.award.percent >= percent }
}

// Says that a part has some of the minutes that are due, and names what they've been paid, which is
// nothing or too little.
pub spec fn tops_up(part: Piece, due: Piece, paid: [Piece]) -> Bool {
  percent = part.percent_paid else return false
  awards.is_part_of(part.award, due.award)
    and part.hourly_rate == due.hourly_rate
    and not part.award.minutes.is_empty()
    and (percent == 0 or percent < part.award.percent)
    and every minute: Int {
      if part.has(minute) { has_had(paid, minute, percent) }
    }
}

pub spec fn is_covered(due: Piece, parts: [Piece], paid: [Piece]) -> Bool {
  every minute: Int {
    if due.has(minute) {
      is_paid_in_full(paid, minute, due.award.percent) or any part in parts { part.has(minute) }
    }
  }
}

// Returns the minutes that are due a higher percentage than they've been paid, or another rate than
// the one in `paid_at`. Each piece is split by what was already paid, and its parts go in order of
// their first minute.
pub fn unpaid(due: [Piece], paid: [Piece], paid_at: Rates) -> List<Piece> fails Overpaid {
  proved require awards.are_apart(due)

  claim if succeeds {
    awards.are_apart(result)
      and (every part in result {
        any piece in due { tops_up(part, piece, paid) }
      })
      and every piece in due { is_covered(piece, result, paid) }
  }

  levels = levels_of(paid)
  var parts = List<Piece>()
  for at, piece in due {
    invariant every part in parts {
      any done in 0..at { tops_up(part, due[done], paid) }
    }

    parts.append(split(piece, levels, paid_at))
  }

  parts
}

spec fn are_levels_of(levels: [Level], paid: [Piece]) -> Bool {
  (every level in levels {
    every minute: Int {
      if level.minutes.has(minute) { is_paid_at(paid, minute, level.percent) }
    }
  })
    and every piece in paid {
      every minute: Int {
        if piece.has(minute) {
          any level in levels { level.minutes.has(minute) }
        }
      }
    }
}

fn levels_of(paid: [Piece]) -> List<Level> {
  claim are_levels_of(result, paid)

  var levels = List<Level>()
  for at, piece in paid {
    invariant every level in levels {
      every minute: Int {
        level.minutes.has(minute) == is_paid_at(paid, minute, level.percent)
      }
    }

    invariant every done in 0..at {
      any level in levels { level.percent == paid[done].award.percent }
    }

    percent = piece.award.percent
    if levels.any(level => level.percent == percent) { continue }
    levels.push(Level { percent, minutes: minutes_at(paid, percent) })
  }

  levels
}

fn minutes_at(paid: [Piece], percent: Percent) -> MinuteSet {
  claim every minute: Int { result.has(minute) == is_paid_at(paid, minute, percent) }

  var spans = List<Span>()
  for at, piece in paid {
    invariant every minute: Int {
      covers(spans, minute) == is_paid_at(paid[..at], minute, percent)
    }

    if piece.award.percent == percent { spans.extend(piece.award.minutes.spans) }
  }

  MinuteSet.of(spans)
}

spec fn is_split_from(part: Piece, due: Piece, levels: [Level]) -> Bool {
  percent = part.percent_paid else return false
  awards.is_part_of(part.award, due.award)
    and part.hourly_rate == due.hourly_rate
    and not part.award.minutes.is_empty()
    and ((percent < part.award.percent and any level in levels {
      level.percent == percent and part.award.minutes.is_within(level.minutes)
    })
      or (percent == 0 and every level in levels {
        every minute: Int { not (part.has(minute) and level.minutes.has(minute)) }
      }))
}

spec fn is_accounted_for(minute: Int, due: Piece, parts: [Piece], levels: [Level]) -> Bool {
  (any part in parts { part.has(minute) }) or any level in levels {
    level.minutes.has(minute) and level.percent >= due.award.percent
  }
}

fn split(due: Piece, levels: [Level], paid_at: Rates) -> List<Piece> fails Overpaid {
  claim if succeeds {
    awards.are_apart(result)
      and (every part in result { is_split_from(part, due, levels) })
      and every minute: Int {
        if due.has(minute) { is_accounted_for(minute, due, result, levels) }
      }
  }

  var parts = List<Piece>(), left = due.award.minutes
  for at, level in levels {
    invariant awards.are_apart(parts) and every part in parts { is_split_from(part, due, levels) }
    invariant every minute: Int {
      if left.has(minute) {
        due.has(minute)
          and (every part in parts { not part.has(minute) })
          and every done in 0..at { not levels[done].minutes.has(minute) }
      } else {
        not due.has(minute) or is_accounted_for(minute, due, parts, levels)
      }
    }

    minutes = left.intersection(level.minutes)
    left = left.without(level.minutes)
    if level.percent <= due.award.percent {
      parts.append(top_up(Piece.of(due.award, minutes, due.hourly_rate), level.percent, paid_at))
    }
  }

  if not left.is_empty() {
    parts.push(Piece { ..Piece.of(due.award, left, due.hourly_rate), percent_paid: 0 })
  }

  parts.sorted_by(part => part.award.minutes.spans[0].start)
}

// Returns what's left to pay of a piece whose minutes have all been paid one percentage.
fn top_up(due: Piece, percent_paid: Percent, paid_at: Rates) -> List<Piece> fails Overpaid {
  var parts = List<Piece>()
  for Piece { award, hourly_rate: old_rate, .. } in paid_at.split(due.award) {
    if hourly_pay(percent_paid, old_rate) > hourly_pay(award.percent, due.hourly_rate) {
      fail Overpaid { minute: award.minutes.spans[0].start }
    }

    rate_paid = if old_rate == due.hourly_rate { none } else { old_rate }
    if percent_paid < award.percent or rate_paid is not none {
      parts.push(Piece { award, hourly_rate: due.hourly_rate, percent_paid, rate_paid })
    }
  }

  parts
}
