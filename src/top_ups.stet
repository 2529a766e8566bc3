// Takes what earlier runs paid out of what's due now.
import ./awards { Award, Piece, hourly_pay }
import ./input { Percent, Rate }
import ./minutes { MinuteSet, Span, covers }
import ./rates { Rates }

// Says that a minute has been paid more than it's now due.
pub data Overpaid { minute: Int }

// Minutes that were paid at one percentage.
data Level { percent: Percent, minutes: MinuteSet }

// Says that earlier runs paid this percentage for a minute, of `rate_paid` or else of
// `hourly_rate`. Or else they paid nothing, and the percentage is 0.
pub spec fn has_had(
  paid: [Piece],
  minute: Int,
  percent: Percent,
  hourly_rate: Rate,
  rate_paid: Rate?,
) -> Bool {
  is_priced_at(paid, minute, percent, rate_paid else hourly_rate)
    or (percent == 0 and rate_paid is none and every piece in paid { not piece.has(minute) })
}

pub spec fn is_priced_at(pieces: [Piece], minute: Int, percent: Percent, rate: Rate) -> Bool {
  any piece in pieces {
    piece.has(minute) and piece.award.percent == percent and piece.hourly_rate == rate
  }
}

pub spec fn is_paid_at(paid: [Piece], minute: Int, percent: Percent) -> Bool {
  any piece in paid { piece.has(minute) and piece.award.percent == percent }
}

pub spec fn is_paid_in_full(paid: [Piece], minute: Int, percent: Percent) -> Bool {
  any piece in paid { piece.has(minute) and piece.award.percent >= percent }
}

// Says that a minute has had the percentage and the rate that it's due, or else a higher
// percentage.
pub spec fn is_settled(paid: [Piece], minute: Int, due: Piece) -> Bool {
  is_priced_at(paid, minute, due.award.percent, due.hourly_rate) or any piece in paid {
    piece.has(minute) and piece.award.percent > due.award.percent
  }
}

// Says that a part has some of the minutes that are due, and that they've been paid nothing, a
// lower percentage or another rate.
pub spec fn is_left_of(part: Piece, due: Piece) -> Bool {
  awards.is_part_of(part.award, due.award)
    and part.hourly_rate == due.hourly_rate
    and not part.award.minutes.is_empty()
    and is_further_pay(part)
}

pub spec fn is_further_pay(part: Piece) -> Bool {
  percent = part.percent_paid else return false
  old_rate = part.rate_paid else return percent == 0 or percent < part.award.percent
  old_rate != part.hourly_rate and percent <= part.award.percent
}

// Says that a part is left of what's due, and names what its minutes have been paid.
pub spec fn tops_up(part: Piece, due: Piece, paid: [Piece]) -> Bool {
  percent = part.percent_paid else return false
  is_left_of(part, due) and every minute: Int {
    if part.has(minute) {
      has_had(paid, minute, percent, part.hourly_rate, part.rate_paid)
    }
  }
}

pub spec fn is_covered(due: Piece, parts: [Piece], paid: [Piece]) -> Bool {
  every minute: Int {
    if due.has(minute) {
      is_settled(paid, minute, due) or any part in parts { part.has(minute) }
    }
  }
}

pub spec fn is_rest(parts: [Piece], due: [Piece], paid: [Piece]) -> Bool {
  awards.are_apart(parts)
    and (every part in parts {
      any piece in due { tops_up(part, piece, paid) }
    })
    and every piece in due { is_covered(piece, parts, paid) }
}

// Returns the minutes that are due a higher percentage than they've been paid, or another rate than
// the one in `paid_at`. Each piece is split by what was already paid, and its parts go in order of
// their first minute.
pub fn unpaid(due: [Piece], paid: [Piece], paid_at: Rates) -> List<Piece> fails Overpaid {
  proved require awards.are_apart(due) and every piece in paid { paid_at.fit(piece) }

  claim if succeeds { is_rest(result, due, paid) }

  levels = levels_of(paid)
  var parts = List<Piece>()
  for piece in due { parts.append(split(piece, levels, paid_at)) }

  parts
}

spec fn are_levels_of(levels: [Level], paid: [Piece]) -> Bool {
  (every level in levels {
    every minute: Int {
      if level.minutes.has(minute) { is_paid_at(paid, minute, level.percent) }
    }
  })
    and every piece in paid {
      every minute: Int {
        if piece.has(minute) {
          any level in levels { level.minutes.has(minute) }
        }
      }
    }
}

fn levels_of(paid: [Piece]) -> List<Level> {
  claim are_levels_of(result, paid)

  var levels = List<Level>()
  for at, piece in paid {
    invariant every level in levels {
      every minute: Int {
        level.minutes.has(minute) == is_paid_at(paid, minute, level.percent)
      }
    }

    invariant every done in 0..at {
      any level in levels { level.percent == paid[done].award.percent }
    }

    percent = piece.award.percent
    if levels.any(level => level.percent == percent) { continue }
    levels.push(Level { percent, minutes: minutes_at(paid, percent) })
  }

  levels
}

fn minutes_at(paid: [Piece], percent: Percent) -> MinuteSet {
  claim every minute: Int { result.has(minute) == is_paid_at(paid, minute, percent) }

  var spans = List<Span>()
  for at, piece in paid {
    invariant every minute: Int {
      covers(spans, minute) == is_paid_at(paid[..at], minute, percent)
    }

    if piece.award.percent == percent { spans.extend(piece.award.minutes.spans) }
  }

  MinuteSet.of(spans)
}

spec fn names_its_old_rate(part: Piece, paid_at: Rates) -> Bool {
  every minute: Int {
    if part.has(minute) { paid_at.at(minute) == (part.rate_paid else part.hourly_rate) }
  }
}

spec fn is_split_from(part: Piece, due: Piece, levels: [Level], paid_at: Rates) -> Bool {
  percent = part.percent_paid else return false
  is_left_of(part, due)
    and ((names_its_old_rate(part, paid_at) and any level in levels {
      level.percent == percent and part.award.minutes.is_within(level.minutes)
    })
      or (percent == 0 and part.rate_paid is none and every level in levels {
        every minute: Int { not (part.has(minute) and level.minutes.has(minute)) }
      }))
}

spec fn needs_nothing(minute: Int, due: Piece, percent_paid: Percent, paid_at: Rates) -> Bool {
  percent_paid > due.award.percent
    or (percent_paid == due.award.percent and paid_at.at(minute) == due.hourly_rate)
}

spec fn is_accounted_for(
  minute: Int,
  due: Piece,
  parts: [Piece],
  levels: [Level],
  paid_at: Rates,
) -> Bool {
  (any part in parts { part.has(minute) }) or any level in levels {
    level.minutes.has(minute) and needs_nothing(minute, due, level.percent, paid_at)
  }
}

fn split(due: Piece, levels: [Level], paid_at: Rates) -> List<Piece> fails Overpaid {
  claim if succeeds {
    awards.are_apart(result)
      and (every part in result { is_split_from(part, due, levels, paid_at) })
      and every minute: Int {
        if due.has(minute) { is_accounted_for(minute, due, result, levels, paid_at) }
      }
  }

  var parts = List<Piece>(), left = due.award.minutes
  for at, level in levels {
    invariant awards.are_apart(parts)
      and every part in parts { is_split_from(part, due, levels, paid_at) }
    invariant every minute: Int {
      if left.has(minute) {
        due.has(minute)
          and (every part in parts { not part.has(minute) })
          and every done in 0..at { not levels[done].minutes.has(minute) }
      } else {
        not due.has(minute) or is_accounted_for(minute, due, parts, levels, paid_at)
      }
    }

    minutes = left.intersection(level.minutes)
    left = left.without(level.minutes)
    if level.percent <= due.award.percent {
      parts.append(top_up(Piece.of(due.award, minutes, due.hourly_rate), level.percent, paid_at))
    }
  }

  if not left.is_empty() {
    parts.push(Piece { ..Piece.of(due.award, left, due.hourly_rate), percent_paid: 0 })
  }

  parts.sorted_by(part => part.award.minutes.spans[0].start)
}

// Returns what's left to pay of a piece whose minutes have all been paid one percentage.
fn top_up(due: Piece, percent_paid: Percent, paid_at: Rates) -> List<Piece> fails Overpaid {
  proved require percent_paid <= due.award.percent

  claim if succeeds {
    awards.are_apart(result)
      and (every part in result {
        is_left_of(part, due)
          and part.percent_paid == percent_paid
          and names_its_old_rate(part, paid_at)
      })
      and every minute: Int {
        if due.has(minute) {
          needs_nothing(minute, due, percent_paid, paid_at)
            or any part in result { part.has(minute) }
        }
      }
  }

  as_paid = paid_at.split(due.award)
  var parts = List<Piece>()
  for at, piece in as_paid {
    invariant awards.are_apart(parts) and every part in parts {
      any done in 0..at { part.award == as_paid[done].award }
    }

    invariant every done in 0..at {
      (percent_paid == due.award.percent and as_paid[done].hourly_rate == due.hourly_rate)
        or any part in parts { part.award == as_paid[done].award }
    }

    Piece { award, hourly_rate: old_rate, .. } = piece
    if hourly_pay(percent_paid, old_rate) > hourly_pay(award.percent, due.hourly_rate) {
      fail Overpaid { minute: award.minutes.spans[0].start }
    }

    rate_paid = if old_rate == due.hourly_rate { none } else { old_rate }
    if percent_paid < award.percent or rate_paid is not none {
      parts.push(Piece { award, hourly_rate: due.hourly_rate, percent_paid, rate_paid })
    }
  }

  parts
}
