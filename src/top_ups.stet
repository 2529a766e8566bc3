// Takes what earlier runs paid out of what's due now.
import ./awards { Piece }
import ./input { Percent }
import ./minutes { MinuteSet }

// Minutes that were paid at one percentage.
data Level { percent: Percent, minutes: MinuteSet }

// Returns the minutes that are due a higher percentage than they've been paid. Each piece is split
// by the percentage already paid, and its parts go in order of their first minute.
pub fn unpaid(due: [Piece], paid: [Piece]) -> List<Piece> {
  levels = levels_of(paid)
  due.flat_map(piece => split(piece, levels))
}

fn levels_of(paid: [Piece]) -> List<Level> {
  paid.group_by(piece => piece.award.percent).map((percent, pieces) => Level {
    percent,
    minutes: MinuteSet.of(pieces.flat_map(piece => piece.award.minutes.spans)),
  })
}

fn split(due: Piece, levels: [Level]) -> List<Piece> {
  var parts = List<Piece>(), left = due.award.minutes
  for level in levels {
    minutes = left.intersection(level.minutes)
    left = left.without(level.minutes)
    if level.percent < due.award.percent and not minutes.is_empty() {
      parts.push(part_of(due, minutes, level.percent))
    }
  }

  if not left.is_empty() { parts.push(part_of(due, left, 0)) }
  parts.sorted_by(part => part.award.minutes.spans[0].start)
}

fn part_of(due: Piece, minutes: MinuteSet, percent_paid: Percent) -> Piece {
  Piece { ..Piece.of(due.award, minutes, due.hourly_rate), percent_paid }
}
