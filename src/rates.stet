// Finds the hourly rate that's in force at each paid minute.
import zone
import ./awards { Award, Piece }
import ./clock_times { minute_of }
import ./input { Invalid, Person, Rate }

// One person's rates. `first` applies until the first of the changes.
pub data Rates { first: Rate, changes: List<Step> }

// A rate, and the first minute that it applies to.
pub data Step { start: Int, hourly_rate: Rate }

pub fn check_order(staff: [Person]) {
  for at, person in staff {
    for next in 1..person.rate_changes.size {
      if person.rate_changes[next].from <= person.rate_changes[next - 1].from {
        fail Invalid { place: "staff[{at}].rate_changes[{next}].from", problem: :not_later }
      }
    }
  }
}

pub fn Rates.of(person: Person, time_zone: zone.Zone) -> Rates {
  Rates {
    first: person.hourly_rate,
    changes: person.rate_changes.map(change => Step {
      start: minute_of(time_zone.start_of_day(change.from).round_up(1m)),
      hourly_rate: change.hourly_rate,
    }),
  }
}

// Splits an award at each change of rate, and returns the pieces in order of time.
pub fn Rates.split(self, award: Award) -> List<Piece> {
  var pieces = List<Piece>(), left = award.minutes
  for step in reverse @changes {
    last = left.spans.last() else break
    if last.end <= step.start { continue }
    earlier = left.before(step.start)
    pieces.push(Piece.of(award, left.without(earlier), step.hourly_rate))
    left = earlier
  }

  if not left.is_empty() { pieces.push(Piece.of(award, left, @first)) }
  pieces.reverse()
  pieces
}
