// Finds the hourly rate that's in force at each paid minute.
import zone
import ./awards { Award, Piece }
import ./clock_times { moment_of }
import ./input { Invalid, Person, Rate, RateChange }
import ./promises

// One person's rates. `first` applies until the first of the changes.
pub data Rates { first: Rate, changes: List<DatedRate> }

// A rate, the first minute that it applies to, and when payroll learned of it.
pub data DatedRate { start: Int, hourly_rate: Rate, entered: Moment? }

// A cutoff is given as its minute.
fn DatedRate.is_known_by(self, cutoff: Int) -> Bool {
  (@entered else return true) <= moment_of(cutoff)
}

pub spec fn Rates.at(self, minute: Int) -> Rate {
  @changes.last_where(dated => dated.start <= minute)?.hourly_rate else @first
}

// The rate at a minute, going by the changes that were entered by a cutoff.
pub spec fn Rates.known_at(self, minute: Int, cutoff: Moment) -> Rate {
  latest =
    @changes.last_where(dated => (dated.entered else cutoff) <= cutoff and dated.start <= minute)
  latest?.hourly_rate else @first
}

// Says that these are a person's rates, as far as a run with this cutoff knows them.
pub spec fn Rates.are_of(self, person: Person, time_zone: zone.Zone, cutoff: Moment?) -> Bool {
  every minute: Int {
    @at(minute) == promises.rate_at(person, minute, time_zone, cutoff)
  }
}

// Says that a piece has some minutes, and that its rate is in force at all of them.
pub spec fn Rates.fit(self, piece: Piece) -> Bool {
  not piece.award.minutes.is_empty() and every minute: Int {
    if piece.has(minute) { @at(minute) == piece.hourly_rate }
  }
}

pub fn check_changes(staff: [Person], time_zone: zone.Zone) {
  for at, person in staff {
    for index, change in person.rate_changes {
      if index > 0 and not can_follow(change, person.rate_changes[index - 1], time_zone) {
        fail Invalid { place: "staff[{at}].rate_changes[{index}].from", problem: :not_later }
      }

      if change.entered is some(written) and written.moment_in(time_zone) is none {
        fail Invalid { place: "staff[{at}].rate_changes[{index}].entered", problem: :unclear_time }
      }
    }
  }
}

// A change from the same day as the one before corrects it, so it has to have been entered later.
fn can_follow(change: RateChange, previous: RateChange, time_zone: zone.Zone) -> Bool {
  if change.from != previous.from { return change.from > previous.from }
  written = change.entered else return false
  entered = written.moment_in(time_zone) else return true  // It's refused as unclear instead.
  earlier = (previous.entered else return true).moment_in(time_zone) else panic("it's checked")
  entered > earlier
}

pub fn Rates.of(person: Person, time_zone: zone.Zone) -> Rates {
  claim result.are_of(person, time_zone, none)
  claim every minute: Int {
    every cutoff: Moment {
      result.known_at(minute, cutoff) == promises.rate_at(person, minute, time_zone, cutoff)
    }
  }

  changes = person.rate_changes.map(change => DatedRate {
    start: first_minute(time_zone.start_of_day(change.from)),
    hourly_rate: change.hourly_rate,
    entered: change.entered.map(written => written.moment_in(time_zone) else panic("it's checked")),
  })

  Rates { first: person.hourly_rate, changes }
}

// Leaves out the changes that were entered after a cutoff.
pub fn Rates.known_by(self, cutoff: Int) -> Rates {
  claim if moment_of(cutoff) returns end {
    every minute: Int { result.at(minute) == @known_at(minute, end) }
  }

  Rates { first: @first, changes: @changes.filter(dated => dated.is_known_by(cutoff)) }
}

// Returns the position of the change that sets a minute's rate, among those known by a cutoff.
pub fn Rates.find_change(self, minute: Int, cutoff: Int) -> Int? {
  @changes.find_last_where(dated => dated.is_known_by(cutoff) and dated.start <= minute)
}

// Says that a change that was entered between two cutoffs begins before the first of them, and is
// lower than the rate that was known then.
pub fn Rates.has_late_cut(self, previous: Int, end: Int) -> Bool {
  var old_rate = @first
  for dated in @changes {
    if dated.is_known_by(previous) {
      old_rate = dated.hourly_rate
    } else if dated.is_known_by(end) and dated.start < previous {
      if dated.hourly_rate < old_rate { return true }
    }
  }

  false
}

// Returns the first minute that starts at or after a moment.
fn first_minute(moment: Moment) -> Int {
  claim (result - 1) * 60_000_000 < moment.micros() <= result * 60_000_000

  moment.micros().ceil_div(60_000_000)
}

// Splits an award at each change of rate, and returns the pieces in order of time.
pub fn Rates.split(self, award: Award) -> List<Piece> {
  claim awards.are_apart(result)
  claim every piece in result {
    @fit(piece) and awards.is_part_of(piece.award, award) and piece.percent_paid is none
  }

  claim every minute: Int {
    if award.minutes.has(minute) {
      any piece in result { piece.has(minute) }
    }
  }

  var pieces = List<Piece>(), left = award.minutes
  for at, dated in reverse @changes {
    invariant left.is_within(award.minutes) and awards.are_apart(pieces)
    invariant every minute: Int {
      if left.has(minute) {
        every done in at..@changes.size { minute < @changes[done].start }
      }
    }

    invariant every minute: Int {
      (award.minutes.has(minute) and not left.has(minute))
        == any piece in pieces { piece.has(minute) }
    }

    last = left.spans.last() else break
    if last.end <= dated.start { continue }
    earlier = left.before(dated.start)
    piece = Piece.of(award, left.without(earlier), dated.hourly_rate)
    prove piece.has(last.end - 1)  // So it isn't empty.
    pieces.push(piece)
    left = earlier
  }

  if not left.is_empty() { pieces.push(Piece.of(award, left, @first)) }
  pieces.reverse()
  pieces
}
