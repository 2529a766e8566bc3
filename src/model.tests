// Compares the library with a slow model of README.md's rules, which looks at one hour at a time.
// The model takes the pairs of shifts from the statement, since pairing.tests checks those. It has
// no corrections, which rules.tests covers.
import ./change_pay
import ./statement
import ./histories {
  Published, Script, has_hour, hours_of, input_of, last_hour, moment, percents, play,
}

data ModelEdit {
  before: List<(Int, Int)>,
  after: List<(Int, Int)>,
  gained: List<Int>,
  lost: List<Int>,
  notice: Duration,
}

fn hours_where(is_wanted: fn(Int) -> Bool) -> List<Int> {
  List.filled_by(last_hour, hour => hour).filter(is_wanted)
}

fn tail(hours: [Int], count: Int) -> List<Int> { copy hours.last_items(max(count, 0)) }

fn raise(edit best: List<Int>, hours: [Int], percent: Int) {
  for hour in hours { best[hour] = max(best[hour], percent) }
}

// Counts free hours, up to the minimum rest, going one way from `first`.
fn rest(worked: [Int], first: Int, step: Int) -> Int {
  var count = 0
  while count < 11 and not worked.has(first + count * step) { count += 1 }
  count
}

fn is_night(hour: Int) -> Bool { hour % 24 == 23 or hour % 24 < 7 }

fn longer_shift(one: ModelEdit) -> Int {
  one.after.sum(shift => shift.1 - shift.0) - one.before.sum(shift => shift.1 - shift.0)
}

fn more_hours(one: ModelEdit) -> Int { one.gained.size - one.lost.size }

fn pay_notice_and_nights(edit best: List<Int>, made: ModelEdit, longer: Int) {
  (moved, canceled, added) = if made.notice < 24h { (25, 50, 40) } else { (5, 15, 10) }
  extra = tail(made.gained, longer)
  raise(edit best, tail(made.lost, -longer), canceled)
  raise(edit best, extra, added)
  raise(edit best, made.gained.filter(hour => not extra.has(hour)), moved)
  nights = made.lost.filter(is_night)
  raise(edit best, tail(nights, nights.size - made.gained.count(is_night)), 20)
}

fn pay_rest(edit best: List<Int>, made: [ModelEdit], without: [Int], worked: [Int]) {
  for one in made {
    (start, end) = one.after.first() else continue
    raise(edit best, rest_lost_at_start(one, without, worked), 45)

    has = rest(worked, end, 1)
    had = if one.before.first() is some(shift) { rest(without, shift.1, 1) } else { 11 }
    next = made.filter(other => other.after.any(shift => shift.0 == end + has))
    short = had - has - next.sum(other => rest_lost_at_start(other, without, worked).size)
    raise(edit best, one.gained.filter(hour => hour >= max(start, end - short)), 45)
  }
}

fn rest_lost_at_start(one: ModelEdit, without: [Int], worked: [Int]) -> List<Int> {
  start = one.after[0].0
  had = if one.before.first() is some(shift) { rest(without, shift.0 - 1, -1) } else { 11 }
  one.gained.filter(hour => hour - start < had - rest(worked, start - 1, -1))
}

fn model(history: [Published], edits: [statement.Edit], guaranteed: Int) -> List<Int> {
  var best = List.filled(last_hour, 0), made_up = [0, 0]
  for at in 1..history.size {
    earlier = history[at - 1].shifts
    later = history[at]
    var made = List<ModelEdit>()
    for listed in edits.filter(listed => listed.version == "{at}") {
      before = [listed.before].filter_map(shift => shift.map(hours_of))
      after = [listed.after].filter_map(shift => shift.map(hours_of))
      gained = hours_where(hour => has_hour(after, hour) and not has_hour(earlier, hour))
      lost = hours_where(hour => has_hour(before, hour) and not has_hour(later.shifts, hour))
      changed = (before + after).filter(shift => (gained + lost).any(hour => if before.has(shift) {
        lost.has(hour)
      } else {
        gained.has(hour)
      }))

      notice = moment(changed.map(shift => shift.0).min() else continue) - later.at
      if notice < 72h and not (before + after).any(shift => later.asked.has(shift)) {
        made.push(ModelEdit { before, after, gained, lost, notice })
      }
    }

    worked = hours_where(hour => has_hour(later.shifts, hour))
    without =
      hours_where(hour => worked.has(hour) != made.any(one => (one.gained + one.lost).has(hour)))
    lengths_add_up = made.sum(longer_shift) == made.sum(more_hours)
      and made.all(one => -one.lost.size <= longer_shift(one) <= one.gained.size)
    for one in made {
      pay_notice_and_nights(
        edit best,
        one,
        if lengths_add_up { longer_shift(one) } else { more_hours(one) },
      )
    }

    pay_rest(edit best, made, without, worked)

    for period in 0..2 {
      short_now = guaranteed - worked.count(hour => hour / 48 == period)
      short_anyway = guaranteed - without.count(hour => hour / 48 == period)
      var owed = short_now - max(short_anyway, made_up[period])
      for one in reverse made {
        lost = one.lost.filter(hour => hour / 48 == period)
        taken = tail(lost, min(owed, lost.size - one.gained.count(hour => hour / 48 == period)))
        raise(edit best, taken, 100)
        owed -= taken.size
        made_up[period] += taken.size
      }
    }
  }

  best
}

test "every hour is paid what the model says" (script: Script) {
  history = play(script)
  var given = input_of(history, script.guaranteed)
  given.agreement.correction_window.minutes = 0
  owed = change_pay.calculate(given).people[0]
  expected = model(history, owed.edits, script.guaranteed)
  expect percents(owed) == expected
  expect owed.total.units == expected.sum() * 60
}
