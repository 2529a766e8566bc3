// Tries every chain of three edits to one shift, at 0, 25 and 50 minutes. The window is 30 minutes,
// so the third edit is in time to correct the second, and too late to correct the first.
import ./agreements { Terms }
import ./awards { Premium }
import ./histories { Published, Script }
import ./model
import ./slots { Slot, chain }

// The second pay period starts an hour into the last of these.
const tried: List<Slot> = [
  :off,
  :day,
  :nudged,
  :short,
  :late,
  :night,
  :next_day,
  :next_long,
  :next_late,
  :next_night,
]

// Its one band has every edit here, so notice makes no difference.
const script = Script {
  terms: Terms {
    place: :utc,
    window: :half_hour,
    reach: :day,
    bands: :single,
    rest: none,
    night: (:overnight, :full),
    guarantee: (2, 7, :full),
  },
  guaranteed: [4, 0],
  posted: [],
  updates: [],
  rush: none,
}

fn history_of(slots: [Slot]) -> List<Published> { chain(slots, script.terms.place.moment(0), 25m) }

fn each_chain() -> List<Slot> {
  [each(Slot.off, :day, :night), each(tried), each(tried), each(tried)]
}

test "a chain is paid what the model says, for the same edits" {
  model.expect_model(script, history_of(each_chain()), :ann)
}

test "the third edit can't take away what the first earned for the posted shift" {
  slots = each_chain()
  first = script.percents(history_of(slots[..2]), :ann)
  second = script.percents(history_of(slots[..3]), :ann)
  third = script.percents(history_of(slots), :ann)
  for minute in slots[0].start * 60..slots[0].end * 60 {
    expect (third.get(minute) else 0) >= min(first.get(minute) else 0, second.get(minute) else 0)
  }
}

test "a second edit that the third reverses costs nothing" {
  slots = [each(tried), each(tried), each(tried)]
  if model.reverses_an_edit(script, history_of(slots), :ann, 2) { return }
  expect script.percents(history_of(slots[..] + [slots[1]]), :ann)
    == script.percents(history_of(slots[..2]), :ann)
}

fn each_full_shift() -> Slot { each(tried.filter(slot => slot.end - slot.start == 8)) }

test "a move that's corrected to another time is paid as if it had been right" {
  (first, wrong, meant) = (each_full_shift(), each_full_shift(), each_full_shift())
  corrected = history_of([first, wrong, meant])

  // An addition that can't be the same shift takes effect in its own version.
  is_far = (first.start - meant.start).abs() > 24
  if is_far and script.owed(corrected, :ann).edits.any(found => found.kind != :move) { return }
  expect premiums(corrected) == premiums(history_of([first, first, meant]))
}

fn premiums(history: [Published]) -> Map<Int, Premium> {
  var found = Map<Int, Premium>()
  for payment in script.owed(history, :ann).payments {
    for minute in script.paid_minutes(:ann, payment) { found[minute] = payment.premium }
  }

  found
}

fn paid(slots: [Slot]) -> List<(Premium, Int, List<Int>)> {
  payments = script.owed(history_of(slots), :ann).payments
  payments.map(payment => (payment.premium, payment.minutes, payment.edits))
}

test "three moves are paid as one, which names them all" {
  expect paid([:day, :late, :night, :next_day]) == [(:moved, 480, [1, 2, 3])]
  expect paid([:day, :late, :next_day, :night]) == [(:moved, 480, [1, 2, 3])]
}

test "three moves that end out of reach are a cancellation and an addition" {
  expect paid([:day, :late, each(Slot.night, :next_day), :next_late])
    == [(:canceled, 480, [1, 2, 3]), (:added, 480, [1, 2, 3])]
}

test "a third move to another night doesn't take back the premium for the first" {
  var nights_only = script
  nights_only.terms.guarantee = none
  payments =
    nights_only.owed(history_of([:night, :next_day, :next_late, :next_night]), :ann).payments
  expect payments.map(payment => (payment.premium, payment.minutes, payment.edits))
    == [(:lost_night, 480, [1, 2]), (:added, 480, [3])]
}
