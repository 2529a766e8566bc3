// Tries corrections that are published just after a deadline that their edit met. Generated
// histories seldom have a deadline inside a window.
import ./agreements { Terms }
import ./histories { Script }
import ./model
import ./slots { Slot, chain }

const tried: List<Slot> = [
  :off,
  :early,
  :morning,
  :day,
  :long,
  :afternoon,
  :late,
  :long_night,
  :next_day,
  :next_afternoon,
]

// Its bands are for under 24h and under 72h.
const script = Script {
  terms: Terms {
    place: :utc,
    window: :half_hour,
    reach: :day,
    bands: :nested,
    rest: none,
    night: (:overnight, :low),
    guarantee: (2, 7, :full),
  },
  guaranteed: [6, 0],
  posted: [],
  updates: [],
  rush: none,
}

// Returns the moment that's 10 minutes ahead of a deadline for 07:00.
fn just_before(deadline: Duration) -> Moment { script.terms.place.moment(7 * 60) - deadline - 10m }

fn only_takes_back(posted: Slot, edited: Slot, corrected: Slot) -> Bool {
  for hour in 0..48 {
    if posted.has(hour) == edited.has(hour) and corrected.has(hour) != edited.has(hour) {
      return false
    }
  }

  true
}

test "a correction that only takes minutes back never shortens the notice of the rest" {
  slots = [each(tried), each(tried), each(tried)]
  if not only_takes_back(slots[0], slots[1], slots[2]) { return }
  first_edit = just_before(each(24h, 72h))
  before = script.owed(chain(slots[..2], first_edit, 30m), :ann)
  after = script.owed(chain(slots, first_edit, 30m), :ann)
  for payment in after.payments {
    expect before.payments.any(earlier => {
      payment.edits.has(earlier.edits[0]) and earlier.notice_minutes <= payment.notice_minutes
    })
  }

  // Nor does it matter when in the window it comes.
  expect after == script.owed(chain(slots, first_edit, 0m), :ann)
}

fn each_chain() -> List<Slot> {
  [each(Slot.off, :day), each(tried), each(tried), each(Slot.off, :morning, :day, :late)]
}

test "a chain across a deadline is paid what the model says" {
  model.expect_model(script, chain(each_chain(), just_before(each(24h, 72h)), 25m), :ann)
}

test "once a correction's window has passed, taking its minutes back lowers no pay" {
  var history = chain(each_chain(), just_before(each(24h, 72h)), 30m)
  history[3].at += 1s
  later = script.percents(history, :ann)
  for minute, percent in script.percents(history[..3], :ann) {
    expect (later.get(minute) else 0) >= percent
  }
}
