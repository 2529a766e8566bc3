import time
import ./input { Night }
import ./samples { asked, pay, posted, sample, version }
import ./change_pay

fn hour(number: Int) -> time.TimeOfDay {
  time.TimeOfDay.of(number, 0, 0) else panic("it's an hour")
}

// Nights are from 23:00 to 07:00, at 20%. That's between the two bands' rates for a cancellation.
fn with_nights(versions: [input.Version]) -> Text {
  var given = sample(versions)
  given.agreement.night = Night { from: hour(23), to: hour(7), percent: 20 }
  pay(given)
}

const night: Str = "ann 10 23:00-07:00"

fn night_replaced(published: Str, listed: Str) -> Text {
  with_nights([posted(night), version(published, listed)])
}

test night_replaced {
  "09 12:00", "ann 10 15:00-23:00" => "ann #1 lost_night 8h 96.00, ann #1 moved 8h 24.00"
  "09 12:00", "ann 10 21:00-05:00" => "ann #1 lost_night 2h 24.00, ann #1 moved 2h 6.00"
  "09 12:00", "ann 11 23:00-07:00" => "ann #1 moved 8h 24.00"
  "09 12:00", ""                   => "ann #1 lost_night 8h 96.00"
  "10 12:00", ""                   => "ann #1 canceled 8h 240.00"
  "02 12:00", ""                   => ""
}

test "giving up a night earns nothing, and being given one earns no night premium here" {
  expect with_nights([posted(night), asked(version("09 12:00", ""), "ann", night)]) == ""
  expect with_nights([posted(""), version("09 12:00", night)]) == "ann #1 added 8h 48.00"
}

test "the night that the clocks go forward has seven hours" {
  expect with_nights([posted("ann 13 23:00-07:00"), version("12 12:00", "")])
    == "ann #1 lost_night 7h 84.00"
}

fn replaced(before: Str, after: Str) -> Text {
  pay(sample([posted(before), version("10 06:00", after)]))
}

test "days that become nights are just moved, in spite of their handovers" {
  expect replaced(
    "ann 10 07:00-19:30, ann 11 07:00-19:30",
    "ann 10 19:00-07:30, ann 11 19:00-07:30",
  ) == "ann #1 moved 11h30m 172.50, ann #2 moved 12h 36.00"
}

test "a double shift that's cut to one in the middle is paid for all that it lost" {
  expect replaced("ann 10 07:00-15:00, ann 10 15:00-23:00", "ann 10 11:00-19:00")
    == "ann #1 canceled 4h 120.00, ann #2 canceled 4h 120.00"
}

test "a series of moves isn't paid as shortened because its last one had enough notice" {
  expect replaced(
    "ann 12 07:00-19:30, ann 13 07:00-19:30",
    "ann 12 19:00-07:30, ann 13 19:00-07:30",
  ) == "ann #1 moved 12h 36.00"
}

test "nor because a double shift was cut on another day" {
  expect replaced(
    "ann 10 07:00-19:30, ann 11 07:00-19:30, ann 12 18:00-20:00, ann 12 20:00-22:00",
    "ann 10 19:00-07:30, ann 11 19:00-07:30, ann 12 19:00-21:00",
  )
    == "ann #1 moved 11h30m 172.50, ann #2 moved 12h 36.00, ann #3 canceled 1h 9.00, ann #4 canceled 1h 9.00"
}

test "a night in two parts loses nothing by moving within the night" {
  expect with_nights([
    posted("ann 10 23:00-03:00, ann 11 03:00-06:00"),
    version("09 12:00", "ann 11 00:00-04:00, ann 11 04:00-07:00"),
  ]) == "ann #2 moved 1h 3.00"
}

// Returns three shifts from `start`, in minutes from 18:00 on the 10th.
fn three_shifts(start: Int, length: Int, gap: Int) -> List<input.Shift> {
  origin = time.parse("2027-03-10T18:00:00-05:00") else panic("it's a time")
  List.filled_by(3, at => input.Shift {
    person: "ann",
    start: :exact(origin + 1m * (start + at * (length + gap))),
    end: :exact(origin + 1m * (start + at * (length + gap) + length)),
  })
}

// The night is from 18:00 to 17:00, so it has all of the shifts. A band ends in the middle of them.
test "a series of shifts that all move earns only moved, whichever of them are paid" {
  (length, gap, by) = (each(120, 240), each(0, 10, 60), each(-50, -1, 1, 20, 50))
  (before, after) = (three_shifts(60, length, gap), three_shifts(60 + by, length, gap))
  (double, cut) = each(("", ""), ("ann 09 07:00-11:00, ann 09 11:00-15:00", "ann 09 09:00-13:00"))
  var given = sample([posted(double), version(each("07 20:00", "07 23:30", "09 06:00"), cut)])
  given.agreement.night = Night { from: hour(18), to: hour(17), percent: 20 }
  given.versions[0].shifts += before
  given.versions[1].shifts += after
  own = each(0..=3)
  if own < 3 {
    given.versions[1].requests.push(input.Request {
      by: ["ann"],
      shifts: [before[own], after[own]],
    })
  }

  owed = change_pay.calculate(given).people[0]
  for payment in owed.payments {
    if payment.edits[0] > owed.edits.size - 3 { expect payment.premium == :moved }
  }
}
