// Records the amounts that README.md gives under "Limits", so that it stays true. The wrong answers
// aren't rules: whoever mends one should change its test, and take it out of README.md.
import ./awards { Money }
import ./change_pay { calculate, calculate_run }
import ./command_inputs { one_cancellation, time_of, with_rest_and_guarantee }
import ./input { Shift, Version }
import ./samples { asked, posted, version }

// The agreement has the same premiums as the example's.
fn total(versions: [Version], guaranteed_hours: Int = 0) -> Money {
  var given = with_rest_and_guarantee(versions, guaranteed_hours)
  given.agreement.night = samples.overnight()
  calculate(given).total
}

const day: Str = "ann 02 07:00-15:00"
const evening: Str = "ann 02 15:00-23:00"
const night: Str = "ann 02 23:00-07:00"

test "wrong answer: a move that's corrected to an extra shift loses no rest" {
  monday = "ann 01 15:00-23:00"
  (first, last) = (posted("{monday}, {day}"), version("01 12:10", "{monday}, {day}, {night}"))
  expect total([first, last]) == 140.00
  expect total([first, version("01 12:00", "{monday}, {night}"), last]) == 32.00
}

test "wrong answer: a stray shift turns a move into a cancellation and an addition" {
  (first, last) = (posted(evening), version("02 00:10", night))
  expect total([first, last]) == 80.00
  expect total([first, version("02 00:00", "{day}, {night}"), last]) == 320.00
}

test "wrong answers: a back-to-back shift is corrected to one longer shift" {
  (end, right, wrong): (Str, Money, Money) = each(("23", 160.00, 320.00), ("18", 60.00, 12.00))
  short = "ann 02 11:00-15:00"
  (first, last) = (posted(short), version("01 12:10", "ann 02 11:00-{end}:00"))
  expect total([first, last]) == right
  expect total([first, version("01 12:00", "{short}, {evening}"), last]) == wrong
}

const wednesday: Str = "ann 03 07:00-15:00"
const thursday: Str = "ann 04 07:00-15:00"

// Ann is guaranteed 24h and posted for 16h. Wednesday is canceled, and two more versions follow.
fn already_short(next: Version, last: Str) -> Money {
  first = posted("{wednesday}, {thursday}")
  total([first, version("01 12:00", thursday), next, version("01 16:00", last)], 24)
}

test "wrong answer: a shortfall is made up twice if the shift was asked back" {
  put_back = version("01 14:00", "{wednesday}, {thursday}")
  expect already_short(put_back, wednesday) == 368.00
  expect already_short(asked(put_back, "ann", wednesday), wednesday) == 640.00
}

test "a second shortfall is rightly made up if the hours came back on another day" {
  saturday = "ann 06 07:00-15:00"
  expect already_short(version("01 14:00", "{thursday}, {saturday}"), saturday) == 640.00
}

test "wrong answer: asking to undo a correction turns a move into a cancellation" {
  corrected: List<Version> = [posted(day), version("01 12:00", evening), version("01 12:25", night)]
  undone = version("01 12:50", evening)
  expect total(corrected + [undone]) == 80.00
  expect total(corrected + [asked(undone, "ann", "{night}, {evening}")]) == 160.00
}

test "a requested shift is paid for the hours that it shares with one that was just added" {
  wanted = "ann 02 08:00-16:00"
  request = asked(version("01 12:10", wanted), "ann", wanted)
  expect total([posted(""), version("01 12:00", day), request]) == 140.00
}

// The total when a day shift in November is put off by a day, with 19h notice.
fn put_off(date: Int) -> Money {
  [eve, from, to] =
    [date - 1, date, date + 1].map(it => "2027-11-{it.zero_pad(2)}") else panic("there are three")
  total([
    Version { ..posted(""), shifts: [day_shift(from)] },
    Version { id: "", published: time_of("{eve}T12:00"), shifts: [day_shift(to)] },
  ])
}

fn day_shift(date: Str) -> Shift {
  Shift { person: "ann", start: time_of("{date}T07:00"), end: time_of("{date}T15:00") }
}

test "the same shift tomorrow isn't a move when the clocks go back" {
  expect put_off(6) == 192.00
  expect put_off(13) == 80.00
}

test "dropping an old run pays it again" {
  var given = one_cancellation([])
  expect calculate_run(given, "b").total == 0.00
  _ = given.pay_runs.remove(0)
  expect calculate_run(given, "b").total == 160.00
}

test "a changed agreement reprices a closed run, and the next doesn't pay the difference" {
  var given = one_cancellation([])
  expect calculate_run(given, "a").total == 160.00
  given.agreement.notice_bands[1].canceled = 75
  expect calculate_run(given, "a").total == 240.00
  expect calculate_run(given, "b").total == 0.00
}
