import random { Rng }
import time
import ./histories { Duty, Guaranteed, Published, Script, draw }
import ./input { Guarantee, Input, Invalid }
import ./samples { asked, hours, pay, posted, sample, version }
import ./weeks { draw_shift }

// Ann is guaranteed some hours in each week, and one of those starts on the 8th.
fn guaranteed(count: Int, versions: [input.Version]) -> Input {
  var given = sample(versions)
  period_start = time.Date.of(2027, 3, 15) else panic("it's a date")
  given.agreement.guarantee = Guarantee { period_start, period_days: 7, percent: 100 }
  given.staff[0].guaranteed_hours = hours(count)
  given
}

const first: Str = "ann 10 07:00-15:00"
const second: Str = "ann 11 07:00-15:00"
const both: Str = "ann 10 07:00-15:00, ann 11 07:00-15:00"

fn replaced(count: Int, listed: Str) -> Text {
  pay(guaranteed(count, [posted(both), version("09 12:00", listed)]))
}

test replaced {
  8, second                          => "ann #1 canceled 8h 240.00"
  11, second                         => "ann #1 guarantee 3h 180.00, ann #1 canceled 5h 150.00"
  16, second                         => "ann #1 guarantee 8h 480.00"
  40, second                         => "ann #1 guarantee 8h 480.00"
  8, ""                              => "ann #1 canceled 8h 240.00, ann #2 guarantee 8h 480.00"
  16, "ann 10 15:00-23:00, {second}" => "ann #1 moved 8h 120.00"
  16, "{second}, ann 14 07:00-15:00" => "ann #1 canceled 8h 240.00"
}

test "minutes that move into the next period leave this one short" {
  given = guaranteed(8, [posted("ann 14 15:00-23:00"), version("14 12:00", "ann 14 19:00-03:00")])
  expect pay(given) == "ann #1 guarantee 3h 180.00, ann #1 moved 4h 60.00"
}

test "a shift that leaves two periods short is one payment" {
  given = guaranteed(8, [posted("ann 14 23:00-07:00"), version("14 12:00", "")])
  expect pay(given) == "ann #1 guarantee 8h 480.00"
}

test "hours that were given up aren't made up" {
  expect pay(guaranteed(16, [posted(both), asked(version("09 12:00", ""), "ann", second)]))
    == "ann #1 guarantee 8h 480.00"
  expect pay(guaranteed(16, [posted(both), asked(version("09 12:00", first), "ann", second)])) == ""
}

test "the same shortfall isn't made up twice" {
  given = guaranteed(16, [
    posted(both),
    version("09 12:00", second),
    version("09 14:00", both),
    version("09 16:00", first),
  ])

  expect pay(given) == "ann #1 guarantee 8h 480.00, ann #3 canceled 8h 72.00"
}

// The pay when Ann's second shift is canceled, and two more versions follow after the window.
fn canceled_and_then(count: Int, next: Str, last: Str) -> Text {
  pay(guaranteed(count, [
    posted(both),
    version("09 12:00", first),
    version("09 14:00", next),
    version("09 16:00", last),
  ]))
}

test "a deeper shortfall is made up in full, though some of its minutes were paid before" {
  expect canceled_and_then(16, both, "") == "ann #1 guarantee 8h 480.00, ann #3 guarantee 8h 480.00"
  expect canceled_and_then(16, second, "")
    == "ann #1 guarantee 8h 480.00, ann #2 guarantee 8h 480.00"
}

test "a roster that was short to begin with doesn't have a shortfall made up twice" {
  expect canceled_and_then(24, both, second)
    == "ann #1 guarantee 8h 480.00, ann #3 canceled 8h 240.00"
}

test "a move that's corrected leaves no shortfall in between" {
  given = guaranteed(8, [
    posted(both),
    version("09 12:00", "ann 09 23:00-07:00"),
    version("09 12:10", "ann 10 15:00-23:00"),
  ])

  expect pay(given) == "ann #1#3 moved 8h 120.00, ann #2 canceled 8h 72.00"
}

test "nor does a replacement that's put on the wrong day, and then the right one" {
  given = guaranteed(each(8, 16), [
    posted(first),
    version("09 12:00", "ann 12 07:00-15:00"),
    version("09 12:10", "ann 14 07:00-15:00"),
  ])

  expect pay(given) == "ann #1 canceled 8h 240.00"
}

test "nor does a third edit that's too late to join the first" {
  given = guaranteed(8, [
    posted(first),
    version("09 12:00", "ann 10 15:00-23:00"),
    version("09 12:25", "ann 10 23:00-07:00"),
    version("09 12:50", "ann 11 07:00-16:00"),
  ])

  expect pay(given) == "ann #1#2 canceled 8h 240.00, ann #3 added 9h 54.00"
}

// The pay when Ann's shift on the 10th is canceled at noon the day before, and her others are
// edited in the same version and then corrected. Any on the 13th or 14th has enough notice.
fn beside(count: Int, others: Str, mistake: Str, meant: Str) -> Text {
  pay(guaranteed(count, [
    posted("{first}, {others}"),
    version("09 12:00", mistake),
    version("09 12:10", meant),
  ]))
}

test "canceling the wrong shift with enough notice, and then the right one, keeps the guarantee" {
  (saturday, sunday) = ("ann 13 07:00-15:00", "ann 14 07:00-15:00")
  expect beside(16, "{saturday}, {sunday}", saturday, sunday) == "ann #1 guarantee 8h 480.00"
  expect beside(16, "{saturday}, {sunday}", saturday, "{saturday}, {sunday}")
    == "ann #1 canceled 8h 240.00"
}

test "so does correcting another shift to a time that has short notice" {
  expect beside(16, "ann 14 07:00-15:00", "ann 12 15:00-23:00", "ann 12 07:00-15:00")
    == "ann #1 guarantee 8h 480.00, ann #2#4 added 8h 48.00"
}

test "a replacement that's withdrawn doesn't count just because another shift is put back" {
  sunday = "ann 14 07:00-15:00"
  expect beside(16, sunday, "ann 11 23:00-07:00", sunday) == "ann #1 guarantee 8h 480.00"
}

test "a correction that makes another shift longer does replace the hours" {
  expect beside(each(16, 40), second, "ann 11 15:00-23:00", "ann 11 19:00-11:00")
    == "ann #1 canceled 8h 240.00, ann #2#3 added 8h 48.00, ann #2#3 moved 8h 24.00"
}

test "guaranteed hours need a period" {
  var given = guaranteed(8, [posted(both)])
  given.agreement.guarantee = none
  expect pay(given) fails Invalid { place: "staff[0].guaranteed_hours", problem: :no_guarantee }
}

// Returns the minutes that the guarantee makes up.
fn made_up(script: Script, history: [Published]) -> List<Int> {
  script.owed(history, :ann).payments
    .filter(payment => payment.premium == :guarantee)
    .flat_map(payment => script.paid_minutes(:ann, payment))
}

// Returns a week in which one of two other shifts is moved in each version, sometimes by request.
// Their first times after the cancellation have enough notice, so neither replaces that shift.
fn with_others_moved(edit rng: Rng, canceled: Duty, canceled_in: Int) -> List<Published> {
  var others: List<Duty> = [draw_shift(edit rng, 4, [])], minutes = 0
  others.push(draw_shift(edit rng, 4, others))
  var history: List<Published> = [weeks.posted(others + [canceled])]
  for version in 1..=4 {
    at = if rng.chance(0.8) { 0 } else { 1 }
    old_shift = others[at]
    taken: List<Duty> = [canceled, old_shift, others[1 - at]]
    had = history
      .flat_map(earlier => earlier.shifts)
      .filter(shift => not weeks.overlaps(shift, taken))
    others[at] = if not had.is_empty() and rng.chance(0.3) {
      draw(edit rng, had)
    } else {
      draw_shift(edit rng, if version <= canceled_in { 4 } else { 1 }, taken)
    }

    var next = weeks.listing(minutes, others + [canceled].filter(_ => version < canceled_in))
    if rng.chance(0.15) { next.asked = [("ann", old_shift), ("ann", others[at])] }
    history.push(next)
    minutes += draw(edit rng, [10, 25])
  }

  history
}

test "moving other shifts never costs the guarantee for one that was canceled" (seed: u64) {
  var rng = random.new(seed)
  for _ in 0..20 {
    canceled = weeks.shift_at(1 + rng.below(2), 7)
    canceled_in = 1 + rng.below(3)
    history = with_others_moved(edit rng, canceled, canceled_in)

    // She was posted for 24h, and is left with 16h.
    hours: Guaranteed = draw(edit rng, [20, 24, 30])
    for last in canceled_in..history.size {
      // A shift that's corrected in time to within a move of the canceled one does replace it.
      is_near = history[last].shifts.any(shift => (shift.start - canceled.start).abs() <= 24 * 60)
      if is_near and history[last].at - history[canceled_in].at <= 30m { break }
      paid = made_up(weeks.week(hours), history[..last + 1])
      expect paid.count(minute => canceled.start <= minute < canceled.end)
        == min(hours - 16, 8) * 60
    }
  }
}
