import ./change_pay
import ./input { Version }
import ./minutes { MinuteSet }
import ./rosters
import ./samples { asked, outcomes, pay, posted, sample, unnumbered, version }
import ./statement { Payment }
import ./input

const day: Str = "ann 10 07:00-15:00"
const late: Str = "ann 10 15:00-23:00"
const next_day: Str = "ann 11 15:00-23:00"  // Too far from `day` to be a move.

fn swap(published: Str, from: Str, to: Str) -> Version {
  asked(version(published, to), "ann", "{from}, {to}")
}

// The pay when Ann swaps her day shift at noon, and the employer publishes again within the window.
fn after_swap(taken_on: Str, listed: Str) -> Text {
  pay(sample([posted(day), swap("09 12:00", day, taken_on), version("09 12:30", listed)]))
}

test after_swap {
  late, day                  => ""
  late, ""                   => "ann #2 canceled 8h 72.00"
  late, "{day}, {late}"      => "ann #2 added 8h 192.00"
  late, "ann 10 23:00-07:00" => "ann #2 moved 8h 24.00"
  next_day, day              => ""
  next_day, ""               => "ann #3 canceled 8h 72.00"
}

test "after the window, losing the new shift is paid just the same" {
  expect pay(sample([posted(day), swap("09 12:00", day, late), version("09 12:31", "")]))
    == "ann #2 canceled 8h 72.00"
}

test "a swap can be withdrawn in two steps, if both are in its window" {
  (last, expected) =
    each(("09 12:30", ""), ("09 12:31", "ann #2 canceled 8h 72.00, ann #3 added 8h 192.00"))
  expect pay(sample([
    posted(day),
    swap("09 12:00", day, late),
    version("09 12:10", ""),
    version(last, day),
  ])) == expected
}

test "two swaps in a row can be withdrawn to either earlier shift, but not to none" {
  night = "ann 10 23:00-07:00"
  (listed, expected) = each((day, ""), (late, ""), ("", "ann #3 canceled 8h 72.00"))
  expect pay(sample([
    posted(day),
    swap("09 12:00", day, late),
    swap("09 12:10", late, night),
    version("09 12:20", listed),
  ])) == expected
}

test "one of a version's requests can be withdrawn without the other" {
  both = asked(asked(version("09 12:00", next_day), "ann", day), "ann", next_day)
  expect pay(sample([posted(day), both, version("09 12:10", each("", "{day}, {next_day}"))])) == ""
}

test "a request that only gives up minutes, or only takes some on, is partly withdrawn for nothing" {
  (from, to, expected) = each(
    (day, "", "cancellation requested, addition correction"),
    ("", day, "addition requested, move correction"),
  )
  given = sample([
    posted(from),
    asked(version("09 12:00", to), "ann", day),
    version("09 12:10", "ann 10 07:00-11:00"),
  ])

  expect pay(given) == ""
  expect outcomes(given) == expected
}

test "a correction onto a shift that was swapped away leaves it on the roster" {
  (mistake, extra) = ("ann 09 13:00-14:00", "ann 10 15:00-16:00")
  var given = sample([
    posted(day),
    version("09 12:00", "{mistake}, {day}"),
    asked(version("09 12:10", "{mistake}, {next_day}"), "ann", "{day}, {next_day}"),
    version("09 12:20", "{day}, {next_day}"),
    version("09 18:00", "{day}, {extra}, {next_day}"),
  ])

  given.agreement.rest = input.Rest { minimum: samples.hours(11), percent: 100 }
  expect pay(given) == "ann #4 added 8h 192.00, ann #5 lost_rest 1h 60.00"
}

fn anns_payments(versions: [Version]) -> List<Payment> {
  unnumbered(change_pay.calculate(sample(versions)).people[0].payments)
}

fn worked(listed: Str) -> MinuteSet {
  given = sample([posted(listed)])
  MinuteSet.of(rosters.read_all(given, input.load_zone(given.agreement.time_zone))[0].shifts[0])
}

// Each has minutes that any other lacks, so a request for one in place of another is a swap.
fn each_shift() -> Str {
  each(day, late, next_day, "ann 10 09:00-17:00", "ann 10 05:00-08:00", "ann 10 19:00-07:00")
}

test "unless the old roster comes back, a swap is as safe as if it had been posted" {
  (from, to) = (each_shift(), each_shift())
  if from == to { return }
  listed = each("", "{each_shift()}", "{day}, {late}", "{day}, {next_day}", "ann 10 07:00-23:00")
  last = version(each("09 12:00", "09 12:30"), listed)
  is_withdrawn = worked(from).without(worked(to)).without(worked(listed)).is_empty()
    and worked(to).without(worked(from)).intersection(worked(listed)).is_empty()
  paid = anns_payments([posted(from), Version { ..swap("09 12:00", from, to), id: "swap" }, last])
  if is_withdrawn {
    expect paid.sum(payment => payment.minutes)
      == anns_payments([posted(from), last]).sum(payment => payment.minutes)
  } else {
    expect paid == anns_payments([posted(to), last])
  }
}
