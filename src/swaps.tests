import ./change_pay
import ./input { Version }
import ./samples { asked, pay, posted, sample, version }
import ./statement { Payment }
import ./input

const day: Str = "ann 10 07:00-15:00"
const late: Str = "ann 10 15:00-23:00"
const next_day: Str = "ann 11 15:00-23:00"  // Too far from `day` to be a move.

fn swap(published: Str, from: Str, to: Str) -> Version {
  asked(version(published, to), "ann", "{from}, {to}")
}

// The pay when Ann swaps her day shift at noon, and the employer publishes again within the window.
fn after_swap(taken_on: Str, listed: Str) -> Text {
  pay(sample([posted(day), swap("09 12:00", day, taken_on), version("09 12:30", listed)]))
}

test after_swap {
  late, day                  => ""
  late, ""                   => "ann #2 canceled 8h 72.00"
  late, "{day}, {late}"      => "ann #2 added 8h 192.00"
  late, "ann 10 23:00-07:00" => "ann #2 moved 8h 24.00"
  next_day, day              => ""
  next_day, ""               => "ann #3 canceled 8h 72.00"
}

fn unnumbered(versions: [Version]) -> List<Payment> {
  payments = change_pay.calculate(sample(versions)).people[0].payments
  payments.map(payment => Payment { ..payment, edits: [] })
}

// Each has minutes that any other lacks, so a request for one in place of another is a swap.
fn each_shift() -> Str {
  each(day, late, next_day, "ann 10 09:00-17:00", "ann 10 05:00-08:00", "ann 10 19:00-07:00")
}

test "unless the old roster comes back, a swap is as safe as if it had been posted" {
  (from, to) = (each_shift(), each_shift())
  if from == to { return }
  listed = each("", "{each_shift()}", "{day}, {late}", "{day}, {next_day}", "ann 10 07:00-23:00")
  last = version(each("09 12:00", "09 12:30"), listed)
  expected = if listed == from { [] } else { unnumbered([posted(to), last]) }
  expect unnumbered([posted(from), Version { ..swap("09 12:00", from, to), id: "swap" }, last])
    == expected
}
