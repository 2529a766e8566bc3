import ./change_pay
import ./histories { Nurse, Script }
import ./input { Input, RateChange }
import ./samples { late, pay, posted, raise, sample, version }

// Ann's shift is canceled at noon on the 7th.
fn canceled(shift: Str, changes: [RateChange]) -> Input {
  var given = sample([posted("ann {shift}"), version("07 12:00", "")])
  given.staff[0].rate_changes = copy changes
  given
}

test "a minute is priced at the rate in force then, whenever the edit was published" {
  expect pay(canceled("08 07:00-15:00", [raise("08", 66)])) == "ann #1 canceled 8h 264.00"
  expect pay(canceled("03 07:00-15:00", [raise("05", 66)])) == "ann #1 canceled 8h 240.00"
  expect pay(canceled("03 07:00-15:00", [raise("01", 1), raise("02", 66), raise("04", 2)]))
    == "ann #1 canceled 8h 264.00"
}

test "a payment is split at each change, even one that repeats a rate" {
  expect pay(canceled("07 23:00-07:00", [raise("08", 60)]))
    == "ann #1 canceled 1h 30.00, ann #1 canceled 7h 210.00"
  var long = canceled("07 23:00-23:00", [raise("08", 30), raise("09", 60)])
  long.versions[0].shifts[0].end = samples.at("09 02:00")
  expect pay(long)
    == "ann #1 canceled 1h 30.00, ann #1 canceled 24h 360.00, ann #1 canceled 2h 60.00"
}

test "a shift that ends or starts at a change isn't split" {
  expect pay(canceled("07 16:00-00:00", [raise("08", 66)])) == "ann #1 canceled 8h 240.00"
  expect pay(canceled("08 00:00-08:00", [raise("08", 66)])) == "ann #1 canceled 8h 264.00"
}

test "where the clocks skip midnight, a rate applies from the day's first moment" {
  var given = canceled("07 23:00-07:00", [raise("28", 120)])
  given.agreement.time_zone = "Asia/Beirut"
  given.versions = [posted("ann 27 23:00-03:00"), version("27 12:00", "")]
  expect pay(given) == "ann #1 canceled 1h 30.00, ann #1 canceled 2h 120.00"
}

test "a change that isn't later than the one before is refused" {
  changes = [raise("02", 61), raise("08", 62), raise(each("08", "07"), 63)]
  expect change_pay.calculate(canceled("08 07:00-15:00", changes)) fails Invalid {
    place: "staff[0].rate_changes[2].from",
    problem: :not_later,
  }
}

test "changes can share a day, and the whole statement uses the last, in one payment" {
  changes = [raise("08", 90), late("08", 30, "02 09:00"), late("08", 66, "02 09:00:01")]
  expect pay(canceled("08 07:00-15:00", changes[each(0, 1)..])) == "ann #1 canceled 8h 264.00"
}

test "a change that shares a day is refused, unless it was entered later than the one before" {
  last = each(raise("08", 63), late("08", 63, each("10 09:00", "10 13:00Z", "09 09:00")))
  changes = [raise("08", 61), late("08", 62, "10 09:00"), last]
  expect change_pay.calculate(canceled("08 07:00-15:00", changes)) fails Invalid {
    place: "staff[0].rate_changes[2].from",
    problem: :not_later,
  }
}

test "the whole statement uses every change, in whatever order they were entered" {
  changes = [late("07", 66, "31 09:00"), late("08", 30, "02 09:00:30")]
  expect pay(canceled("07 23:00-07:00", changes))
    == "ann #1 canceled 1h 33.00, ann #1 canceled 7h 105.00"
}

test "a change that's entered at an unclear time is refused, unless it has an offset" {
  unclear = canceled("08 07:00-15:00", [raise(each("02", "08"), 61), late("08", 66, "14 02:30")])
  expect change_pay.calculate(unclear) fails Invalid {
    place: "staff[0].rate_changes[1].entered",
    problem: :unclear_time,
  }

  expect pay(canceled("08 07:00-15:00", [late("08", 66, "14 02:30-05:00")]))
    == "ann #1 canceled 8h 264.00"
}

test "raises only split each payment where it stands, in order of time" (
  script: Script,
  nurse: Nurse,
) {
  history = script.play()
  whole = Script { ..script, raises: [none, none, none] }.owed(history, nurse).payments
  expected = whole.flat_map(payment => {
    by_raise = script.paid_minutes(nurse, payment).group_by(minute => script.raised_on(minute))
    by_raise.values().map(minutes => (payment.edits, payment.premium, minutes))
  })

  expect expected == script.owed(history, nurse).payments
    .map(payment => (payment.edits, payment.premium, script.paid_minutes(nurse, payment)))
}
