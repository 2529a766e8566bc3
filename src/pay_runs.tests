// Pay runs on small rosters. runs.tests has the generated ones.
import ./change_pay { calculate_run }
import ./input { Input, Invalid, PayRun, Rate, RateChange, Version }
import ./samples { asked, at, in_runs, late, posted, raise, sample, version }

// Lists a run's payments, as in "ann #1 canceled 8h 240.00".
fn paid_in(given: Input, id: Str) -> Text { samples.payments_in(calculate_run(given, id)) }

// Lists the edits that a run shows for Ann, as in "#1 paid, #3 held".
fn shown_in(given: Input, id: Str) -> Text {
  calculate_run(given, id).people[0].edits
    .map(found => "#{found.number} {found.outcome.name}")
    .join(", ")
}

const night: Str = "ann 07 23:00-07:00"
const day: Str = "ann 07 07:00-15:00"

test "a shift is split between runs, each at its own rate" {
  var given = in_runs([posted(night), version("07 12:00", "")])
  given.staff[0].rate_changes = [raise("08", 66)]
  expect paid_in(given, "a") == "ann #1 canceled 1h 30.00"
  expect paid_in(given, "b") == "ann #1 canceled 7h 231.00"
  expect paid_in(given, "c") == ""
  expect shown_in(given, "c") == ""
}

test "a late edit is paid in the next run, less what its minutes have had" {
  given = in_runs([posted(day), version("05 12:00", ""), version("09 12:00", "ann 07 05:00-11:00")])
  expect paid_in(given, "a") == "ann #1 canceled 8h 72.00"
  expect paid_in(given, "b") == "ann #2 added 2h 48.00, ann #2 added 4h 60.00"
  expect shown_in(given, "b") == "#2 paid"
  expect calculate_run(given, "b").people[0].payments.map(payment => payment.percent_paid)
    == [0.00, 15.00]
}

test "a held edit is paid in the next run, unless it's withdrawn" {
  var given = in_runs([posted(day), version("07 23:50", "")])
  expect (paid_in(given, "a"), shown_in(given, "a")) == ("", "#1 held")
  expect paid_in(given, "b") == "ann #1 canceled 8h 240.00"
  given.versions.push(version("08 00:20", day))
  expect (paid_in(given, "a"), shown_in(given, "a")) == ("", "#1 held")
  expect (paid_in(given, "b"), shown_in(given, "b")) == ("", "")
}

test "a request holds an earlier edit, but a colleague's edit doesn't" {
  other = "ann 20 07:00-15:00"
  canceled = [posted(day), version("07 23:20", "")]
  given = in_runs(canceled[..] + [asked(version("07 23:45", other), "ann", other)])
  expect shown_in(given, "a") == "#1 held, #2 held"
  expect shown_in(in_runs(canceled[..] + [version("07 23:45", "bo 20 07:00-15:00")]), "a")
    == "#1 paid"
}

test "pay that a late third edit could lower is held until the last window has closed" {
  var given = in_runs([
    posted("ann 10 07:00-15:00"),
    version("11 06:50", "ann 10 03:00-07:00"),
    version("11 07:15", "ann 10 15:00-19:00"),
    version("11 07:40", ""),
  ])
  given.pay_runs[0].cutoff = at(each("11 07:20", "11 07:45", "11 08:09"))
  expect paid_in(given, "a") == ""
  expect paid_in(given, "b") == samples.pay(given)
}

test "a run before the posted roster pays nothing, and lists everyone" {
  given = in_runs([version("09 00:00", day), version("09 12:00", "")])
  expect calculate_run(given, "a").people.map(owed => (owed.total, owed.edits.size))
    == [(0.00, 0), (0.00, 0)]
  expect paid_in(given, "b") == "ann #1 canceled 8h 240.00"
}

test "an unknown run is refused" {
  expect calculate_run(each(sample([posted(day)]), in_runs([posted(day)])), "A") fails Invalid {
    place: "pay_runs",
    problem: :unknown_run,
  }
}

test "what comes after a run is checked too" {
  var given = in_runs([posted(day)])
  given.pay_runs.push(PayRun { id: "b", cutoff: at("31 00:00") })
  expect calculate_run(given, "a") fails Invalid { place: "pay_runs[3].id", .. }
  given.staff[1].rate_changes = [late("30", 61, "14 02:30")]
  expect calculate_run(given, "a") fails Invalid { place: "staff[1].rate_changes[0].entered", .. }
  given.staff[1].rate_changes = [raise("30", 61), raise("29", 62)]
  expect calculate_run(given, "a") fails Invalid { place: "staff[1].rate_changes[1].from", .. }
  given.versions.push(version("30 12:00", "cy 31 07:00-15:00"))
  expect calculate_run(given, "a") fails Invalid { place: "versions[1].shifts[0]", .. }
}

test "a run is refused if what's due by its own cutoff is too large" {
  var given = in_runs([posted(day), version("09 12:00", "")])
  given.agreement.notice_bands[0].canceled = 90_000_000_000_000_000
  expect paid_in(given, "a") == ""
  expect calculate_run(given, each("b", "c")) fails Invalid {
    place: "staff[0]",
    problem: :too_large,
  }
}

// Ann's shifts are canceled at noon on the 7th, and she has these rate changes.
fn canceled(listed: Str, changes: [RateChange]) -> Input {
  var given = in_runs([posted(listed), version("07 12:00", "")])
  given.staff[0].rate_changes = copy changes
  given
}

test "the first run that knows of a raise settles what earlier runs paid, and no other does" {
  given = canceled(night, [late("01", 66, each("08 00:00:01", "15 00:00"))])
  expect paid_in(given, "a") == "ann #1 canceled 1h 30.00"
  expect paid_in(given, "b") == "ann #1 canceled 1h 3.00, ann #1 canceled 7h 231.00"
  expect calculate_run(given, "b").people[0].payments.map(payment => payment.rate_paid)
    == [60.0000, none]
  expect (paid_in(given, "c"), shown_in(given, "c")) == ("", "")
}

test "a change that's entered later doesn't split a run, or replace one that begins after it" {
  given = canceled("ann 05 23:00-07:00", [late("01", 63, "20 09:00"), late("06", 66, "10 09:00")])
  expect paid_in(given, "a") == "ann #1 canceled 8h 240.00"
  expect paid_in(given, "b") == "ann #1 canceled 7h 21.00"
  expect paid_in(given, "c") == "ann #1 canceled 1h 1.50"
}

test "a late change that repeats the rate lists nothing again" {
  expect paid_in(canceled(day, [late("01", 60, "10 09:00")]), "b") == ""
}

test "a late cut refuses the run that would take pay back, but not one that's closed" {
  given = canceled(day, [raise("01", 66), late("02", 63, "10 09:00"), late("03", 70, "30 09:00")])
  expect paid_in(given, "a") == "ann #1 canceled 8h 264.00"
  expect calculate_run(given, "b") fails Invalid {
    place: "staff[0].rate_changes[1]",
    problem: :takes_back,
  }
}

test "so does a rate that's corrected downward" {
  given = canceled(day, [raise("01", 66), late("01", 63, "10 09:00")])
  expect paid_in(given, "a") == "ann #1 canceled 8h 264.00"
  expect calculate_run(given, each("b", "c")) fails Invalid {
    place: "staff[0].rate_changes[1]",
    problem: :takes_back,
  }

  expect samples.pay(given) == "ann #1 canceled 8h 252.00"
}

test "the runs after a refused one are refused too, even once the cut is made good" {
  given = canceled(day, [late("01", 50, "10 09:00"), late("02", 66, "16 09:00")])
  expect calculate_run(given, each("b", "c")) fails Invalid {
    place: "staff[0].rate_changes[0]",
    problem: :takes_back,
  }

  expect samples.pay(given) == "ann #1 canceled 8h 264.00"
}

test "a late cut that's made good before the next cutoff takes nothing back" {
  given = canceled(day, [late("01", 50, "10 09:00"), late("02", 66, "11 09:00")])
  expect (paid_in(given, "b"), paid_in(given, "c")) == ("ann #1 canceled 8h 24.00", "")
}

test "a late cut is refused even if the run's other pay would cover it" {
  expect calculate_run(canceled(night, [late("01", 59.9999, "10 09:00")]), "b") fails Invalid {
    place: "staff[0].rate_changes[0]",
    problem: :takes_back,
  }
}

test "a late cut is accepted where no minute's pay falls" {
  expect paid_in(canceled(night, [late("08", 30, "10 09:00")]), "b") == "ann #1 canceled 7h 105.00"
  var given = in_runs([posted(day), version("05 12:00", ""), version("09 12:00", day)])
  (rate, amount): (Rate, Str) = each((30, "24.00"), (22.5, "0.00"))
  given.staff[0].rate_changes = [late("01", rate, "10 09:00")]
  expect paid_in(given, "a") == "ann #1 canceled 8h 72.00"
  expect paid_in(given, "b") == "ann #2 added 8h {amount}"
}
