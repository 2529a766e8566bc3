// Pay runs on small rosters. runs.tests has the generated ones.
import ./change_pay { calculate_run }
import ./input { Input, Invalid, PayRun, Version }
import ./samples { asked, at, in_runs, late, posted, raise, sample, version }

// Lists a run's payments, as in "ann #1 canceled 8h 240.00".
fn paid_in(given: Input, id: Str) -> Text { samples.payments_in(calculate_run(given, id)) }

// Lists the edits that a run shows for Ann, as in "#1 paid, #3 held".
fn shown_in(given: Input, id: Str) -> Text {
  calculate_run(given, id).people[0].edits
    .map(found => "#{found.number} {found.outcome.name}")
    .join(", ")
}

const night: Str = "ann 07 23:00-07:00"
const day: Str = "ann 07 07:00-15:00"

test "a shift is split between runs, each at its own rate" {
  var given = in_runs([posted(night), version("07 12:00", "")])
  given.staff[0].rate_changes = [raise("08", 66)]
  expect paid_in(given, "a") == "ann #1 canceled 1h 30.00"
  expect paid_in(given, "b") == "ann #1 canceled 7h 231.00"
  expect paid_in(given, "c") == ""
  expect shown_in(given, "c") == ""
}

test "a late edit is paid in the next run, less what its minutes have had" {
  given = in_runs([posted(day), version("05 12:00", ""), version("09 12:00", "ann 07 05:00-11:00")])
  expect paid_in(given, "a") == "ann #1 canceled 8h 72.00"
  expect paid_in(given, "b") == "ann #2 added 2h 48.00, ann #2 added 4h 60.00"
  expect shown_in(given, "b") == "#2 paid"
  expect calculate_run(given, "b").people[0].payments.map(payment => payment.percent_paid)
    == [0.00, 15.00]
}

test "a held edit is paid in the next run, unless it's withdrawn" {
  var given = in_runs([posted(day), version("07 23:50", "")])
  expect (paid_in(given, "a"), shown_in(given, "a")) == ("", "#1 held")
  expect paid_in(given, "b") == "ann #1 canceled 8h 240.00"
  given.versions.push(version("08 00:20", day))
  expect (paid_in(given, "a"), shown_in(given, "a")) == ("", "#1 held")
  expect (paid_in(given, "b"), shown_in(given, "b")) == ("", "")
}

test "a request holds an earlier edit, but a colleague's edit doesn't" {
  other = "ann 20 07:00-15:00"
  canceled = [posted(day), version("07 23:20", "")]
  given = in_runs(canceled[..] + [asked(version("07 23:45", other), "ann", other)])
  expect shown_in(given, "a") == "#1 held, #2 held"
  expect shown_in(in_runs(canceled[..] + [version("07 23:45", "bo 20 07:00-15:00")]), "a")
    == "#1 paid"
}

test "pay that a third edit lowers, as in question 12, is held until it has" {
  var given = in_runs([
    posted("ann 10 07:00-15:00"),
    version("11 06:50", "ann 10 03:00-07:00"),
    version("11 07:15", "ann 10 15:00-19:00"),
    version("11 07:40", ""),
  ])
  given.pay_runs[0].cutoff = at(each("11 07:20", "11 07:45", "11 08:09"))
  expect paid_in(given, "a") == ""
  expect paid_in(given, "b") == samples.pay(given)
}

test "a run before the posted roster pays nothing, and lists everyone" {
  given = in_runs([version("09 00:00", day), version("09 12:00", "")])
  expect calculate_run(given, "a").people.map(owed => (owed.total, owed.edits.size))
    == [(0.00, 0), (0.00, 0)]
  expect paid_in(given, "b") == "ann #1 canceled 8h 240.00"
}

test "an unknown run is refused" {
  expect calculate_run(each(sample([posted(day)]), in_runs([posted(day)])), "A") fails Invalid {
    place: "pay_runs",
    problem: :unknown_run,
  }
}

test "what comes after a run is checked too" {
  var given = in_runs([posted(day)])
  given.pay_runs.push(PayRun { id: "b", cutoff: at("31 00:00") })
  expect calculate_run(given, "a") fails Invalid { place: "pay_runs[3].id", .. }
  given.staff[1].rate_changes = [late("30", 61, "14 02:30")]
  expect calculate_run(given, "a") fails Invalid { place: "staff[1].rate_changes[0].entered", .. }
  given.staff[1].rate_changes = [raise("30", 61), raise("29", 62)]
  expect calculate_run(given, "a") fails Invalid { place: "staff[1].rate_changes[1].from", .. }
  given.versions.push(version("30 12:00", "cy 31 07:00-15:00"))
  expect calculate_run(given, "a") fails Invalid { place: "versions[1].shifts[0]", .. }
}

test "a run is refused if what's due by its own cutoff is too large" {
  var given = in_runs([posted(day), version("09 12:00", "")])
  given.agreement.notice_bands[0].canceled = 90_000_000_000_000_000
  expect paid_in(given, "a") == ""
  expect calculate_run(given, each("b", "c")) fails Invalid {
    place: "staff[0]",
    problem: :too_large,
  }
}
