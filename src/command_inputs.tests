// Builds the inputs for the tests that run the command.
import time
import ./clock_times { Time }
import ./input { Band, Guarantee, Input, PayRun, Person, RateChange, Rest, Version }
import ./samples { hours, posted, version }

// Everyone who has a shift earns 40.00 an hour. The versions are named v1, v2 and so on.
pub fn input_of(versions: [Version]) -> Input {
  var given = samples.sample(versions)
  given.agreement.notice_bands = [
    Band { under: hours(72), moved: 10, canceled: 15, added: 10 },
    Band { under: hours(24), moved: 25, canceled: 50, added: 50 },
  ]
  names = Set.of(versions.flat_map(listed => listed.shifts.map(shift => shift.person)))
  given.staff = names.map(id => Person { id, hourly_rate: 40 })
  for at in 0..versions.size { given.versions[at].id = "v{at + 1}" }
  given
}

// The agreement also has 11h of rest and a weekly guarantee, both at 100%.
pub fn with_rest_and_guarantee(versions: [Version], guaranteed_hours: Int = 0) -> Input {
  var given = input_of(versions)
  period_start = time.Date.of(2027, 3, 1) else panic("it's a date")
  given.agreement.rest = Rest { minimum: hours(11), percent: 100 }
  given.agreement.guarantee = Guarantee { period_start, period_days: 7, percent: 100 }
  given.staff[0].guaranteed_hours = hours(guaranteed_hours)
  given
}

// The runs "a", "b" and "c" are two weeks apart, and Ann has these rate changes.
pub fn with_runs(versions: [Version], rate_changes: [RateChange] = []) -> Input {
  var given = input_of(versions)
  cutoffs = [("a", "03-08"), ("b", "03-22"), ("c", "04-05")]
  given.pay_runs = cutoffs.map(((id, day)) => PayRun { id, cutoff: time_of("2027-{day}T00:00") })
  given.staff[0].rate_changes = copy rate_changes
  given
}

// Ann's day shift on the 3rd is canceled with 19h notice.
pub fn one_cancellation(rate_changes: [RateChange]) -> Input {
  with_runs([posted("ann 03 07:00-15:00"), version("02 12:00", "")], rate_changes)
}

pub fn time_of(text: Str) -> Time { Time.read(text) else panic("a test's time is valid") }
