import ./clock_times { Time }
import ./samples { asked, outcomes, pay, posted, sample, version }

const day: Str = "ann 10 07:00-15:00"

// The pay when Ann's day shift is replaced.
fn replaced(published: Str, listed: Str) -> Text {
  pay(sample([posted(day), version(published, listed)]))
}

test replaced {
  "09 12:00", day                  => ""
  "09 12:00", ""                   => "ann #1 canceled 8h 240.00"
  "09 12:00", "ann 10 15:00-23:00" => "ann #1 moved 8h 120.00"
  "09 12:00", "ann 10 09:00-17:00" => "ann #1 moved 2h 30.00"
  "09 12:00", "ann 10 07:00-15:01" => "ann #1 added 1m 0.40"
  "09 12:00", "ann 10 15:00-17:00" => "ann #1 canceled 6h 180.00, ann #1 moved 2h 30.00"
  "09 12:00", "ann 10 09:00-19:00" => "ann #1 added 2h 48.00, ann #1 moved 2h 30.00"
  "09 12:00", "ann 12 07:00-15:00" => "ann #1 canceled 8h 240.00, ann #2 added 8h 48.00"
  "09 12:00", "bo 10 07:00-15:00"  => "ann #1 canceled 8h 240.00, bo #1 added 8h 192.00"
  "07 07:00", ""                   => ""
  "07 07:00:01", ""                => "ann #1 canceled 8h 72.00"
  "09 07:00", ""                   => "ann #1 canceled 8h 72.00"
  "09 07:01", ""                   => "ann #1 canceled 8h 240.00"
  "09 08:00", "ann 10 07:00-16:00" => "ann #1 added 1h 24.00"
  "09 12:00", "ann 11 07:00-15:00" => "ann #1 moved 8h 120.00"
  "08 12:00", "ann 09 07:00-15:00" => "ann #1 moved 8h 120.00"
  "12 12:00", "ann 10 07:00-16:00" => "ann #1 added 1h 24.00"
}

fn swap_asked_by(by: Str) -> Input {
  before = "ann 10 07:00-15:00, bo 10 15:00-23:00"
  after = "bo 10 07:00-15:00, ann 10 15:00-23:00"
  sample([posted(before), asked(version("09 20:00", after), by, "{before}, {after}")])
}

test "a swap earns nothing for whoever asked for it" {
  expect pay(swap_asked_by("ann bo")) == ""
  expect pay(swap_asked_by("ann")) == "bo #1 moved 8h 120.00"
  expect pay(swap_asked_by("employer")) == "ann #1 moved 8h 120.00, bo #1 moved 8h 120.00"
}

test "a request doesn't excuse the employer's edit in the same version" {
  given = sample([posted(day), asked(version("09 20:00", "ann 10 15:00-23:00"), "ann", day)])
  expect pay(given) == "ann #2 added 8h 192.00"
  expect outcomes(given) == "cancellation requested, addition paid"
}

test "a minute that changes twice is paid once, at the higher premium" {
  given = sample([posted(day), version("08 12:00", ""), version("09 12:00", "ann 10 07:00-11:00")])
  expect pay(given) == "ann #1 canceled 4h 36.00, ann #2 added 4h 96.00"
}

test "putting a shift back doesn't erase its cancellation" {
  given = sample([posted(day), version("09 12:00", ""), version("09 14:00", day)])
  expect pay(given) == "ann #1 canceled 8h 240.00"
  expect outcomes(given) == "cancellation paid, addition no_premium"
}

test "everyone is listed, even if nothing is owed" {
  expect calculate(sample([posted(day)])).people.map(owed => owed.total) == [0.00, 0.00]
  expect outcomes(sample([posted(day), version("02 12:00", "")])) == "cancellation enough_notice"
}

test "no roster, an unknown zone and an impossible amount are refused" {
  expect calculate(sample([])) fails Invalid { place: "versions", problem: :no_versions }
  var given = sample([posted(day), version("09 12:00", "")])
  given.agreement.notice_bands[0].canceled = 90_000_000_000_000_000
  expect calculate(given) fails Invalid { place: "staff[0]", problem: :too_large }
  given.agreement.time_zone = "Toronto"
  expect calculate(given) fails Invalid { problem: :unknown_zone, .. }
}

test "totals that only overflow together are refused" {
  var given = sample([posted("{day}, bo 10 07:00-15:00"), version("09 12:00", "")])
  given.agreement.notice_bands[0].canceled = 1_000
  for edit person in given.staff { person.hourly_rate = 900_000_000_000_000 }
  expect calculate(given) fails Invalid { place: "staff[1]", problem: :too_large }
}

fn one_shift(start: Str, end: Str) -> Version {
  [from, to] = [start, end].filter_map(text => Time.read("2027-{text}")) else panic("they're times")
  Version { ..posted(""), shifts: [input.Shift { person: "ann", start: from, end: to }] }
}

// The samples' agreement leaves out `longest_shift`.
fn is_too_long(start: Str, end: Str) -> Bool {
  _ = calculate(sample([one_shift(start, end)])) catch Invalid { problem: :long_shift, .. } {
    return true
  }

  false
}

// The clocks go forward on March 14, and back on November 7.
test is_too_long {
  "03-03T07:00", "03-04T13:00" => false
  "03-03T07:00", "03-04T13:01" => true
  "03-13T07:00", "03-14T14:00" => false
  "03-13T07:00", "03-14T14:01" => true
  "11-06T07:00", "11-07T12:00" => false
  "11-06T07:00", "11-07T13:00" => true
}

test "shifts that touch are measured alone" {
  expect calculate(sample([posted("ann 10 07:00-07:00, ann 11 07:00-07:00")])) succeeds
}

test "a hospital with weekend call can allow a longer shift" {
  var given = sample([one_shift("03-05T16:00", "03-08T08:00"), version("03 16:00", "")])
  expect calculate(given) fails Invalid { place: "versions[0].shifts[0]", problem: :long_shift }
  given.agreement.longest_shift = samples.hours(64)
  expect pay(given) == "ann #1 canceled 64h 576.00"
}
