// These tests run the real main on a simulated machine.
import time
import server/scenarios { CommandResult, run_command }
import ./clock_times { Time }
import ./input { Guarantee, Input, PayRun, Person, RateChange, Rest, Shift, Version }
import ./samples { asked, hours, late, posted, raise, version }
import ./statement { Statement }

const ward: Str = embed "../examples/ward.json"
const ward_report: Str = embed "../examples/ward.txt"

fn with_tool(scene: fn()) {
  scenarios.run(main, autostart: false, files: [("ward", ward)], scene)
}

test "the example's report, from a file or from standard input" with scenarios {
  with_tool(() => {
    expect run_command("ward") == CommandResult { stdout: ward_report }
    expect run_command("-", input: ward) == CommandResult { stdout: ward_report }
  })
}

test "the JSON is the library's whole statement" with scenarios {
  with_tool(() => {
    printed = json.decode_strict<Statement>(run_command("ward --json").stdout)
    expect printed == change_pay.calculate(input.parse(ward))
  })
}

fn refused(exit_code: u8, message: Str) -> CommandResult {
  CommandResult { exit_code, stderr: "change-pay: {message}\n" }
}

test "input that's refused prints where and why, and no pay" with scenarios {
  with_tool(() => {
    expect run_command("x") == refused(2, `"x": no such file or folder`)
    expect run_command("-", input: ward.replace(`"person": "cy"`, `"person": "Cy"`))
      == refused(1, "versions[0].shifts[5]: this person isn't in the staff list")
    expect run_command("-", input: ward.replace("48.00", "-48.00"))
      == refused(1, `"staff[0].hourly_rate": can't be negative`)
    expect run_command(each("-", "- --json"), input: ward.replace(`"16h"`, `"7h59m"`)) == refused(
      1,
      "versions[0].shifts[0]: this shift is longer than the agreement's longest_shift",
    )
  })
}

// Everyone who has a shift earns 40.00 an hour. The versions are named v1, v2 and so on.
fn input_of(versions: [Version]) -> Input {
  var given = samples.sample(versions)
  given.agreement.notice_bands = [
    input.Band { under: hours(72), moved: 10, canceled: 15, added: 10 },
    input.Band { under: hours(24), moved: 25, canceled: 50, added: 50 },
  ]
  names = Set.of(versions.flat_map(listed => listed.shifts.map(shift => shift.person)))
  given.staff = names.map(id => Person { id, hourly_rate: 40 })
  for at in 0..versions.size { given.versions[at].id = "v{at + 1}" }
  given
}

// The agreement also has 11h of rest and a weekly guarantee, both at 100%.
fn with_rest_and_guarantee(versions: [Version], guaranteed_hours: Int = 0) -> Input {
  var given = input_of(versions)
  period_start = time.Date.of(2027, 3, 1) else panic("it's a date")
  given.agreement.rest = Rest { minimum: hours(11), percent: 100 }
  given.agreement.guarantee = Guarantee { period_start, period_days: 7, percent: 100 }
  given.staff[0].guaranteed_hours = hours(guaranteed_hours)
  given
}

// The runs "a", "b" and "c" are two weeks apart, and Ann has these rate changes.
fn with_runs(versions: [Version], rate_changes: [RateChange] = []) -> Input {
  var given = input_of(versions)
  cutoffs = [("a", "03-08"), ("b", "03-22"), ("c", "04-05")]
  given.pay_runs = cutoffs.map(((id, day)) => PayRun { id, cutoff: time_of("2027-{day}T00:00") })
  given.staff[0].rate_changes = copy rate_changes
  given
}

fn time_of(text: Str) -> Time { Time.read(text) else panic("a test's time is valid") }

fn expect_result(command: Str, source: Str, expected: CommandResult) {
  with_tool(() => { expect run_command(command, input: source) == expected })
}

fn expect_report(given: Input, printed: Str) {
  expect_result("-", json.encode(given), CommandResult { stdout: "{printed}\n" })
}

fn expect_run(given: Input, id: Str, printed: Str) {
  expect_result("- --run {id}", json.encode(given), CommandResult { stdout: "{printed}\n" })
}

test "the report when half of a canceled shift is put back" with scenarios {
  given = input_of([
    posted("ann 03 07:00-15:00"),
    version("02 06:50", ""),
    version("02 07:10", "ann 03 07:00-11:00"),
  ])
  expect_report(given, """
    ann: 24.00
      #1  v2  cancellation  2027-03-03 07:00-15:00  paid
      #2  v3  addition      2027-03-03 07:00-11:00  paid
      for #1, #2  24.00  canceled  4h at 15%  24h10m notice  2027-03-03 11:00-15:00

    Total: 24.00
    """)
}

test "the report when an added shift is trimmed" with scenarios {
  given = input_of([
    posted(""),
    version("02 06:50", "ann 05 07:00-19:00"),
    version("02 07:10", "ann 05 07:00-15:00"),
  ])
  expect_report(given, """
    ann: 0.00
      #1  v2  addition  2027-03-05 07:00-19:00                            enough notice
      #2  v3  move      2027-03-05 07:00-19:00 to 2027-03-05 07:00-15:00  enough notice

    Total: 0.00
    """)
}

test "the report when a moved shift's new times are canceled" with scenarios {
  given = input_of([
    posted("ann 03 07:00-15:00"),
    version("02 06:50", "ann 03 15:00-23:00"),
    version("02 07:10", ""),
  ])
  expect_report(given, """
    ann: 48.00
      #1  v2  move          2027-03-03 07:00-15:00 to 2027-03-03 15:00-23:00  paid
      #2  v3  cancellation  2027-03-03 15:00-23:00                            paid
      for #1, #2  48.00  canceled  8h at 15%  24h10m notice  2027-03-03 07:00-15:00

    Total: 48.00
    """)
}

test "the report when a correction changes another minute" with scenarios {
  given = input_of([
    posted("ann 03 07:00-15:00"),
    version("02 06:50", "ann 03 16:00-00:00"),
    version("02 07:10", "ann 03 15:00-23:00"),
  ])
  expect_report(given, """
    ann: 80.00
      #1  v2  move  2027-03-03 07:00-15:00 to 2027-03-03 16:00-00:00  paid
      #2  v3  move  2027-03-03 16:00-00:00 to 2027-03-03 15:00-23:00  paid
      for #1, #2  80.00  moved  8h at 25%  23h50m notice  2027-03-03 15:00-23:00

    Total: 80.00
    """)
}

test "the report when half of a day off is put back" with scenarios {
  given = input_of([
    posted("ann 03 07:00-15:00"),
    asked(version("02 12:00", ""), "ann", "ann 03 07:00-15:00"),
    version("02 12:10", "ann 03 07:00-11:00"),
  ])
  expect_report(given, """
    ann: 0.00
      #1  v2  cancellation  2027-03-03 07:00-15:00  asked for (by ann)
      #2  v3  addition      2027-03-03 07:00-11:00  corrects an earlier edit

    Total: 0.00
    """)
}

test "the report when weekend call is canceled" with scenarios {
  var given = input_of([posted("ann 05 16:00-08:00"), version("03 16:00", "")])
  given.agreement.longest_shift = hours(64)
  given.versions[0].shifts[0].end = samples.at("08 08:00")
  expect_report(given, """
    ann: 384.00
      #1  v2  cancellation  2027-03-05 16:00-2027-03-08 08:00  paid
      for #1  384.00  canceled  64h at 15%  48h notice  2027-03-05 16:00-2027-03-08 08:00

    Total: 384.00
    """)
}

test "with no longest_shift, a wrong year is refused, and so is 30h and a clock change"
    with scenarios {
  var given = input_of([posted("ann 01 07:00-15:00"), version("02 12:00", "ann 03 07:00-15:00")])
  (at, start, end) =
    each((0, "2027-03-03T23:00", "2028-03-04T07:00"), (1, "2027-11-06T07:00", "2027-11-07T13:00"))
  given.versions[at].shifts.push(Shift { person: "ann", start: time_of(start), end: time_of(end) })

  // An Input always has this field, so only its JSON can leave it out.
  source = json.encode(given).replace(`,"longest_shift":"30h"`, "")
  expect not source.contains("longest_shift")
  problem = "this shift is longer than the agreement's longest_shift"
  expect_result("-", source, refused(1, "versions[{at}].shifts[1]: {problem}"))
}

test "the report when a raise begins during a canceled night" with scenarios {
  var given = input_of([posted("ann 07 23:00-07:00"), version("07 12:00", "")])
  given.staff[0].rate_changes = [raise("08", 44)]
  expect_report(given, """
    ann: 174.00
      #1  v2  cancellation  2027-03-07 23:00-07:00  paid
      for #1   20.00  canceled  1h at 50%  11h notice  2027-03-07 23:00-00:00
      for #1  154.00  canceled  7h at 50%  11h notice  2027-03-08 00:00-07:00

    Total: 174.00
    """)
}

test "rate changes that are out of order or negative are refused" with scenarios {
  var given = input_of([posted("ann 03 07:00-15:00")])
  given.staff[0].rate_changes = [raise("31", 44)]
  expect_result(
    "-",
    json.encode(given).replace("44.0000", "-44"),
    refused(1, `"staff[0].rate_changes[0].hourly_rate": can't be negative`),
  )

  given.staff[0].rate_changes.push(raise("08", 42))
  expect_result(
    "-",
    json.encode(given),
    refused(1, "staff[0].rate_changes[1].from: this has to be later than the one before it"),
  )
}

fn topped_up() -> Input {
  later = "ann 07 23:00-07:00, ann 09 07:00-15:00"
  with_runs([
    posted("ann 03 07:00-15:00, {later}"),
    version("01 07:00", later),
    version("07 12:00", ""),
    version("08 09:00", "ann 03 07:00-15:00"),
  ])
}

test "two runs split a night, and the second tops up an old shift" with scenarios {
  expect_run(
    topped_up(),
    "a",
    """
      Run a: up to 2027-03-08 00:00

      ann: 68.00
        #1  v2  cancellation  2027-03-03 07:00-15:00  paid
        #2  v3  cancellation  2027-03-07 23:00-07:00  paid
        for #1  48.00  canceled  8h at 15%  48h notice  2027-03-03 07:00-15:00
        for #2  20.00  canceled  1h at 50%  11h notice  2027-03-07 23:00-00:00

      Total: 68.00
      """,
  )
  expect_run(
    topped_up(),
    "b",
    """
      Run b: up to 2027-03-22 00:00

      ann: 300.00
        #2  v3  cancellation  2027-03-07 23:00-07:00  paid
        #3  v3  cancellation  2027-03-09 07:00-15:00  paid
        #4  v4  addition      2027-03-03 07:00-15:00  paid
        for #2  140.00  canceled  7h at 50%           11h notice  2027-03-08 00:00-07:00
        for #3   48.00  canceled  8h at 15%           43h notice  2027-03-09 07:00-15:00
        for #4  112.00  added     8h at 50% less 15%  no notice   2027-03-03 07:00-15:00

      Total: 300.00
      """,
  )
}

test "a run holds Ann's edits while one is in its window, and pays Bo's" with scenarios {
  (short, evening) = ("ann 07 07:00-13:00", "ann 07 19:00-23:00")
  given = with_runs([
    posted("ann 07 07:00-15:00, {evening}, bo 07 15:00-23:00"),
    version("07 23:20", "{short}, {evening}, bo 07 15:00-23:00"),
    version("07 23:30", "{short}, {evening}, bo 07 15:00-23:30"),
    version("07 23:45", "{short}, bo 07 15:00-23:30"),
    version("08 00:10", "{short}, {evening}, bo 07 15:00-23:30"),
  ])
  expect_run(
    given,
    "a",
    """
      Run a: up to 2027-03-08 00:00

      ann: 0.00
        #1  v2  move          2027-03-07 07:00-15:00 to 2027-03-07 07:00-13:00  held
        #2  v4  cancellation  2027-03-07 19:00-23:00                            held

      bo: 10.00
        #1  v3  move  2027-03-07 15:00-23:00 to 2027-03-07 15:00-23:30  paid
        for #1  10.00  added  30m at 50%  no notice  2027-03-07 23:00-23:30

      Total: 10.00
      """,
  )
  expect_run(
    given,
    "b",
    """
      Run b: up to 2027-03-22 00:00

      ann: 40.00
        #1  v2  move  2027-03-07 07:00-15:00 to 2027-03-07 07:00-13:00  paid
        for #1  40.00  canceled  2h at 50%  no notice  2027-03-07 13:00-15:00

      Total: 40.00
      """,
  )
}

test "a half cent that one run rounded up isn't paid again by the next" with scenarios {
  var given = with_runs([
    posted("ann 03 07:00-15:00, ann 10 07:00-15:00"),
    version("02 12:00", "ann 03 08:00-16:00, ann 10 07:00-15:00"),
    version("09 12:00", "ann 03 08:00-16:00, ann 10 08:00-16:00"),
  ])
  given.staff[0].hourly_rate = 42.5
  expect_run(
    given,
    "b",
    """
      Run b: up to 2027-03-22 00:00

      ann: 10.62
        #2  v3  move  2027-03-10 07:00-15:00 to 2027-03-10 08:00-16:00  paid
        for #2  10.62  moved  1h at 25%  19h notice  2027-03-10 15:00-16:00

      Total: 10.62
      """,
  )
}

test "a run's JSON adds four fields, which the whole statement's doesn't have" with scenarios {
  source = json.encode(topped_up())
  with_tool(() => {
    printed = run_command("- --run b --json", input: source).stdout
    expect json.decode_strict<Statement>(printed)
      == change_pay.calculate_run(input.parse(source), "b")
    whole = run_command("- --json", input: source).stdout
    for (name, value) in [
      ("run", `"b"`),
      ("cutoff", `"2027-03-22T04:00:00.000Z"`),
      ("hourly_rate", "40.0000"),
      ("percent_paid", "0.00"),
      ("percent_paid", "15.00"),
    ] {
      expect printed.contains("\"{name}\": {value},")
      expect not whole.contains(name)
    }
  })
}

test "an unknown run is refused, and so is a bad cutoff, whichever run is asked for"
    with scenarios {
  var given = with_runs([posted("ann 03 07:00-15:00")])
  expect_result(
    "- --run d",
    json.encode(given),
    refused(1, "pay_runs: there's no run with this id"),
  )

  given.pay_runs[1].cutoff = time_of("2027-03-08T05:00Z")
  expect_result(
    each("- --run a", "-"),
    json.encode(given),
    refused(1, "pay_runs[1].cutoff: this has to be later than the one before it"),
  )
}

// Ann's day shift on the 3rd is canceled with 19h notice.
fn one_cancellation(rate_changes: [RateChange]) -> Input {
  with_runs([posted("ann 03 07:00-15:00"), version("02 12:00", "")], rate_changes)
}

test "a late raise and a top-up are in one payment, and the closed run isn't split" with scenarios {
  night = "ann 03 19:00-07:00"
  given = with_runs(
    [posted(night), version("01 12:00", ""), version("09 12:00", night)],
    [late("04", 41.125, "22 00:00")],
  )
  expect_run(
    given,
    "a",
    """
      Run a: up to 2027-03-08 00:00

      ann: 72.00
        #1  v2  cancellation  2027-03-03 19:00-07:00  paid
        for #1  72.00  canceled  12h at 15%  55h notice  2027-03-03 19:00-07:00

      Total: 72.00
      """,
  )
  expect_run(
    given,
    "b",
    """
      Run b: up to 2027-03-22 00:00

      ann: 171.94
        #2  v3  addition  2027-03-03 19:00-07:00  paid
        for #2   70.00  added  5h at 50% less 15%                     no notice  2027-03-03 19:00-00:00
        for #2  101.94  added  7h at 50% of 41.125 less 15% of 40.00  no notice  2027-03-04 00:00-07:00

      Total: 171.94
      """,
  )

  expect_report(given, """
    ann: 243.94
      #1  v2  cancellation  2027-03-03 19:00-07:00  no further premium
      #2  v3  addition      2027-03-03 19:00-07:00  paid
      for #2  100.00  added  5h at 50%  no notice  2027-03-03 19:00-00:00
      for #2  143.94  added  7h at 50%  no notice  2027-03-04 00:00-07:00

    Total: 243.94
    """)
}

test "back pay has its usual place among a run's payments" with scenarios {
  given = with_runs(
    [
      posted("ann 03 07:00-15:00, ann 10 07:00-15:00"),
      version("02 12:00", "ann 10 07:00-15:00"),
      version("09 12:00", ""),
    ],
    [late("01", 42, "10 09:00")],
  )
  expect_run(
    given,
    "b",
    """
      Run b: up to 2027-03-22 00:00

      ann: 176.00
        #1  v2  cancellation  2027-03-03 07:00-15:00  paid
        #2  v3  cancellation  2027-03-10 07:00-15:00  paid
        for #1    8.00  canceled  8h at 50% of 42.00 less 50% of 40.00  19h notice  2027-03-03 07:00-15:00
        for #2  168.00  canceled  8h at 50%                             19h notice  2027-03-10 07:00-15:00

      Total: 176.00
      """,
  )
}

test "a second late raise is paid less the first" with scenarios {
  given = one_cancellation([late("01", 42, "10 09:00"), late("02", 43, "22 00:01")])
  expect_run(
    given,
    "c",
    """
      Run c: up to 2027-04-05 00:00

      ann: 4.00
        #1  v2  cancellation  2027-03-03 07:00-15:00  paid
        for #1  4.00  canceled  8h at 50% of 43.00 less 50% of 42.00  19h notice  2027-03-03 07:00-15:00

      Total: 4.00
      """,
  )
}

test "in the JSON, only back pay has rate_paid, after hourly_rate" with scenarios {
  source = json.encode(one_cancellation([late("01", 42, "10 09:00")]))
  shift = `{"start":"2027-03-03T12:00:00.000Z","end":"2027-03-03T20:00:00.000Z"}`
  expected = `{"time_zone":"America/Toronto","run":"b","cutoff":"2027-03-22T04:00:00.000Z",`
    + `"total":8.00,"people":[{"person":"ann","total":8.00,`
    + `"edits":[{"number":1,"version":"v2","kind":"cancellation","before":`
    + shift
    + `,"requested_by":[],"outcome":"paid"}],`
    + `"payments":[{"edits":[1],"notice_minutes":1140,"premium":"canceled","percent":50.00,`
    + `"percent_paid":50.00,"hourly_rate":42.0000,"rate_paid":40.0000,"minutes":480,`
    + `"times":[`
    + shift
    + `],"amount":8.00}]}]}`
  with_tool(() => {
    expect run_command("- --run b --json", input: source)
      == CommandResult { stdout: "{json.pretty(expected)}\n" }
    other = run_command(each("- --run a --json", "- --json"), input: source).stdout
    expect other.contains("amount") and not other.contains("rate_paid")
  })
}

const takes_back: Str = "this lowers pay that an earlier run has paid, and no run takes money back"

test "an unclear time of entry is refused, and so is a run that would take pay back"
    with scenarios {
  unclear = "a clock change skips or repeats this time, so it needs an offset"
  expect_result(
    "-",
    json.encode(one_cancellation([late("01", 42, "14 02:30")])),
    refused(1, "staff[0].rate_changes[0].entered: {unclear}"),
  )
  expect_result(
    "- --run b",
    json.encode(one_cancellation([late("01", 38, "10 09:00")])),
    refused(1, "staff[0].rate_changes[0]: {takes_back}"),
  )
}

test "days that become nights are two moves, though a night runs into the next day's handover"
    with scenarios {
  given = input_of([
    posted("ann 02 07:00-15:30, ann 03 07:00-15:30"),
    version("01 12:00", "ann 02 23:00-07:30, ann 03 23:00-07:30"),
  ])
  expect_report(given, """
    ann: 114.00
      #1  v2  move  2027-03-02 07:00-15:30 to 2027-03-02 23:00-07:30  paid
      #2  v2  move  2027-03-03 07:00-15:30 to 2027-03-03 23:00-07:30  paid
      for #1  80.00  moved  8h at 25%     19h notice  2027-03-02 23:00-07:00
      for #2  34.00  moved  8h30m at 10%  43h notice  2027-03-03 23:00-07:30

    Total: 114.00
    """)
}

test "so are nights that become days, with a handover of a whole hour" with scenarios {
  given = input_of([
    posted("ann 02 23:00-08:00, ann 03 23:00-08:00"),
    version("01 12:00", "ann 02 07:00-16:00, ann 03 07:00-16:00"),
  ])
  expect_report(given, """
    ann: 122.00
      #1  v2  move  2027-03-02 23:00-08:00 to 2027-03-02 07:00-16:00  paid
      #2  v2  move  2027-03-03 23:00-08:00 to 2027-03-03 07:00-16:00  paid
      for #1  90.00  moved  9h at 25%  19h notice  2027-03-02 07:00-16:00
      for #2  32.00  moved  8h at 10%  43h notice  2027-03-03 08:00-16:00

    Total: 122.00
    """)
}

test "a rate that's corrected leaves the closed run as it was, and the next pays the rest"
    with scenarios {
  given = one_cancellation([raise("01", 41), late("01", 42, "10 09:00")])
  expect_run(
    given,
    "a",
    """
      Run a: up to 2027-03-08 00:00

      ann: 164.00
        #1  v2  cancellation  2027-03-03 07:00-15:00  paid
        for #1  164.00  canceled  8h at 50%  19h notice  2027-03-03 07:00-15:00

      Total: 164.00
      """,
  )
  expect_run(
    given,
    "b",
    """
      Run b: up to 2027-03-22 00:00

      ann: 4.00
        #1  v2  cancellation  2027-03-03 07:00-15:00  paid
        for #1  4.00  canceled  8h at 50% of 42.00 less 50% of 41.00  19h notice  2027-03-03 07:00-15:00

      Total: 4.00
      """,
  )
}

test "Wednesday's guarantee stays while Friday is corrected twice" with scenarios {
  versions = [
    posted("ann 03 07:00-15:00, ann 05 07:00-15:00"),
    version("01 12:00", "ann 05 15:00-23:00"),
    version("01 12:25", "ann 05 23:00-07:00"),
    version("01 12:50", "ann 05 07:00-15:00"),
  ]
  given = with_rest_and_guarantee(versions, guaranteed_hours: 16)
  expect_report(given, """
    ann: 320.00
      #1  v2  cancellation  2027-03-03 07:00-15:00                            paid
      #2  v2  move          2027-03-05 07:00-15:00 to 2027-03-05 15:00-23:00  enough notice
      #3  v3  move          2027-03-05 15:00-23:00 to 2027-03-05 23:00-07:00  enough notice
      #4  v4  move          2027-03-05 23:00-07:00 to 2027-03-05 07:00-15:00  enough notice
      for #1  320.00  guarantee  8h at 100%  43h notice  2027-03-03 07:00-15:00

    Total: 320.00
    """)
}

test "and when Friday is put on Sunday by mistake" {
  versions = [
    posted("ann 03 07:00-15:00, ann 05 07:00-15:00"),
    version("01 12:00", "ann 07 07:00-15:00"),
    version("01 12:10", "ann 05 15:00-23:00"),
  ]
  given = with_rest_and_guarantee(versions, guaranteed_hours: 16)
  expect change_pay.calculate(given).total == 320.00
}

test "a move to the wrong day that's corrected in time is one move" with scenarios {
  given = with_rest_and_guarantee([
    posted("ann 03 07:00-15:00"),
    version("01 12:00", "ann 04 07:00-15:00"),
    version("01 12:10", "ann 02 07:00-15:00"),
  ])
  expect_report(given, """
    ann: 80.00
      #1  v2  move          2027-03-03 07:00-15:00 to 2027-03-04 07:00-15:00  paid
      #2  v3  addition      2027-03-02 07:00-15:00                            paid
      #3  v3  cancellation  2027-03-04 07:00-15:00                            paid
      for #1, #2, #3  80.00  moved  8h at 25%  18h50m notice  2027-03-02 07:00-15:00

    Total: 80.00
    """)
}

test "and so is one whose wrong day was out of the first shift's reach" {
  given = with_rest_and_guarantee([
    posted("ann 02 07:00-15:00"),
    version("01 12:00", "ann 03 15:00-23:00"),
    version("01 12:10", "ann 02 15:00-23:00"),
  ])
  expect change_pay.calculate(given).total == 80.00
}

test "a corrected shift loses no rest to a shift that moved in the same version" with scenarios {
  given = with_rest_and_guarantee([
    posted("ann 02 15:00-23:00"),
    version("01 12:00", "ann 02 15:00-23:00, ann 03 11:00-19:00"),
    version("01 12:10", "ann 02 07:00-15:00, ann 03 07:00-15:00"),
  ])
  expect_report(given, """
    ann: 112.00
      #1  v2  addition  2027-03-03 11:00-19:00                            paid
      #2  v3  move      2027-03-02 15:00-23:00 to 2027-03-02 07:00-15:00  paid
      #3  v3  move      2027-03-03 11:00-19:00 to 2027-03-03 07:00-15:00  paid
      for #1, #3  32.00  added  8h at 10%  42h50m notice  2027-03-03 07:00-15:00
      for #2      80.00  moved  8h at 25%  18h50m notice  2027-03-02 07:00-15:00

    Total: 112.00
    """)
}

test "but it does to one that was asked for in that version" with scenarios {
  evening = "ann 02 15:00-23:00"
  given = with_rest_and_guarantee([
    posted(""),
    version("01 12:00", "ann 03 11:00-19:00"),
    asked(version("01 12:10", "{evening}, ann 03 07:00-15:00"), "ann", evening),
  ])
  expect_report(given, """
    ann: 140.00
      #1  v2  addition  2027-03-03 11:00-19:00                            paid
      #2  v3  addition  2027-03-02 15:00-23:00                            asked for (by ann)
      #3  v3  move      2027-03-03 11:00-19:00 to 2027-03-03 07:00-15:00  paid
      for #1, #3  120.00  lost rest  3h at 100%  42h50m notice  2027-03-03 07:00-10:00
      for #1, #3   20.00  added      5h at 10%   42h50m notice  2027-03-03 10:00-15:00

    Total: 140.00
    """)
}
