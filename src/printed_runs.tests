// Checks pay runs as the command prints them: cutoffs, top-ups, back pay, and then their JSON.
import json
import server/scenarios { CommandResult, run_command }
import ./change_pay
import ./command_inputs { one_cancellation, with_runs }
import ./input { Input }
import ./main { expect_report, expect_run, with_tool }
import ./samples { late, posted, raise, version }
import ./statement { Statement }

test "a run holds Ann's edits while one is in its window, and pays Bo's" with scenarios {
  (short, evening) = ("ann 07 07:00-13:00", "ann 07 19:00-23:00")
  given = with_runs([
    posted("ann 07 07:00-15:00, {evening}, bo 07 15:00-23:00"),
    version("07 23:20", "{short}, {evening}, bo 07 15:00-23:00"),
    version("07 23:30", "{short}, {evening}, bo 07 15:00-23:30"),
    version("07 23:45", "{short}, bo 07 15:00-23:30"),
    version("08 00:10", "{short}, {evening}, bo 07 15:00-23:30"),
  ])
  expect_run(
    given,
    "a",
    """
      Run a: up to 2027-03-08 00:00

      ann: 0.00
        #1  v2  move          2027-03-07 07:00-15:00 to 2027-03-07 07:00-13:00  held
        #2  v4  cancellation  2027-03-07 19:00-23:00                            held

      bo: 10.00
        #1  v3  move  2027-03-07 15:00-23:00 to 2027-03-07 15:00-23:30  paid
        for #1  10.00  added  30m at 50%  no notice  2027-03-07 23:00-23:30

      Total: 10.00
      """,
  )
  expect_run(
    given,
    "b",
    """
      Run b: up to 2027-03-22 00:00

      ann: 40.00
        #1  v2  move  2027-03-07 07:00-15:00 to 2027-03-07 07:00-13:00  paid
        for #1  40.00  canceled  2h at 50%  no notice  2027-03-07 13:00-15:00

      Total: 40.00
      """,
  )
}

test "a half cent that one run rounded up isn't paid again by the next" with scenarios {
  var given = with_runs([
    posted("ann 03 07:00-15:00, ann 10 07:00-15:00"),
    version("02 12:00", "ann 03 08:00-16:00, ann 10 07:00-15:00"),
    version("09 12:00", "ann 03 08:00-16:00, ann 10 08:00-16:00"),
  ])
  given.staff[0].hourly_rate = 42.5
  expect_run(
    given,
    "b",
    """
      Run b: up to 2027-03-22 00:00

      ann: 10.62
        #2  v3  move  2027-03-10 07:00-15:00 to 2027-03-10 08:00-16:00  paid
        for #2  10.62  moved  1h at 25%  19h notice  2027-03-10 15:00-16:00

      Total: 10.62
      """,
  )
}

fn topped_up() -> Input {
  later = "ann 07 23:00-07:00, ann 09 07:00-15:00"
  with_runs([
    posted("ann 03 07:00-15:00, {later}"),
    version("01 07:00", later),
    version("07 12:00", ""),
    version("08 09:00", "ann 03 07:00-15:00"),
  ])
}

test "two runs split a night, and the second tops up an old shift" with scenarios {
  expect_run(
    topped_up(),
    "a",
    """
      Run a: up to 2027-03-08 00:00

      ann: 68.00
        #1  v2  cancellation  2027-03-03 07:00-15:00  paid
        #2  v3  cancellation  2027-03-07 23:00-07:00  paid
        for #1  48.00  canceled  8h at 15%  48h notice  2027-03-03 07:00-15:00
        for #2  20.00  canceled  1h at 50%  11h notice  2027-03-07 23:00-00:00

      Total: 68.00
      """,
  )
  expect_run(
    topped_up(),
    "b",
    """
      Run b: up to 2027-03-22 00:00

      ann: 300.00
        #2  v3  cancellation  2027-03-07 23:00-07:00  paid
        #3  v3  cancellation  2027-03-09 07:00-15:00  paid
        #4  v4  addition      2027-03-03 07:00-15:00  paid
        for #2  140.00  canceled  7h at 50%           11h notice  2027-03-08 00:00-07:00
        for #3   48.00  canceled  8h at 15%           43h notice  2027-03-09 07:00-15:00
        for #4  112.00  added     8h at 50% less 15%  no notice   2027-03-03 07:00-15:00

      Total: 300.00
      """,
  )
}

test "back pay has its usual place among a run's payments" with scenarios {
  given = with_runs(
    [
      posted("ann 03 07:00-15:00, ann 10 07:00-15:00"),
      version("02 12:00", "ann 10 07:00-15:00"),
      version("09 12:00", ""),
    ],
    [late("01", 42, "10 09:00")],
  )
  expect_run(
    given,
    "b",
    """
      Run b: up to 2027-03-22 00:00

      ann: 176.00
        #1  v2  cancellation  2027-03-03 07:00-15:00  paid
        #2  v3  cancellation  2027-03-10 07:00-15:00  paid
        for #1    8.00  canceled  8h at 50% of 42.00 less 50% of 40.00  19h notice  2027-03-03 07:00-15:00
        for #2  168.00  canceled  8h at 50%                             19h notice  2027-03-10 07:00-15:00

      Total: 176.00
      """,
  )
}

test "a late raise and a top-up are in one payment, and the closed run isn't split" with scenarios {
  night = "ann 03 19:00-07:00"
  given = with_runs(
    [posted(night), version("01 12:00", ""), version("09 12:00", night)],
    [late("04", 41.125, "22 00:00")],
  )
  expect_run(
    given,
    "a",
    """
      Run a: up to 2027-03-08 00:00

      ann: 72.00
        #1  v2  cancellation  2027-03-03 19:00-07:00  paid
        for #1  72.00  canceled  12h at 15%  55h notice  2027-03-03 19:00-07:00

      Total: 72.00
      """,
  )
  expect_run(
    given,
    "b",
    """
      Run b: up to 2027-03-22 00:00

      ann: 171.94
        #2  v3  addition  2027-03-03 19:00-07:00  paid
        for #2   70.00  added  5h at 50% less 15%                     no notice  2027-03-03 19:00-00:00
        for #2  101.94  added  7h at 50% of 41.125 less 15% of 40.00  no notice  2027-03-04 00:00-07:00

      Total: 171.94
      """,
  )

  expect_report(given, """
    ann: 243.94
      #1  v2  cancellation  2027-03-03 19:00-07:00  no further premium
      #2  v3  addition      2027-03-03 19:00-07:00  paid
      for #2  100.00  added  5h at 50%  no notice  2027-03-03 19:00-00:00
      for #2  143.94  added  7h at 50%  no notice  2027-03-04 00:00-07:00

    Total: 243.94
    """)
}

test "a second late raise is paid less the first" with scenarios {
  given = one_cancellation([late("01", 42, "10 09:00"), late("02", 43, "22 00:01")])
  expect_run(
    given,
    "c",
    """
      Run c: up to 2027-04-05 00:00

      ann: 4.00
        #1  v2  cancellation  2027-03-03 07:00-15:00  paid
        for #1  4.00  canceled  8h at 50% of 43.00 less 50% of 42.00  19h notice  2027-03-03 07:00-15:00

      Total: 4.00
      """,
  )
}

test "a rate that's corrected leaves the closed run as it was, and the next pays the rest"
    with scenarios {
  given = one_cancellation([raise("01", 41), late("01", 42, "10 09:00")])
  expect_run(
    given,
    "a",
    """
      Run a: up to 2027-03-08 00:00

      ann: 164.00
        #1  v2  cancellation  2027-03-03 07:00-15:00  paid
        for #1  164.00  canceled  8h at 50%  19h notice  2027-03-03 07:00-15:00

      Total: 164.00
      """,
  )
  expect_run(
    given,
    "b",
    """
      Run b: up to 2027-03-22 00:00

      ann: 4.00
        #1  v2  cancellation  2027-03-03 07:00-15:00  paid
        for #1  4.00  canceled  8h at 50% of 42.00 less 50% of 41.00  19h notice  2027-03-03 07:00-15:00

      Total: 4.00
      """,
  )
}

test "a run's JSON adds four fields, which the whole statement's doesn't have" with scenarios {
  source = json.encode(topped_up())
  with_tool(() => {
    printed = run_command("- --run b --json", input: source).stdout
    expect json.decode_strict<Statement>(printed)
      == change_pay.calculate_run(input.parse(source), "b")
    whole = run_command("- --json", input: source).stdout
    for (name, value) in [
      ("run", `"b"`),
      ("cutoff", `"2027-03-22T04:00:00.000Z"`),
      ("hourly_rate", "40.0000"),
      ("percent_paid", "0.00"),
      ("percent_paid", "15.00"),
    ] {
      expect printed.contains("\"{name}\": {value},")
      expect not whole.contains(name)
    }
  })
}

test "in the JSON, only back pay has rate_paid, after hourly_rate" with scenarios {
  source = json.encode(one_cancellation([late("01", 42, "10 09:00")]))
  shift = `{"start":"2027-03-03T12:00:00.000Z","end":"2027-03-03T20:00:00.000Z"}`
  expected = `{"time_zone":"America/Toronto","run":"b","cutoff":"2027-03-22T04:00:00.000Z",`
    + `"total":8.00,"people":[{"person":"ann","total":8.00,`
    + `"edits":[{"number":1,"version":"v2","kind":"cancellation","before":`
    + shift
    + `,"requested_by":[],"outcome":"paid"}],`
    + `"payments":[{"edits":[1],"notice_minutes":1140,"premium":"canceled","percent":50.00,`
    + `"percent_paid":50.00,"hourly_rate":42.0000,"rate_paid":40.0000,"minutes":480,`
    + `"times":[`
    + shift
    + `],"amount":8.00}]}]}`
  with_tool(() => {
    expect run_command("- --run b --json", input: source)
      == CommandResult { stdout: "{json.pretty(expected)}\n" }
    other = run_command(each("- --run a --json", "- --json"), input: source).stdout
    expect other.contains("amount") and not other.contains("rate_paid")
  })
}
