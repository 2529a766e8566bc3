// These tests run the real main on a simulated machine.
import server/scenarios { CommandResult, run_command }
import ./samples
import ./statement { Statement }

const ward: Str = embed "../examples/ward.json"
const ward_report: Str = embed "../examples/ward.txt"

fn with_tool(scene: fn()) {
  scenarios.run(main, autostart: false, files: [("ward", ward)], scene)
}

test "the example's report, from a file or from standard input" with scenarios {
  with_tool(() => {
    expect run_command("ward") == CommandResult { stdout: ward_report }
    expect run_command("-", input: ward) == CommandResult { stdout: ward_report }
  })
}

test "the JSON is the library's whole statement" with scenarios {
  with_tool(() => {
    printed = json.decode_strict<Statement>(run_command("ward --json").stdout)
    expect printed == change_pay.calculate(input.parse(ward))
  })
}

fn refused(exit_code: u8, message: Str) -> CommandResult {
  CommandResult { exit_code, stderr: "change-pay: {message}\n" }
}

test "input that's refused prints where and why, and no pay" with scenarios {
  with_tool(() => {
    expect run_command("x") == refused(2, `"x": no such file or folder`)
    expect run_command("-", input: ward.replace(`"person": "cy"`, `"person": "Cy"`))
      == refused(1, "versions[0].shifts[5]: this person isn't in the staff list")
    expect run_command("-", input: ward.replace("48.00", "-48.00"))
      == refused(1, `"staff[0].hourly_rate": can't be negative`)
    expect run_command(each("-", "- --json"), input: ward.replace(`"16h"`, `"7h59m"`)) == refused(
      1,
      "versions[0].shifts[0]: this shift is longer than the agreement's longest_shift",
    )
  })
}

// Returns the JSON for Ann's roster, at 40.00 an hour. `terms` has any more of the agreement.
fn anns_input(versions: List<input.Version>, terms: Str = "") -> Text {
  listed = json.encode(samples.sample(versions)).cut_text(`"versions":`).1
    else panic("they follow the staff")
  `{"agreement": {`
    + terms
    + `
      "time_zone": "America/Toronto", "move_within": "24h", "correction_window": "30m",
      "notice_bands": [
        {"under": "72h", "moved": 10, "canceled": 15, "added": 10},
        {"under": "24h", "moved": 25, "canceled": 50, "added": 50}
      ]}, "staff": [{"id": "ann", "hourly_rate": 40}], "versions":
      `
    + listed
}

fn named(id: Str, published: Str, listed: Str) -> input.Version {
  input.Version { ..samples.version(published, listed), id }
}

fn expect_report(source: Str, printed: Str) {
  with_tool(() => {
    expect run_command("-", input: source) == CommandResult { stdout: "{printed}\n" }
  })
}

test "the report when half of a canceled shift is put back" with scenarios {
  source = anns_input([
    named("v1", "01 00:00", "ann 03 07:00-15:00"),
    named("v2", "02 06:50", ""),
    named("v3", "02 07:10", "ann 03 07:00-11:00"),
  ])
  expect_report(source, """
    ann: 24.00
      #1  v2  cancellation  2027-03-03 07:00-15:00  paid
      #2  v3  addition      2027-03-03 07:00-11:00  paid
      for #1, #2  24.00  canceled  4h at 15%  24h10m notice  2027-03-03 11:00-15:00

    Total: 24.00
    """)
}

test "the report when an added shift is trimmed" with scenarios {
  source = anns_input([
    named("v1", "01 00:00", ""),
    named("v2", "02 06:50", "ann 05 07:00-19:00"),
    named("v3", "02 07:10", "ann 05 07:00-15:00"),
  ])
  expect_report(source, """
    ann: 0.00
      #1  v2  addition  2027-03-05 07:00-19:00                            enough notice
      #2  v3  move      2027-03-05 07:00-19:00 to 2027-03-05 07:00-15:00  enough notice

    Total: 0.00
    """)
}

test "the report when a moved shift's new times are canceled" with scenarios {
  source = anns_input([
    named("v1", "01 00:00", "ann 03 07:00-15:00"),
    named("v2", "02 06:50", "ann 03 15:00-23:00"),
    named("v3", "02 07:10", ""),
  ])
  expect_report(source, """
    ann: 48.00
      #1  v2  move          2027-03-03 07:00-15:00 to 2027-03-03 15:00-23:00  paid
      #2  v3  cancellation  2027-03-03 15:00-23:00                            paid
      for #1, #2  48.00  canceled  8h at 15%  24h10m notice  2027-03-03 07:00-15:00

    Total: 48.00
    """)
}

test "the report when a correction changes another minute" with scenarios {
  source = anns_input([
    named("v1", "01 00:00", "ann 03 07:00-15:00"),
    named("v2", "02 06:50", "ann 03 16:00-00:00"),
    named("v3", "02 07:10", "ann 03 15:00-23:00"),
  ])
  expect_report(source, """
    ann: 80.00
      #1  v2  move  2027-03-03 07:00-15:00 to 2027-03-03 16:00-00:00  paid
      #2  v3  move  2027-03-03 16:00-00:00 to 2027-03-03 15:00-23:00  paid
      for #1, #2  80.00  moved  8h at 25%  23h50m notice  2027-03-03 15:00-23:00

    Total: 80.00
    """)
}

test "the report when half of a day off is put back" with scenarios {
  source = anns_input([
    named("v1", "01 00:00", "ann 03 07:00-15:00"),
    samples.asked(named("v2", "02 12:00", ""), "ann", "ann 03 07:00-15:00"),
    named("v3", "02 12:10", "ann 03 07:00-11:00"),
  ])
  expect_report(source, """
    ann: 0.00
      #1  v2  cancellation  2027-03-03 07:00-15:00  asked for (by ann)
      #2  v3  addition      2027-03-03 07:00-11:00  corrects an earlier edit

    Total: 0.00
    """)
}

test "the report when weekend call is canceled" with scenarios {
  versions: List<input.Version> = [
    named("v1", "01 00:00", "ann 05 16:00-08:00"),
    named("v2", "03 16:00", ""),
  ]
  source = anns_input(versions, `"longest_shift": "64h",`).replace("03-06", "03-08")
  expect_report(source, """
    ann: 384.00
      #1  v2  cancellation  2027-03-05 16:00-2027-03-08 08:00  paid
      for #1  384.00  canceled  64h at 15%  48h notice  2027-03-05 16:00-2027-03-08 08:00

    Total: 384.00
    """)
}

test "with no longest_shift, a wrong year is refused, and so is 30h and a clock change"
    with scenarios {
  source = anns_input([
    named("v1", "01 00:00", "ann 01 07:00-15:00, ann 03 23:00-07:00"),
    named("v2", "02 12:00", "ann 03 07:00-15:00, ann 20 07:00-06:00"),
  ])

  (slip, place) = each(
    (source.replace("2027-03-04", "2028-03-04"), "versions[0].shifts[1]"),
    (
      source.replace("03-20", "11-06").replace("03-21", "11-07").replace("06:00", "13:00"),
      "versions[1].shifts[1]",
    ),
  )
  with_tool(() => {
    expect run_command("-", input: slip)
      == refused(1, "{place}: this shift is longer than the agreement's longest_shift")
  })
}

fn with_rate_changes(source: Str, changes: Str) -> Text {
  source.replace(`"hourly_rate": 40`, `"hourly_rate": 40, "rate_changes": ` + changes)
}

test "the report when a raise begins during a canceled night" with scenarios {
  source = anns_input([named("v1", "01 00:00", "ann 07 23:00-07:00"), named("v2", "07 12:00", "")])
  expect_report(with_rate_changes(source, `[{"from": "2027-03-08", "hourly_rate": 44}]`), """
    ann: 174.00
      #1  v2  cancellation  2027-03-07 23:00-07:00  paid
      for #1   20.00  canceled  1h at 50%  11h notice  2027-03-07 23:00-00:00
      for #1  154.00  canceled  7h at 50%  11h notice  2027-03-08 00:00-07:00

    Total: 174.00
    """)
}

test "rate changes that are out of order or negative are refused" with scenarios {
  source = anns_input([named("v1", "01 00:00", "ann 03 07:00-15:00")])
  (changes, message) = each(
    (
      `[{"from": "2027-04-01", "hourly_rate": 44}, {"from": "2027-03-08", "hourly_rate": 42}]`,
      "staff[0].rate_changes[1].from: this has to be later than the one before it",
    ),
    (
      `[{"from": "2027-04-01", "hourly_rate": -44}]`,
      `"staff[0].rate_changes[0].hourly_rate": can't be negative`,
    ),
  )
  with_tool(() => {
    expect run_command("-", input: with_rate_changes(source, changes)) == refused(1, message)
  })
}

// Adds two runs to an input that has none.
fn with_runs(source: Str) -> Text {
  first = `{"id": "mar-a", "cutoff": "2027-03-08T00:00"}`
  second = `{"id": "mar-b", "cutoff": "2027-03-22T00:00"}`
  source.replace(`"pay_runs":[]`, `"pay_runs": [` + first + ", " + second + "]")
}

fn expect_run(source: Str, id: Str, printed: Str) {
  expect run_command("- --run {id}", input: with_runs(source))
    == CommandResult { stdout: "{printed}\n" }
}

fn topped_up() -> Text {
  later = "ann 07 23:00-07:00, ann 09 07:00-15:00"
  anns_input([
    named("v1", "01 00:00", "ann 03 07:00-15:00, {later}"),
    named("v2", "01 07:00", later),
    named("v3", "07 12:00", ""),
    named("v4", "08 09:00", "ann 03 07:00-15:00"),
  ])
}

test "two runs split a night, and the second tops up an old shift" with scenarios {
  with_tool(() => {
    expect_run(
      topped_up(),
      "mar-a",
      """
        Run mar-a: up to 2027-03-08 00:00

        ann: 68.00
          #1  v2  cancellation  2027-03-03 07:00-15:00  paid
          #2  v3  cancellation  2027-03-07 23:00-07:00  paid
          for #1  48.00  canceled  8h at 15%  48h notice  2027-03-03 07:00-15:00
          for #2  20.00  canceled  1h at 50%  11h notice  2027-03-07 23:00-00:00

        Total: 68.00
        """,
    )
    expect_run(
      topped_up(),
      "mar-b",
      """
        Run mar-b: up to 2027-03-22 00:00

        ann: 300.00
          #2  v3  cancellation  2027-03-07 23:00-07:00  paid
          #3  v3  cancellation  2027-03-09 07:00-15:00  paid
          #4  v4  addition      2027-03-03 07:00-15:00  paid
          for #2  140.00  canceled  7h at 50%           11h notice  2027-03-08 00:00-07:00
          for #3   48.00  canceled  8h at 15%           43h notice  2027-03-09 07:00-15:00
          for #4  112.00  added     8h at 50% less 15%  no notice   2027-03-03 07:00-15:00

        Total: 300.00
        """,
    )
  })
}

test "a run holds Ann's edits while one is in its window, and pays Bo's" with scenarios {
  (short, evening) = ("ann 07 07:00-13:00", "ann 07 19:00-23:00")
  source = anns_input([
    named("v1", "01 00:00", "ann 07 07:00-15:00, {evening}, bo 07 15:00-23:00"),
    named("v2", "07 23:20", "{short}, {evening}, bo 07 15:00-23:00"),
    named("v3", "07 23:30", "{short}, {evening}, bo 07 15:00-23:30"),
    named("v4", "07 23:45", "{short}, bo 07 15:00-23:30"),
    named("v5", "08 00:10", "{short}, {evening}, bo 07 15:00-23:30"),
  ]).replace(`40}]`, `40}, {"id": "bo", "hourly_rate": 40}]`)
  with_tool(() => {
    expect_run(
      source,
      "mar-a",
      """
        Run mar-a: up to 2027-03-08 00:00

        ann: 0.00
          #1  v2  move          2027-03-07 07:00-15:00 to 2027-03-07 07:00-13:00  held
          #2  v4  cancellation  2027-03-07 19:00-23:00                            held

        bo: 10.00
          #1  v3  move  2027-03-07 15:00-23:00 to 2027-03-07 15:00-23:30  paid
          for #1  10.00  added  30m at 50%  no notice  2027-03-07 23:00-23:30

        Total: 10.00
        """,
    )
    expect_run(
      source,
      "mar-b",
      """
        Run mar-b: up to 2027-03-22 00:00

        ann: 40.00
          #1  v2  move  2027-03-07 07:00-15:00 to 2027-03-07 07:00-13:00  paid
          for #1  40.00  canceled  2h at 50%  no notice  2027-03-07 13:00-15:00

        Total: 40.00
        """,
    )
  })
}

test "a half cent that one run rounded up isn't paid again by the next" with scenarios {
  source = anns_input([
    named("v1", "01 00:00", "ann 03 07:00-15:00, ann 10 07:00-15:00"),
    named("v2", "02 12:00", "ann 03 08:00-16:00, ann 10 07:00-15:00"),
    named("v3", "09 12:00", "ann 03 08:00-16:00, ann 10 08:00-16:00"),
  ]).replace(`"hourly_rate": 40`, `"hourly_rate": 42.5`)
  with_tool(() => {
    expect_run(
      source,
      "mar-b",
      """
        Run mar-b: up to 2027-03-22 00:00

        ann: 10.62
          #2  v3  move  2027-03-10 07:00-15:00 to 2027-03-10 08:00-16:00  paid
          for #2  10.62  moved  1h at 25%  19h notice  2027-03-10 15:00-16:00

        Total: 10.62
        """,
    )
  })
}

test "a run's JSON adds four fields, which the whole statement's doesn't have" with scenarios {
  source = with_runs(topped_up())
  with_tool(() => {
    printed = run_command("- --run mar-b --json", input: source).stdout
    expect json.decode_strict<Statement>(printed)
      == change_pay.calculate_run(input.parse(source), "mar-b")
    whole = run_command("- --json", input: source).stdout
    for (name, value) in [
      ("run", `"mar-b"`),
      ("cutoff", `"2027-03-22T04:00:00.000Z"`),
      ("hourly_rate", "40.0000"),
      ("percent_paid", "0.00"),
      ("percent_paid", "15.00"),
    ] {
      expect printed.contains("\"{name}\": {value},")
      expect not whole.contains(name)
    }
  })
}

test "an unknown run is refused, and so is a bad cutoff, whichever run is asked for"
    with scenarios {
  source = with_runs(anns_input([named("v1", "01 00:00", "ann 03 07:00-15:00")]))
  with_tool(() => {
    expect run_command("- --run mar-c", input: source)
      == refused(1, "pay_runs: there's no run with this id")
    expect run_command(each("- --run mar-a", "-"), input: source.replace("22T00:00", "08T05:00Z"))
      == refused(1, "pay_runs[1].cutoff: this has to be later than the one before it")
  })
}

// Adds Ann's rate changes, and the runs "a", "b" and "c".
fn settled_late(versions: List<input.Version>, changes: [(Str, Str, Str)]) -> Text {
  listed = changes.map(((from, rate, entered)) => {
    "\{\"from\": \"2027-{from}\", \"hourly_rate\": {rate}, \"entered\": \"2027-{entered}\"}"
  })

  runs = `
    "pay_runs": [
      {"id": "a", "cutoff": "2027-03-08T00:00"},
      {"id": "b", "cutoff": "2027-03-22T00:00"},
      {"id": "c", "cutoff": "2027-04-05T00:00"}
    ]
    `
  with_rate_changes(anns_input(versions), "[{listed.join(", ")}]").replace(`"pay_runs":[]`, runs)
}

// Ann's day shift on the 3rd is canceled with 19h notice.
fn one_cancellation(changes: [(Str, Str, Str)]) -> Text {
  settled_late(
    [named("v1", "01 00:00", "ann 03 07:00-15:00"), named("v2", "02 12:00", "")],
    changes,
  )
}

test "a late raise and a top-up are in one payment, and the closed run isn't split" with scenarios {
  night = "ann 03 19:00-07:00"
  source = settled_late(
    [named("v1", "01 00:00", night), named("v2", "01 12:00", ""), named("v3", "09 12:00", night)],
    [("03-04", "41.125", "03-22T00:00")],
  )
  with_tool(() => {
    expect_run(
      source,
      "a",
      """
        Run a: up to 2027-03-08 00:00

        ann: 72.00
          #1  v2  cancellation  2027-03-03 19:00-07:00  paid
          for #1  72.00  canceled  12h at 15%  55h notice  2027-03-03 19:00-07:00

        Total: 72.00
        """,
    )
    expect_run(
      source,
      "b",
      """
        Run b: up to 2027-03-22 00:00

        ann: 171.94
          #2  v3  addition  2027-03-03 19:00-07:00  paid
          for #2   70.00  added  5h at 50% less 15%                     no notice  2027-03-03 19:00-00:00
          for #2  101.94  added  7h at 50% of 41.125 less 15% of 40.00  no notice  2027-03-04 00:00-07:00

        Total: 171.94
        """,
    )
  })

  expect_report(source, """
    ann: 243.94
      #1  v2  cancellation  2027-03-03 19:00-07:00  no further premium
      #2  v3  addition      2027-03-03 19:00-07:00  paid
      for #2  100.00  added  5h at 50%  no notice  2027-03-03 19:00-00:00
      for #2  143.94  added  7h at 50%  no notice  2027-03-04 00:00-07:00

    Total: 243.94
    """)
}

test "back pay has its usual place among a run's payments" with scenarios {
  source = settled_late(
    [
      named("v1", "01 00:00", "ann 03 07:00-15:00, ann 10 07:00-15:00"),
      named("v2", "02 12:00", "ann 10 07:00-15:00"),
      named("v3", "09 12:00", ""),
    ],
    [("03-01", "42", "03-10T09:00")],
  )
  with_tool(() => {
    expect_run(
      source,
      "b",
      """
        Run b: up to 2027-03-22 00:00

        ann: 176.00
          #1  v2  cancellation  2027-03-03 07:00-15:00  paid
          #2  v3  cancellation  2027-03-10 07:00-15:00  paid
          for #1    8.00  canceled  8h at 50% of 42.00 less 50% of 40.00  19h notice  2027-03-03 07:00-15:00
          for #2  168.00  canceled  8h at 50%                             19h notice  2027-03-10 07:00-15:00

        Total: 176.00
        """,
    )
  })
}

test "a second late raise is paid less the first" with scenarios {
  source = one_cancellation([("03-01", "42", "03-10T09:00"), ("03-02", "43", "03-22T00:01")])
  with_tool(() => {
    expect_run(
      source,
      "c",
      """
        Run c: up to 2027-04-05 00:00

        ann: 4.00
          #1  v2  cancellation  2027-03-03 07:00-15:00  paid
          for #1  4.00  canceled  8h at 50% of 43.00 less 50% of 42.00  19h notice  2027-03-03 07:00-15:00

        Total: 4.00
        """,
    )
  })
}

test "in the JSON, only back pay has rate_paid, after hourly_rate" with scenarios {
  source = one_cancellation([("03-01", "42", "03-10T09:00")])
  shift = `{"start":"2027-03-03T12:00:00.000Z","end":"2027-03-03T20:00:00.000Z"}`
  expected = `{"time_zone":"America/Toronto","run":"b","cutoff":"2027-03-22T04:00:00.000Z",`
    + `"total":8.00,"people":[{"person":"ann","total":8.00,`
    + `"edits":[{"number":1,"version":"v2","kind":"cancellation","before":`
    + shift
    + `,"requested_by":[],"outcome":"paid"}],`
    + `"payments":[{"edits":[1],"notice_minutes":1140,"premium":"canceled","percent":50.00,`
    + `"percent_paid":50.00,"hourly_rate":42.0000,"rate_paid":40.0000,"minutes":480,`
    + `"times":[`
    + shift
    + `],"amount":8.00}]}]}`
  with_tool(() => {
    expect run_command("- --run b --json", input: source)
      == CommandResult { stdout: "{json.pretty(expected)}\n" }
    other = run_command(each("- --run a --json", "- --json"), input: source).stdout
    expect other.contains("amount") and not other.contains("rate_paid")
  })
}

test "an unclear time of entry is refused, and so is a run that would take pay back"
    with scenarios {
  with_tool(() => {
    expect run_command("-", input: one_cancellation([("03-01", "42", "03-14T02:30")])) == refused(
      1,
      "staff[0].rate_changes[0].entered: "
        + "a clock change skips or repeats this time, so it needs an offset",
    )
    expect run_command("- --run b", input: one_cancellation([("03-01", "38", "03-10T09:00")]))
      == refused(
        1,
        "staff[0].rate_changes[0]: "
          + "this lowers pay that an earlier run has paid, and no run takes money back",
      )
  })
}

test "days that become nights are two moves, though a night runs into the next day's handover"
    with scenarios {
  source = anns_input([
    named("v1", "01 00:00", "ann 02 07:00-15:30, ann 03 07:00-15:30"),
    named("v2", "01 12:00", "ann 02 23:00-07:30, ann 03 23:00-07:30"),
  ])
  expect_report(source, """
    ann: 114.00
      #1  v2  move  2027-03-02 07:00-15:30 to 2027-03-02 23:00-07:30  paid
      #2  v2  move  2027-03-03 07:00-15:30 to 2027-03-03 23:00-07:30  paid
      for #1  80.00  moved  8h at 25%     19h notice  2027-03-02 23:00-07:00
      for #2  34.00  moved  8h30m at 10%  43h notice  2027-03-03 23:00-07:30

    Total: 114.00
    """)
}

test "so are nights that become days, with a handover of a whole hour" with scenarios {
  source = anns_input([
    named("v1", "01 00:00", "ann 02 23:00-08:00, ann 03 23:00-08:00"),
    named("v2", "01 12:00", "ann 02 07:00-16:00, ann 03 07:00-16:00"),
  ])
  expect_report(source, """
    ann: 122.00
      #1  v2  move  2027-03-02 23:00-08:00 to 2027-03-02 07:00-16:00  paid
      #2  v2  move  2027-03-03 23:00-08:00 to 2027-03-03 07:00-16:00  paid
      for #1  90.00  moved  9h at 25%  19h notice  2027-03-02 07:00-16:00
      for #2  32.00  moved  8h at 10%  43h notice  2027-03-03 08:00-16:00

    Total: 122.00
    """)
}

test "a rate that's corrected leaves the closed run as it was, and the next pays the rest"
    with scenarios {
  source = one_cancellation([("03-01", "42", "03-10T09:00")])
    .replace(`"rate_changes": [`, `"rate_changes": [{"from": "2027-03-01", "hourly_rate": 41}, `)
  with_tool(() => {
    expect_run(
      source,
      "a",
      """
        Run a: up to 2027-03-08 00:00

        ann: 164.00
          #1  v2  cancellation  2027-03-03 07:00-15:00  paid
          for #1  164.00  canceled  8h at 50%  19h notice  2027-03-03 07:00-15:00

        Total: 164.00
        """,
    )
    expect_run(
      source,
      "b",
      """
        Run b: up to 2027-03-22 00:00

        ann: 4.00
          #1  v2  cancellation  2027-03-03 07:00-15:00  paid
          for #1  4.00  canceled  8h at 50% of 42.00 less 50% of 41.00  19h notice  2027-03-03 07:00-15:00

        Total: 4.00
        """,
    )
  })
}

// Adds 11h of rest and a weekly guarantee, both at 100%. The versions after the first are published
// at these times on the 1st.
fn corrected_input(first: Str, later: [(Str, Str)]) -> Text {
  var versions: List<input.Version> = [named("v1", "01 00:00", first)]
  for at, (published, listed) in later {
    versions.push(named("v{at + 2}", "01 {published}", listed))
  }

  anns_input(versions, rest_and_guarantee)
}

const rest_and_guarantee: Str = `
  "rest": {"minimum": "11h", "percent": 100},
  "guarantee": {"period_start": "2027-03-01", "period_days": 7, "percent": 100},
  `

fn guaranteed_16h(later: [(Str, Str)]) -> Text {
  corrected_input("ann 03 07:00-15:00, ann 05 07:00-15:00", later)
    .replace(`"hourly_rate": 40`, `"hourly_rate": 40, "guaranteed_hours": "16h"`)
}

fn total_of(source: Str) -> Text { "{change_pay.calculate(input.parse(source)).total}" }

test "Wednesday's guarantee stays while Friday is corrected twice" with scenarios {
  source = guaranteed_16h([
    ("12:00", "ann 05 15:00-23:00"),
    ("12:25", "ann 05 23:00-07:00"),
    ("12:50", "ann 05 07:00-15:00"),
  ])
  expect_report(source, """
    ann: 320.00
      #1  v2  cancellation  2027-03-03 07:00-15:00                            paid
      #2  v2  move          2027-03-05 07:00-15:00 to 2027-03-05 15:00-23:00  enough notice
      #3  v3  move          2027-03-05 15:00-23:00 to 2027-03-05 23:00-07:00  enough notice
      #4  v4  move          2027-03-05 23:00-07:00 to 2027-03-05 07:00-15:00  enough notice
      for #1  320.00  guarantee  8h at 100%  43h notice  2027-03-03 07:00-15:00

    Total: 320.00
    """)
}

test "and when Friday is put on Sunday by mistake" {
  source = guaranteed_16h([("12:00", "ann 07 07:00-15:00"), ("12:10", "ann 05 15:00-23:00")])
  expect total_of(source) == "320.00"
}

test "a move to the wrong day that's corrected in time is one move" with scenarios {
  source = corrected_input("ann 03 07:00-15:00", [
    ("12:00", "ann 04 07:00-15:00"),
    ("12:10", "ann 02 07:00-15:00"),
  ])
  expect_report(source, """
    ann: 80.00
      #1  v2  move          2027-03-03 07:00-15:00 to 2027-03-04 07:00-15:00  paid
      #2  v3  addition      2027-03-02 07:00-15:00                            paid
      #3  v3  cancellation  2027-03-04 07:00-15:00                            paid
      for #1, #2, #3  80.00  moved  8h at 25%  18h50m notice  2027-03-02 07:00-15:00

    Total: 80.00
    """)
}

test "and so is one whose wrong day was out of the first shift's reach" {
  source = corrected_input("ann 02 07:00-15:00", [
    ("12:00", "ann 03 15:00-23:00"),
    ("12:10", "ann 02 15:00-23:00"),
  ])
  expect total_of(source) == "80.00"
}

test "a corrected shift loses no rest to a shift that moved in the same version" with scenarios {
  source = corrected_input("ann 02 15:00-23:00", [
    ("12:00", "ann 02 15:00-23:00, ann 03 11:00-19:00"),
    ("12:10", "ann 02 07:00-15:00, ann 03 07:00-15:00"),
  ])
  expect_report(source, """
    ann: 112.00
      #1  v2  addition  2027-03-03 11:00-19:00                            paid
      #2  v3  move      2027-03-02 15:00-23:00 to 2027-03-02 07:00-15:00  paid
      #3  v3  move      2027-03-03 11:00-19:00 to 2027-03-03 07:00-15:00  paid
      for #1, #3  32.00  added  8h at 10%  42h50m notice  2027-03-03 07:00-15:00
      for #2      80.00  moved  8h at 25%  18h50m notice  2027-03-02 07:00-15:00

    Total: 112.00
    """)
}

test "but it does to one that was asked for in that version" with scenarios {
  late = "ann 02 15:00-23:00"
  versions: List<input.Version> = [
    named("v1", "01 00:00", ""),
    named("v2", "01 12:00", "ann 03 11:00-19:00"),
    samples.asked(named("v3", "01 12:10", "{late}, ann 03 07:00-15:00"), "ann", late),
  ]

  expect_report(anns_input(versions, rest_and_guarantee), """
    ann: 140.00
      #1  v2  addition  2027-03-03 11:00-19:00                            paid
      #2  v3  addition  2027-03-02 15:00-23:00                            asked for (by ann)
      #3  v3  move      2027-03-03 11:00-19:00 to 2027-03-03 07:00-15:00  paid
      for #1, #3  120.00  lost rest  3h at 100%  42h50m notice  2027-03-03 07:00-10:00
      for #1, #3   20.00  added      5h at 10%   42h50m notice  2027-03-03 10:00-15:00

    Total: 140.00
    """)
}
