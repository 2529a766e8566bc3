// Checks the whole statement as the command prints it: moves, swaps, corrections, lost rest, the
// guarantee and raises.
import json
import server/scenarios { CommandResult }
import ./change_pay
import ./command_inputs { input_of, with_rest_and_guarantee }
import ./main { expect_report, expect_result }
import ./samples { asked, hours, posted, raise, version }

test "days that become nights are two moves, though a night runs into the next day's handover"
    with scenarios {
  given = input_of([
    posted("ann 02 07:00-15:30, ann 03 07:00-15:30"),
    version("01 12:00", "ann 02 23:00-07:30, ann 03 23:00-07:30"),
  ])
  expect_report(given, """
    ann: 114.00
      #1  v2  move  2027-03-02 07:00-15:30 to 2027-03-02 23:00-07:30  paid
      #2  v2  move  2027-03-03 07:00-15:30 to 2027-03-03 23:00-07:30  paid
      for #1  80.00  moved  8h at 25%     19h notice  2027-03-02 23:00-07:00
      for #2  34.00  moved  8h30m at 10%  43h notice  2027-03-03 23:00-07:30

    Total: 114.00
    """)
}

test "nights that become days are two moves, with a handover of a whole hour" with scenarios {
  given = input_of([
    posted("ann 02 23:00-08:00, ann 03 23:00-08:00"),
    version("01 12:00", "ann 02 07:00-16:00, ann 03 07:00-16:00"),
  ])
  expect_report(given, """
    ann: 122.00
      #1  v2  move  2027-03-02 23:00-08:00 to 2027-03-02 07:00-16:00  paid
      #2  v2  move  2027-03-03 23:00-08:00 to 2027-03-03 07:00-16:00  paid
      for #1  90.00  moved  9h at 25%  19h notice  2027-03-02 07:00-16:00
      for #2  32.00  moved  8h at 10%  43h notice  2027-03-03 08:00-16:00

    Total: 122.00
    """)
}

test "a canceled weekend on call is shown with both of its dates" with scenarios {
  var given = input_of([posted("ann 05 16:00-08:00"), version("03 16:00", "")])
  given.agreement.longest_shift = hours(64)
  given.versions[0].shifts[0].end = samples.at("08 08:00")
  expect_report(given, """
    ann: 384.00
      #1  v2  cancellation  2027-03-05 16:00-2027-03-08 08:00  paid
      for #1  384.00  canceled  64h at 15%  48h notice  2027-03-05 16:00-2027-03-08 08:00

    Total: 384.00
    """)
}

test "a swap is only paid to someone who didn't ask for it" with scenarios {
  (first, second) =
    ("ann 02 07:00-15:00, bo 02 15:00-23:00", "ann 04 07:00-15:00, bo 04 15:00-23:00")
  (first_swapped, second_swapped) =
    ("ann 02 15:00-23:00, bo 02 07:00-15:00", "ann 04 15:00-23:00, bo 04 07:00-15:00")
  one = version("01 12:00", "{first_swapped}, {second}")
  both = version("03 12:00", "{first_swapped}, {second_swapped}")
  given = with_rest_and_guarantee([
    posted("{first}, {second}"),
    asked(one, "ann bo", "{first}, {first_swapped}"),
    asked(both, "ann", "{second}, {second_swapped}"),
  ])
  expect_report(given, """
    ann: 0.00
      #1  v2  move  2027-03-02 07:00-15:00 to 2027-03-02 15:00-23:00  asked for (by ann, bo)
      #2  v3  move  2027-03-04 07:00-15:00 to 2027-03-04 15:00-23:00  asked for (by ann)

    bo: 80.00
      #1  v2  move  2027-03-02 15:00-23:00 to 2027-03-02 07:00-15:00  asked for (by ann, bo)
      #2  v3  move  2027-03-04 15:00-23:00 to 2027-03-04 07:00-15:00  paid (by ann)
      for #2  80.00  moved  8h at 25%  19h notice  2027-03-04 07:00-15:00

    Total: 80.00
    """)
}

test "a cancellation is withdrawn at the window's last moment, but not a minute later"
    with scenarios {
  both = "ann 02 07:00-15:00, bo 02 07:00-15:00"
  given = with_rest_and_guarantee([
    posted(both),
    version("01 12:00", ""),
    version("01 12:30", "ann 02 07:00-15:00"),
    version("01 12:31", both),
  ])
  expect_report(given, """
    ann: 0.00
      #1  v2  cancellation  2027-03-02 07:00-15:00  withdrawn in the correction window
      #2  v3  addition      2027-03-02 07:00-15:00  corrects an earlier edit

    bo: 160.00
      #1  v2  cancellation  2027-03-02 07:00-15:00  paid
      #2  v4  addition      2027-03-02 07:00-15:00  no further premium
      for #1  160.00  canceled  8h at 50%  19h notice  2027-03-02 07:00-15:00

    Total: 160.00
    """)
}

test "putting back half of a canceled shift keeps the notice of the rest" with scenarios {
  given = input_of([
    posted("ann 03 07:00-15:00"),
    version("02 06:50", ""),
    version("02 07:10", "ann 03 07:00-11:00"),
  ])
  expect_report(given, """
    ann: 24.00
      #1  v2  cancellation  2027-03-03 07:00-15:00  paid
      #2  v3  addition      2027-03-03 07:00-11:00  paid
      for #1, #2  24.00  canceled  4h at 15%  24h10m notice  2027-03-03 11:00-15:00

    Total: 24.00
    """)
}

test "trimming an added shift doesn't shorten its notice" with scenarios {
  given = input_of([
    posted(""),
    version("02 06:50", "ann 05 07:00-19:00"),
    version("02 07:10", "ann 05 07:00-15:00"),
  ])
  expect_report(given, """
    ann: 0.00
      #1  v2  addition  2027-03-05 07:00-19:00                            enough notice
      #2  v3  move      2027-03-05 07:00-19:00 to 2027-03-05 07:00-15:00  enough notice

    Total: 0.00
    """)
}

test "canceling a moved shift's new times cancels the old ones, with the move's notice"
    with scenarios {
  given = input_of([
    posted("ann 03 07:00-15:00"),
    version("02 06:50", "ann 03 15:00-23:00"),
    version("02 07:10", ""),
  ])
  expect_report(given, """
    ann: 48.00
      #1  v2  move          2027-03-03 07:00-15:00 to 2027-03-03 15:00-23:00  paid
      #2  v3  cancellation  2027-03-03 15:00-23:00                            paid
      for #1, #2  48.00  canceled  8h at 15%  24h10m notice  2027-03-03 07:00-15:00

    Total: 48.00
    """)
}

test "a correction that changes another minute restarts the notice" with scenarios {
  given = input_of([
    posted("ann 03 07:00-15:00"),
    version("02 06:50", "ann 03 16:00-00:00"),
    version("02 07:10", "ann 03 15:00-23:00"),
  ])
  expect_report(given, """
    ann: 80.00
      #1  v2  move  2027-03-03 07:00-15:00 to 2027-03-03 16:00-00:00  paid
      #2  v3  move  2027-03-03 16:00-00:00 to 2027-03-03 15:00-23:00  paid
      for #1, #2  80.00  moved  8h at 25%  23h50m notice  2027-03-03 15:00-23:00

    Total: 80.00
    """)
}

test "putting back half of a requested day off costs nothing" with scenarios {
  given = input_of([
    posted("ann 03 07:00-15:00"),
    asked(version("02 12:00", ""), "ann", "ann 03 07:00-15:00"),
    version("02 12:10", "ann 03 07:00-11:00"),
  ])
  expect_report(given, """
    ann: 0.00
      #1  v2  cancellation  2027-03-03 07:00-15:00  asked for (by ann)
      #2  v3  addition      2027-03-03 07:00-11:00  corrects an earlier edit

    Total: 0.00
    """)
}

test "a second edit that takes back none of the first's minutes is paid by itself" with scenarios {
  given = with_rest_and_guarantee([
    posted("ann 02 07:00-15:00"),
    version("01 12:00", "ann 02 07:00-11:00"),
    version("01 12:10", "ann 02 15:00-23:00"),
  ])
  expect_report(given, """
    ann: 200.00
      #1  v2  move  2027-03-02 07:00-15:00 to 2027-03-02 07:00-11:00  paid
      #2  v3  move  2027-03-02 07:00-11:00 to 2027-03-02 15:00-23:00  paid
      for #1  80.00  canceled  4h at 50%  19h notice     2027-03-02 11:00-15:00
      for #2  80.00  added     4h at 50%  18h50m notice  2027-03-02 19:00-23:00
      for #2  40.00  moved     4h at 25%  18h50m notice  2027-03-02 15:00-19:00

    Total: 200.00
    """)
}

test "a move to the wrong day that's corrected in time is one move" with scenarios {
  given = with_rest_and_guarantee([
    posted("ann 03 07:00-15:00"),
    version("01 12:00", "ann 04 07:00-15:00"),
    version("01 12:10", "ann 02 07:00-15:00"),
  ])
  expect_report(given, """
    ann: 80.00
      #1  v2  move          2027-03-03 07:00-15:00 to 2027-03-04 07:00-15:00  paid
      #2  v3  addition      2027-03-02 07:00-15:00                            paid
      #3  v3  cancellation  2027-03-04 07:00-15:00                            paid
      for #1, #2, #3  80.00  moved  8h at 25%  18h50m notice  2027-03-02 07:00-15:00

    Total: 80.00
    """)
}

test "a corrected move is one move, though its wrong day was out of reach" {
  given = with_rest_and_guarantee([
    posted("ann 02 07:00-15:00"),
    version("01 12:00", "ann 03 15:00-23:00"),
    version("01 12:10", "ann 02 15:00-23:00"),
  ])
  expect change_pay.calculate(given).total == 80.00
}

test "a corrected shift loses no rest to a shift that moved in the same version" with scenarios {
  given = with_rest_and_guarantee([
    posted("ann 02 15:00-23:00"),
    version("01 12:00", "ann 02 15:00-23:00, ann 03 11:00-19:00"),
    version("01 12:10", "ann 02 07:00-15:00, ann 03 07:00-15:00"),
  ])
  expect_report(given, """
    ann: 112.00
      #1  v2  addition  2027-03-03 11:00-19:00                            paid
      #2  v3  move      2027-03-02 15:00-23:00 to 2027-03-02 07:00-15:00  paid
      #3  v3  move      2027-03-03 11:00-19:00 to 2027-03-03 07:00-15:00  paid
      for #1, #3  32.00  added  8h at 10%  42h50m notice  2027-03-03 07:00-15:00
      for #2      80.00  moved  8h at 25%  18h50m notice  2027-03-02 07:00-15:00

    Total: 112.00
    """)
}

test "a corrected shift loses rest to one that was asked for in the same version" with scenarios {
  evening = "ann 02 15:00-23:00"
  given = with_rest_and_guarantee([
    posted(""),
    version("01 12:00", "ann 03 11:00-19:00"),
    asked(version("01 12:10", "{evening}, ann 03 07:00-15:00"), "ann", evening),
  ])
  expect_report(given, """
    ann: 140.00
      #1  v2  addition  2027-03-03 11:00-19:00                            paid
      #2  v3  addition  2027-03-02 15:00-23:00                            asked for (by ann)
      #3  v3  move      2027-03-03 11:00-19:00 to 2027-03-03 07:00-15:00  paid
      for #1, #3  120.00  lost rest  3h at 100%  42h50m notice  2027-03-03 07:00-10:00
      for #1, #3   20.00  added      5h at 10%   42h50m notice  2027-03-03 10:00-15:00

    Total: 140.00
    """)
}

test "Wednesday's guarantee stays while Friday is corrected twice" with scenarios {
  versions = [
    posted("ann 03 07:00-15:00, ann 05 07:00-15:00"),
    version("01 12:00", "ann 05 15:00-23:00"),
    version("01 12:25", "ann 05 23:00-07:00"),
    version("01 12:50", "ann 05 07:00-15:00"),
  ]
  given = with_rest_and_guarantee(versions, guaranteed_hours: 16)
  expect_report(given, """
    ann: 320.00
      #1  v2  cancellation  2027-03-03 07:00-15:00                            paid
      #2  v2  move          2027-03-05 07:00-15:00 to 2027-03-05 15:00-23:00  enough notice
      #3  v3  move          2027-03-05 15:00-23:00 to 2027-03-05 23:00-07:00  enough notice
      #4  v4  move          2027-03-05 23:00-07:00 to 2027-03-05 07:00-15:00  enough notice
      for #1  320.00  guarantee  8h at 100%  43h notice  2027-03-03 07:00-15:00

    Total: 320.00
    """)
}

test "Wednesday's guarantee stays when Friday is put on Sunday by mistake" {
  versions = [
    posted("ann 03 07:00-15:00, ann 05 07:00-15:00"),
    version("01 12:00", "ann 07 07:00-15:00"),
    version("01 12:10", "ann 05 15:00-23:00"),
  ]
  given = with_rest_and_guarantee(versions, guaranteed_hours: 16)
  expect change_pay.calculate(given).total == 320.00
}

test "Wednesday has moved, and earns no guarantee, if Friday is corrected to Tuesday"
    with scenarios {
  versions = [
    posted("ann 03 07:00-15:00, ann 05 07:00-15:00"),
    version("01 12:00", "ann 05 15:00-23:00"),
    version("01 12:10", "ann 02 07:00-15:00"),
  ]
  given = with_rest_and_guarantee(versions, guaranteed_hours: 16)
  expect_report(given, """
    ann: 80.00
      #1  v2  cancellation  2027-03-03 07:00-15:00                            paid
      #2  v2  move          2027-03-05 07:00-15:00 to 2027-03-05 15:00-23:00  paid
      #3  v3  addition      2027-03-02 07:00-15:00                            paid
      #4  v3  cancellation  2027-03-05 15:00-23:00                            paid
      for #1, #2, #3, #4  80.00  moved  8h at 25%  18h50m notice  2027-03-02 07:00-15:00

    Total: 80.00
    """)
}

test "a canceled night with a clock change is part guarantee and part lost night" with scenarios {
  versions = [posted("ann 13 23:00-07:00"), version("12 12:00", "")]
  var given = with_rest_and_guarantee(versions, guaranteed_hours: 3)
  given.agreement.night = samples.overnight()
  expect_report(given, """
    ann: 152.00
      #1  v2  cancellation  2027-03-13 23:00-07:00  paid
      for #1  120.00  guarantee   3h at 100%  35h notice  2027-03-14 04:00-07:00
      for #1   32.00  lost night  4h at 20%   35h notice  2027-03-13 23:00-04:00

    Total: 152.00
    """)
}

test "a raise that begins during a canceled night splits its payment" with scenarios {
  var given = input_of([posted("ann 07 23:00-07:00"), version("07 12:00", "")])
  given.staff[0].rate_changes = [raise("08", 44)]
  expect_report(given, """
    ann: 174.00
      #1  v2  cancellation  2027-03-07 23:00-07:00  paid
      for #1   20.00  canceled  1h at 50%  11h notice  2027-03-07 23:00-00:00
      for #1  154.00  canceled  7h at 50%  11h notice  2027-03-08 00:00-07:00

    Total: 174.00
    """)
}

test "the JSON has each edit and payment, with times in UTC" with scenarios {
  given = with_rest_and_guarantee([
    posted("ann 02 07:00-15:00"),
    version("01 12:00", "ann 02 15:00-17:00"),
  ])
  expected = `
    {"time_zone": "America/Toronto", "total": 140.00, "people": [{
    "person": "ann", "total": 140.00,
    "edits": [{"number": 1, "version": "v2", "kind": "move",
      "before": {"start": "2027-03-02T12:00:00.000Z", "end": "2027-03-02T20:00:00.000Z"},
      "after": {"start": "2027-03-02T20:00:00.000Z", "end": "2027-03-02T22:00:00.000Z"},
      "requested_by": [], "outcome": "paid"}],
    "payments": [
      {"edits": [1], "notice_minutes": 1140, "premium": "canceled", "percent": 50.00,
        "minutes": 360,
        "times": [{"start": "2027-03-02T14:00:00.000Z", "end": "2027-03-02T20:00:00.000Z"}],
        "amount": 120.00},
      {"edits": [1], "notice_minutes": 1140, "premium": "moved", "percent": 25.00,
        "minutes": 120,
        "times": [{"start": "2027-03-02T20:00:00.000Z", "end": "2027-03-02T22:00:00.000Z"}],
        "amount": 20.00}]}]}
    `
  expect_result("- --json", json.encode(given), CommandResult {
    stdout: "{json.pretty(expected)}\n",
  })
}
