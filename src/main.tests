// Runs the real main on a simulated machine, to test what it reads and refuses. What it prints is
// tested in printed_statements.tests and printed_runs.tests.
import server/scenarios { CommandResult, run_command }
import ./command_inputs { input_of, one_cancellation, time_of, with_runs }
import ./input { Input, Shift }
import ./samples { asked, late, posted, raise, version }
import ./statement { Statement }

const ward: Str = embed "../examples/ward.json"
const ward_report: Str = embed "../examples/ward.txt"

pub fn with_tool(scene: fn()) {
  scenarios.run(main, autostart: false, files: [("ward", ward)], scene)
}

pub fn expect_result(command: Str, source: Str, expected: CommandResult) {
  with_tool(() => { expect run_command(command, input: source) == expected })
}

pub fn expect_report(given: Input, printed: Str) {
  expect_result("-", json.encode(given), CommandResult { stdout: "{printed}\n" })
}

pub fn expect_run(given: Input, id: Str, printed: Str) {
  expect_result("- --run {id}", json.encode(given), CommandResult { stdout: "{printed}\n" })
}

test "the example's report, from a file or from standard input" with scenarios {
  with_tool(() => {
    expect run_command("ward") == CommandResult { stdout: ward_report }
    expect run_command("-", input: ward) == CommandResult { stdout: ward_report }
  })
}

test "the JSON is the library's whole statement" with scenarios {
  with_tool(() => {
    printed = json.decode_strict<Statement>(run_command("ward --json").stdout)
    expect printed == change_pay.calculate(input.parse(ward))
  })
}

fn refused(exit_code: u8, message: Str) -> CommandResult {
  CommandResult { exit_code, stderr: "change-pay: {message}\n" }
}

test "input that's refused prints where and why, and no pay" with scenarios {
  with_tool(() => {
    expect run_command("x") == refused(2, `"x": no such file or folder`)
    expect run_command("-", input: ward.replace(`"person": "cy"`, `"person": "Cy"`))
      == refused(1, "versions[0].shifts[5]: this person isn't in the staff list")
    expect run_command("-", input: ward.replace("48.00", "-48.00"))
      == refused(1, `"staff[0].hourly_rate": can't be negative`)
    expect run_command(each("-", "- --json"), input: ward.replace(`"16h"`, `"7h59m"`)) == refused(
      1,
      "versions[0].shifts[0]: this shift is longer than the agreement's longest_shift",
    )
  })
}

test "a request with the wrong times is refused" with scenarios {
  request = asked(version("01 12:00", ""), "ann", "ann 02 07:00-14:00")
  expect_result(
    "-",
    json.encode(input_of([posted("ann 02 07:00-15:00"), request])),
    refused(1, "versions[1].requests[0].shifts[0]: this version didn't remove or add this shift"),
  )
}

test "with no longest_shift, a wrong year is refused, and so is 30h and a clock change"
    with scenarios {
  var given = input_of([posted("ann 01 07:00-15:00"), version("02 12:00", "ann 03 07:00-15:00")])
  (at, start, end) =
    each((0, "2027-03-03T23:00", "2028-03-04T07:00"), (1, "2027-11-06T07:00", "2027-11-07T13:00"))
  given.versions[at].shifts.push(Shift { person: "ann", start: time_of(start), end: time_of(end) })

  // An Input always has this field, so only its JSON can leave it out.
  source = json.encode(given).replace(`,"longest_shift":"30h"`, "")
  expect not source.contains("longest_shift")
  problem = "this shift is longer than the agreement's longest_shift"
  expect_result("-", source, refused(1, "versions[{at}].shifts[1]: {problem}"))
}

test "rate changes that are out of order or negative are refused" with scenarios {
  var given = input_of([posted("ann 03 07:00-15:00")])
  given.staff[0].rate_changes = [raise("31", 44)]
  expect_result(
    "-",
    json.encode(given).replace("44.0000", "-44"),
    refused(1, `"staff[0].rate_changes[0].hourly_rate": can't be negative`),
  )

  given.staff[0].rate_changes.push(raise("08", 42))
  expect_result(
    "-",
    json.encode(given),
    refused(1, "staff[0].rate_changes[1].from: this has to be later than the one before it"),
  )
}

test "an unknown run is refused, and so is a bad cutoff, whichever run is asked for"
    with scenarios {
  var given = with_runs([posted("ann 03 07:00-15:00")])
  expect_result(
    "- --run d",
    json.encode(given),
    refused(1, "pay_runs: there's no run with this id"),
  )

  given.pay_runs[1].cutoff = time_of("2027-03-08T05:00Z")
  expect_result(
    each("- --run a", "-"),
    json.encode(given),
    refused(1, "pay_runs[1].cutoff: this has to be later than the one before it"),
  )
}

const takes_back: Str = "this lowers pay that an earlier run has paid, and no run takes money back"

test "an unclear time of entry is refused, and so is a run that would take pay back"
    with scenarios {
  unclear = "a clock change skips or repeats this time, so it needs an offset"
  expect_result(
    "-",
    json.encode(one_cancellation([late("01", 42, "14 02:30")])),
    refused(1, "staff[0].rate_changes[0].entered: {unclear}"),
  )
  expect_result(
    "- --run b",
    json.encode(one_cancellation([late("01", 38, "10 09:00")])),
    refused(1, "staff[0].rate_changes[0]: {takes_back}"),
  )
}

test "a rate that's corrected downward refuses the run, and is the change that's named"
    with scenarios {
  given = one_cancellation([raise("01", 42), late("01", 41, "10 09:00")])
  expect_result(
    "- --run b",
    json.encode(given),
    refused(1, "staff[0].rate_changes[1]: {takes_back}"),
  )
}
