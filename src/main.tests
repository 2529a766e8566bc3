// These tests run the real main on a simulated machine.
import server/scenarios { CommandResult, run_command }
import ./statement { Statement }

const ward: Str = embed "../examples/ward.json"
const ward_report: Str = embed "../examples/ward.txt"

fn with_tool(scene: fn()) {
  scenarios.run(main, autostart: false, files: [("ward", ward)], scene)
}

test "the example's report, from a file or from standard input" with scenarios {
  with_tool(() => {
    expect run_command("ward") == CommandResult { stdout: ward_report }
    expect run_command("-", input: ward) == CommandResult { stdout: ward_report }
  })
}

test "the JSON is the library's whole statement" with scenarios {
  with_tool(() => {
    printed = json.decode_strict<Statement>(run_command("ward --json").stdout)
    expect printed == change_pay.calculate(input.parse(ward))
  })
}

fn refused(exit_code: u8, message: Str) -> CommandResult {
  CommandResult { exit_code, stderr: "change-pay: {message}\n" }
}

test "input that's refused prints where and why, and no pay" with scenarios {
  with_tool(() => {
    expect run_command("x") == refused(2, `"x": no such file or folder`)
    expect run_command("-", input: ward.replace(`"person": "cy"`, `"person": "Cy"`))
      == refused(1, "versions[0].shifts[5]: this person isn't in the staff list")
    expect run_command("-", input: ward.replace("48.00", "-48.00"))
      == refused(1, `"staff[0].hourly_rate": can't be negative`)
    expect run_command(each("-", "- --json"), input: ward.replace(`"16h"`, `"7h59m"`)) == refused(
      1,
      "versions[0].shifts[0]: this shift is longer than the agreement's longest_shift",
    )
  })
}
