// Tries NOTES.md's rules on generated histories, with corrections and every premium.
import ./change_pay
import ./histories {
  Published, Script, differing, has_hour, hours_of, input_of, last_hour, moment, percents, play,
}
import ./statement { Compensation }

fn owed_for(history: [Published], script: Script) -> Compensation {
  change_pay.calculate(input_of(history, script.guaranteed)).people[0]
}

test "someone who asks for every change is paid nothing" (script: Script) {
  var history = play(script)
  for at in 1..history.size {
    history[at].asked = differing(history[at - 1].shifts, history[at].shifts)
  }

  expect owed_for(history, script).payments.is_empty()
}

test "a version after the window lowers no hour's pay, and a request raises none" (script: Script) {
  var history = play(script)
  for at in 1..history.size {
    if history[at].at - history[at - 1].at <= 30m { continue }
    earned = percents(owed_for(history[..at], script))
    later = percents(owed_for(history, script))
    for hour, percent in earned { expect later[hour] >= percent }

    asked = differing(history[at - 1].shifts, history[at].shifts)
    expect percents(owed_for(history[..at] + [Published { ..history[at], asked }], script))
      == earned
  }
}

test "any mistake that's withdrawn in the window changes nobody's pay" (
  script: Script,
  mistake: Script,
) {
  history = play(script)
  wrong = play(mistake).last() else panic("a history has a posted roster")
  for at in 1..history.size {
    if history[at].at - history[at - 1].at < 2h { continue }
    slip = Published { at: history[at].at - 35m, shifts: wrong.shifts }
    fix = Published { at: history[at].at - 5m, shifts: history[at - 1].shifts }
    with_slip = history[..at] + [slip, fix] + history[at..]
    expect percents(owed_for(with_slip, script)) == percents(owed_for(history, script))
  }
}

// Returns the versions that changed an hour, without the pairs that changed it back in the window.
fn lasting_changes(history: [Published], hour: Int) -> List<Int> {
  var versions = List<Int>()
  for at in 1..history.size {
    if has_hour(history[at - 1].shifts, hour) == has_hour(history[at].shifts, hour) { continue }
    if versions.last() is some(last) and history[at].at - history[last].at <= 30m {
      _ = versions.pop()
    } else {
      versions.push(at)
    }
  }

  versions
}

test "the employer pays for the hours that stay changed, and for no others" (script: Script) {
  history = play(script).map(version => Published { ..version, asked: [] })
  owed = owed_for(history, script)
  for hour, percent in percents(owed) {
    versions = lasting_changes(history, hour)
    if versions.is_empty() { expect percent == 0 }
    for at in versions {
      if has_hour(history[at].shifts, hour) and moment(hour) - history[at].at < 24h {
        expect percent >= 25
      }
    }
  }
}

test "hours that are lost at short notice and never replaced are paid as canceled" (
  script: Script,
) {
  // With every version published after the shifts, none has any notice.
  history = play(script).map(version => Published { ..version, at: version.at + 200h, asked: [] })
  owed = owed_for(history, script)
  kept = history[history.size - 1].shifts
  has_new_hours = List.filled_by(last_hour, hour => hour).any(hour => {
    lasting_changes(history, hour).any(at => has_hour(history[at].shifts, hour))
  })

  if has_new_hours { return }
  for hour, percent in percents(owed) {
    if has_hour(history[0].shifts, hour) and not has_hour(kept, hour) { expect percent >= 50 }
  }
}

test "each payment names edits that weren't asked for, and that touch its hours" (script: Script) {
  history = play(script)
  owed = owed_for(history, script)
  expect owed.total == owed.payments.sum(payment => payment.amount)
  for payment in owed.payments {
    causes = payment.edits.map(number => owed.edits[number - 1])
    expect causes.all(cause => cause.outcome == :paid and cause.requested_by.is_empty())
    shifts =
      causes.flat_map(cause => [cause.before, cause.after]).filter_map(shift => shift.map(hours_of))
    for (start, end) in payment.times.map(hours_of) {
      for hour in start..end { expect has_hour(shifts, hour) }
    }
  }
}
