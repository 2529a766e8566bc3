// Tries NOTES.md's rules on generated histories, with corrections and every premium.
import ./agreements { Day, PeriodDays, Terms }
import ./histories { Actions, Nurse, Published, Script, differing }
import ./model
import ./samples { unnumbered }

fn window_of(script: Script) -> Duration { 1m * script.terms.window.minutes }

// Returns a version in which the nurse also asked for every edit.
fn asked_by(nurse: Nurse, history: [Published], at: Int) -> Published {
  edited = differing(history[at - 1].shifts, history[at].shifts)
  Published {
    ..history[at],
    asked: history[at].asked + edited.map(shift => (Text(nurse.name), shift)),
  }
}

test "someone who asks for every change is paid nothing" (script: Script, nurse: Nurse) {
  var history = script.play()
  for at in 1..history.size { history[at] = asked_by(nurse, history, at) }
  expect script.owed(history, nurse).payments.is_empty()
}

test "a colleague's shifts and requests change nobody's pay" (script: Script, nurse: Nurse) {
  history = script.play()
  alone = history.map(version => Published {
    at: version.at,
    shifts: version.shifts.filter(shift => shift.nurse == nurse).reversed(),
    asked: version.asked.filter(((name, shift)) => name == nurse.name and shift.nurse == nurse),
  })

  expect script.owed(alone, nurse).payments == script.owed(history, nurse).payments
}

test "a version after the window lowers no minute's pay, and a request raises none" (
  script: Script,
  nurse: Nurse,
) {
  history = script.play()
  later = script.percents(history, nurse)
  for at in 1..history.size {
    if history[at].at - history[at - 1].at <= window_of(script) { continue }
    earned = script.percents(history[..at], nurse)
    for minute, percent in earned { expect (later.get(minute) else 0) >= percent }
    expect script.percents(history[..at] + [asked_by(nurse, history, at)], nurse) == earned
  }
}

test "within the window too, a version that changes nothing back lowers no pay" (
  script: Script,
  nurse: Nurse,
) {
  history = script.play()
  edits = model.changes_of(script, history, nurse)
  for at in 1..history.size {
    recent =
      edits.filter(one => one.version < at and history[at].at - one.published <= window_of(script))
    open = Set.of(recent.flat_map(one => one.gained + one.lost))
    changed = edits.filter(one => one.version == at).flat_map(one => one.gained + one.lost)
    if changed.any(minute => open.has(minute)) { continue }
    later = script.percents(history[..at + 1], nurse)
    for minute, percent in script.percents(history[..at], nurse) {
      expect (later.get(minute) else 0) >= percent
    }
  }
}

test "any mistake that's withdrawn in the window changes nobody's pay" (
  script: Script,
  mistake: Script,
  nurse: Nurse,
) {
  history = script.play()
  wrong = mistake.play().last() else panic("a history has a posted roster")
  for at in 1..history.size {
    if history[at].at - history[at - 1].at < 2h { continue }
    fix = Published { at: history[at].at - 5m, shifts: history[at - 1].shifts }
    slip = Published { at: fix.at - window_of(script), shifts: wrong.shifts }
    with_slip = history[..at] + [slip, fix] + history[at..]
    expect script.percents(with_slip, nurse) == script.percents(history, nurse)
  }
}

test "nor does a mistake that's made and withdrawn among other corrections" (
  script: Script,
  mistake: Actions,
  nurse: Nurse,
) {
  history = script.play()
  for at in 1..=history.size {
    previous = history[at - 1]
    next_at = history.get(at)?.at else previous.at + 24h
    var slip = Published { at: min(previous.at + 20m, next_at), shifts: previous.shifts }
    for (action, _) in mistake {
      histories.apply(edit slip.shifts, action, history[max(at - 2, 0)].shifts)
    }

    fix = Published { at: min(slip.at + window_of(script), next_at), shifts: previous.shifts }
    with_slip = history[..at] + [slip, fix] + history[at..]

    if model.reverses_an_edit(script, with_slip, nurse, at) { continue }
    expect unnumbered(script.owed(with_slip, nurse).payments)
      == unnumbered(script.owed(history, nurse).payments)
  }
}

// Returns the versions that changed each minute, without the edits that were exactly reversed in
// the window, or the other pairs that changed it back in it. A minute that has none is left out.
fn lasting_changes(script: Script, history: [Published], nurse: Nurse) -> Map<Int, List<Int>> {
  window = window_of(script)
  reversals = model.reversals(model.changes_of(script, history, nurse), window)
  var changes = Map<Int, List<Int>>()
  for at in 1..history.size {
    undone =
      Set.of(reversals.filter(one => one.version == at).flat_map(one => one.gained + one.lost))
    edited = differing(history[at - 1].shifts, history[at].shifts)
    for minute in edited.filter(shift => shift.nurse == nurse).flat_map(shift => shift.minutes()) {
      is_same = history[at - 1].has_minute(nurse, minute) == history[at].has_minute(nurse, minute)
      if is_same or undone.has(minute) { continue }
      edit versions = changes.get_or_insert(minute, [])
      if versions.last() is some(last) and history[at].at - history[last].at <= window {
        _ = versions.pop()
      } else {
        versions.push(at)
      }
    }
  }

  changes.retain((_, versions) => not versions.is_empty())
  changes
}

test "the employer pays for the minutes that stay changed, and for no others" (
  script: Script,
  nurse: Nurse,
) {
  history = script.play().map(version => Published { ..version, asked: [] })
  paid = script.percents(history, nurse)
  changes = lasting_changes(script, history, nurse)
  for minute, _ in paid { expect changes.has(minute) }
  for minute, versions in changes {
    for at in versions {
      notice = script.terms.place.moment(minute) - history[at].at
      if history[at].has_minute(nurse, minute) and notice < 24h {
        expect (paid.get(minute) else 0) >= 25
      }
    }
  }
}

test "minutes that are lost at short notice and never replaced are paid as canceled" (
  script: Script,
  nurse: Nurse,
) {
  // With every version published after the shifts, none has any notice.
  history = script.play().map(version => Published { ..version, at: version.at + 200h, asked: [] })
  paid = script.percents(history, nurse)
  changes = lasting_changes(script, history, nurse)
  has_new_minutes =
    changes.any((minute, versions) => versions.any(at => history[at].has_minute(nurse, minute)))
  if has_new_minutes { return }
  for minute, _ in changes { expect (paid.get(minute) else 0) >= 50 }
}

// Returns the history as the employer's alone, with no notice and no version in another's window.
fn imposed(script: Script) -> List<Published> {
  history = script.play()
  List.filled_by(history.size, at => Published {
    at: history[0].at + 200h + 2h * at,
    shifts: history[at].shifts,
  })
}

fn period_of(script: Script, minute: Int) -> Int {
  (first_day, days, _) = script.terms.guarantee else panic("it has a guarantee")
  (script.terms.place.clock(minute) / (24 * 60) - first_day).floor_div(days)
}

// Returns the script with a guarantee that's the highest premium.
fn with_guarantee(script: Script, first_day: Day, days: PeriodDays) -> Script {
  terms = Terms { ..script.terms, rest: none, night: none, guarantee: (first_day, days, :full) }
  Script { ..script, terms }
}

// For each period, returns the minutes that each version has in it, and those that were made up.
fn by_period(script: Script, history: [Published], nurse: Nurse) -> List<(List<Int>, Int)> {
  made_up = script.owed(history, nurse).payments
    .filter(payment => payment.premium == :guarantee)
    .flat_map(payment => script.paid_minutes(nurse, payment))
  model.periods.map(
    period => (
      history.map(
        version => Int(version.minutes(nurse).count(it => period_of(script, it) == period))
      ),
      Int(made_up.count(it => period_of(script, it) == period)),
    )
  )
}

test "the guarantee makes up the furthest that a period's hours ever fell, no more and no less" (
  drawn: Script,
  first_day: Day,
  days: PeriodDays,
  nurse: Nurse,
) {
  script = with_guarantee(drawn, first_day, days)
  for (versions, made_up) in by_period(script, imposed(script), nurse) {
    var most = 0, furthest = 0
    for rostered in versions {
      most = max(most, min(rostered, script.guaranteed_minutes(nurse)))
      furthest = max(furthest, most - rostered)
    }

    expect made_up == furthest
  }
}

test "with corrections and requests too, it makes up no more than some version was short" (
  drawn: Script,
  first_day: Day,
  days: PeriodDays,
  nurse: Nurse,
) {
  script = with_guarantee(drawn, first_day, days)
  for (versions, made_up) in by_period(script, script.play(), nurse) {
    expect versions.any(rostered => made_up <= max(0, script.guaranteed_minutes(nurse) - rostered))
  }
}

test "each payment names edits that weren't asked for, and that touch its minutes" (
  script: Script,
  nurse: Nurse,
) {
  owed = script.owed(script.play(), nurse)
  expect owed.total == owed.payments.sum(payment => payment.amount)
  for payment in owed.payments {
    causes = payment.edits.map(number => owed.edits[number - 1])
    expect causes.all(cause => cause.outcome == :paid and not cause.requested_by.has(nurse.name))
    shifts = causes
      .flat_map(cause => [cause.before, cause.after])
      .filter_map(shift => shift.map(it => script.duty(nurse, it)))
    for minute in script.paid_minutes(nurse, payment) {
      expect shifts.any(shift => shift.start <= minute < shift.end)
    }
  }
}
