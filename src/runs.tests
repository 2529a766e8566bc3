// Tries pay runs on generated histories: against a slow model that works from whole statements, a
// minute at a time, and against NOTES.md's rules 10 to 12.
import ./change_pay
import ./histories { Nurse, Published, Raise, Script, differing }
import ./input { Input, PayRun, Percent }
import ./statement { Compensation, Outcome, Payment }

// How much later than usual the versions are published, so that more shifts are past.
table Delay | duration: Duration {
  midway    | 60h
  afterward | 100h
  on_time   | 0h
}

type Position = Int where 0 <= it <= 11
type Hour = Int where 0 <= it <= 72

// A cutoff is some minutes after a version, often at the edge of a window, or is among the shifts.
table After        | minutes: Int {
  in_window        | 29
  at_once          | 0
  at_window_end    | 30
  past_window      | 31
  past_long_window | 61
  just_before      | -1
}

type Cutoff = near(Position, After) | among_shifts(Hour)
type Cutoffs = List<Cutoff> where it.size <= 5

data Drawn { script: Script, delay: Delay, first: (Position, After), more: Cutoffs }

// The last of the cutoffs comes after every shift and window.
data Payroll { script: Script, history: List<Published>, cutoffs: List<Moment> }

fn Drawn.payroll(self) -> Payroll {
  history = @script.play().map(version => Published { ..version, at: version.at + @delay.duration })
  place = @script.terms.place
  cutoffs = (@more + [Cutoff.near(@first.0, @first.1)]).map(cutoff => match cutoff {
    :near(at, after) => history[at % history.size].at.round_down(1m) + 1m * after.minutes
    :among_shifts(hour) => place.moment(hour * 60)
  })

  Payroll {
    script: @script,
    history,
    cutoffs: Set.of(cutoffs).keys().sorted() + [place.moment(60_000)],
  }
}

// Each run's id is its position.
fn Payroll.input(self) -> Input {
  runs = List.filled_by(@cutoffs.size, at => PayRun { id: "{at}", cutoff: :exact(@cutoffs[at]) })
  Input { ..@script.input(@history), pay_runs: runs }
}

fn Payroll.run(self, at: Int, nurse: Nurse) -> Compensation {
  change_pay.calculate_run(@input(), "{at}").people[Int(nurse)]
}

// Returns the versions up to a cutoff in which the nurse has edits.
fn Payroll.edited(self, cutoff: Moment, nurse: Nurse) -> List<Int> {
  List.filled_by(@history.size - 1, at => Int(at + 1)).filter(at => {
    @history[at].at <= cutoff
      and differing(@history[at - 1].shifts, @history[at].shifts).any(shift => shift.nurse == nurse)
  })
}

// Returns those whose edits are held.
fn Payroll.held(self, cutoff: Moment, nurse: Nurse) -> List<Int> {
  window = 1m * @script.terms.window.minutes
  edited = @edited(cutoff, nurse)
  var held = edited.filter(at => @history[at].at + window > cutoff)
  for _ in edited {
    held =
      edited.filter(at => held.any(other => 0m <= @history[other].at - @history[at].at <= window))
  }

  held
}

// Returns the payments that are due by a cutoff, each with its minutes that come before it.
fn Payroll.due(self, cutoff: Moment, nurse: Nurse) -> List<(Payment, List<Int>)> {
  held = @held(cutoff, nurse)
  versions = ([0] + @edited(cutoff, nurse)).filter(at => not held.has(at))
  counted = versions.map(at => Published {
    at: @history[at].at,
    shifts: @history[at].shifts.filter(shift => shift.nurse == nurse),
    asked: @history[at].asked.filter(((_, shift)) => shift.nurse == nurse),
  })

  @script.owed(counted, nurse).payments.map(
    payment => (
      payment,
      @script.paid_minutes(nurse, payment)
        .filter(minute => @script.terms.place.moment(minute) < cutoff),
    )
  )
}

// In 60,000,000ths of a cent.
fn Payroll.worth(self, nurse: Nurse, minutes: [Int], percent: Int) -> Int {
  minutes.sum(minute => percent * @script.rate_at(nurse, minute).units)
}

fn Payroll.cents(self, nurse: Nurse, due: [(Payment, List<Int>)]) -> Int {
  exact = due.sum(((payment, minutes)) => @worth(nurse, minutes, payment.percent.units))
  (exact + 30_000_000) / 60_000_000
}

fn Payroll.expect_payments(self, run: Int, nurse: Nurse) {
  owed = @run(run, nurse)
  due = @due(@cutoffs[run], nurse)
  before = if run == 0 { [] } else { @due(@cutoffs[run - 1], nurse) }
  expect owed.total.units == @cents(nurse, due) - @cents(nurse, before)
  expect owed.total == owed.payments.sum(payment => payment.amount)

  paid =
    Map.of_pairs(before.flat_map(((payment, minutes)) => minutes.map(it => (it, payment.percent))))
  var actual = owed.payments.reversed()
  for (whole, minutes) in due {
    for percent_paid, piece in minutes.group_by(minute => paid.get(minute) else 0) {
      if percent_paid == whole.percent { continue }
      payment = actual.pop() else panic("a payment is missing")
      expect @script.paid_minutes(nurse, payment) == piece
      expect payment == Payment {
        ..whole,
        percent_paid,
        hourly_rate: @script.rate_at(nurse, piece[0]),
        minutes: piece.size,
        times: payment.times,
        amount: payment.amount,
      }

      exact = @worth(nurse, piece, whole.percent.units - percent_paid.units)
      expect (payment.amount.units * 60_000_000 - exact).abs() < 60_000_000
    }
  }

  expect actual.is_empty()
}

test "a run pays what's due by its cutoff, less what was due before" (drawn: Drawn, nurse: Nurse) {
  payroll = drawn.payroll()
  for run in 0..payroll.cutoffs.size { payroll.expect_payments(run, nurse) }
}

test "a run lists the edits that it pays or holds, as the statement does" (
  drawn: Drawn,
  nurse: Nurse,
) {
  payroll = drawn.payroll()
  usual = drawn.script.owed(payroll.history, nurse).edits
  for run, cutoff in payroll.cutoffs {
    owed = payroll.run(run, nurse)
    held = payroll.held(cutoff, nurse).map(version => "{version}")
    expect owed.edits == usual.filter_map(found => {
      is_named = owed.payments.any(payment => payment.edits.has(found.number))
      outcome: Outcome = if held.has(found.version) {
        :held
      } else if is_named {
        :paid
      } else {
        return none
      }

      statement.Edit { ..found, outcome }
    })
  }
}

test "a closed run doesn't depend on later versions, runs or raises" (drawn: Drawn, raise: Raise) {
  payroll = drawn.payroll()
  for run, cutoff in payroll.cutoffs {
    var then = copy payroll
    then.history.retain(version => version.at <= cutoff)
    if then.history.is_empty() { continue }
    then.cutoffs.truncate(run + 1)
    var now = copy payroll
    today = drawn.script.terms.place.clock((cutoff - drawn.script.terms.place.moment(0)) / 1m)
      .floor_div(24 * 60)
    for day in max(0, today + 1)..3 {
      then.script.raises[day] = none
      now.script.raises[day] = raise
    }

    expect change_pay.calculate_run(then.input(), "{run}")
      == change_pay.calculate_run(now.input(), "{run}")
  }
}

test "runs take nothing back, pay nothing twice, and add up to the statement" (
  drawn: Drawn,
  nurse: Nurse,
) {
  payroll = drawn.payroll()
  var paid = Map<Int, Percent>(), cents = 0
  for run in 0..payroll.cutoffs.size {
    for payment in payroll.run(run, nurse).payments {
      expect payment.amount >= 0
      cents += payment.amount.units
      for minute in drawn.script.paid_minutes(nurse, payment) {
        so_far = paid.get(minute) else 0
        expect payment.percent_paid == so_far and so_far < payment.percent
        paid[minute] = payment.percent
      }
    }
  }

  expect paid == drawn.script.percents(payroll.history, nurse)
  expect cents == drawn.script.owed(payroll.history, nurse).total.units
}
