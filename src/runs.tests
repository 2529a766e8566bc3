// Tries pay runs on generated histories: against a slow model that works from whole statements, a
// minute at a time, and against NOTES.md's rules 10 to 12.
import ./agreements { Day }
import ./change_pay
import ./histories { Nurse, Published, Raise, Script, differing }
import ./input { Input, Invalid, PayRun, Percent, Rate, RateChange }
import ./report
import ./statement { Compensation, Outcome, Payment }

// How much later than usual the versions are published, so that more shifts are past.
table Delay | duration: Duration {
  midway    | 60h
  afterward | 100h
  on_time   | 0h
}

type Position = Int where 0 <= it <= 11
type Hour = Int where 0 <= it <= 72

// A cutoff is some minutes after a version, often at the edge of a window, or is among the shifts.
table After        | minutes: Int {
  in_window        | 29
  at_once          | 0
  at_window_end    | 30
  past_window      | 31
  past_long_window | 61
  just_before      | -1
}

type Cutoff = near(Position, After) | among_shifts(Hour)
type Cutoffs = List<Cutoff> where it.size <= 5

data Drawn { script: Script, delay: Delay, first: (Position, After), more: Cutoffs }

// A new rate for a day, and when it's entered, which is some minutes after one of the cutoffs. It
// corrects any rate that the day already has.
type LateRaises = List<(Day, Raise, Position, After)> where it.size <= 6

data Entry { day: Day, raise: Raise, entered: Moment }

// The last of the cutoffs comes after every shift, window and entry.
data Payroll {
  script: Script,
  history: List<Published>,
  cutoffs: List<Moment>,
  late: List<Entry> = [],  // In order of entry. The script's own raises have always been known.
}

fn Drawn.payroll(self) -> Payroll {
  history = @script.play().map(version => Published { ..version, at: version.at + @delay.duration })
  place = @script.terms.place
  cutoffs = (@more + [Cutoff.near(@first.0, @first.1)]).map(cutoff => match cutoff {
    :near(at, after) => history[at % history.size].at.round_down(1m) + 1m * after.minutes
    :among_shifts(hour) => place.moment(hour * 60)
  })

  Payroll {
    script: @script,
    history,
    cutoffs: Set.of(cutoffs).keys().sorted() + [place.moment(60_000)],
  }
}

fn Drawn.with_late(self, raises: LateRaises) -> Payroll {
  var payroll = @payroll()
  for (day, raise, at, after) in raises {
    entered = payroll.cutoffs[at % (payroll.cutoffs.size - 1)] + 1m * after.minutes
    payroll.late.retain(entry => (entry.day, entry.entered) != (day, entered))
    payroll.late.push(Entry { day, raise, entered })
  }

  payroll.late.sort_by(entry => entry.entered)
  payroll
}

// Each run's id is its position.
fn Payroll.input(self) -> Input {
  runs = List.filled_by(@cutoffs.size, at => PayRun { id: "{at}", cutoff: :exact(@cutoffs[at]) })
  var given = Input { ..@script.input(@history), pay_runs: runs }
  late = @late.map(entry => RateChange {
    ..@script.rate_change(entry.day, entry.raise),
    entered: :exact(entry.entered),
  })

  for edit person in given.staff {
    person.rate_changes = (person.rate_changes + late).sorted_by(change => change.from)
  }

  given
}

// Returns the payroll as it would be if the raises entered after a cutoff had never been.
fn Payroll.known_by(self, cutoff: Moment) -> Payroll {
  Payroll { ..self, late: @late.filter(entry => entry.entered <= cutoff) }
}

// Returns the script as if each day had only ever had the last rate that was entered for it.
fn Payroll.latest(self) -> Script {
  var script = copy @script
  for entry in @late { script.raises[entry.day] = entry.raise }
  script
}

// Returns a run, or the reason that it's refused.
fn Payroll.printed(self, at: Int) -> Text {
  report.text(change_pay.calculate_run(@input(), "{at}") catch e { return e.problem.name })
}

fn Payroll.run(self, at: Int, nurse: Nurse) -> Compensation {
  change_pay.calculate_run(@input(), "{at}").people[Int(nurse)]
}

// Returns the versions up to a cutoff in which the nurse has edits.
fn Payroll.edited(self, cutoff: Moment, nurse: Nurse) -> List<Int> {
  List.filled_by(@history.size - 1, at => Int(at + 1)).filter(at => {
    @history[at].at <= cutoff
      and differing(@history[at - 1].shifts, @history[at].shifts).any(shift => shift.nurse == nurse)
  })
}

// Returns those whose edits are held.
fn Payroll.held(self, cutoff: Moment, nurse: Nurse) -> List<Int> {
  window = 1m * @script.terms.window.minutes
  edited = @edited(cutoff, nurse)
  var held = edited.filter(at => @history[at].at + window > cutoff)
  for _ in edited {
    held =
      edited.filter(at => held.any(other => 0m <= @history[other].at - @history[at].at <= window))
  }

  held
}

// Returns the payments that are due by a cutoff, each with its minutes that come before it.
fn Payroll.due(self, cutoff: Moment, nurse: Nurse) -> List<(Payment, List<Int>)> {
  held = @held(cutoff, nurse)
  versions = ([0] + @edited(cutoff, nurse)).filter(at => not held.has(at))
  counted = versions.map(at => Published {
    at: @history[at].at,
    shifts: @history[at].shifts.filter(shift => shift.nurse == nurse),
    asked: @history[at].asked.filter(((_, shift)) => shift.nurse == nurse),
  })

  @known_by(cutoff)
    .latest()
    .owed(counted, nurse).payments
    .map(
      payment => (
        payment,
        @script.paid_minutes(nurse, payment)
          .filter(minute => @script.terms.place.moment(minute) < cutoff),
      )
    )
}

// A percentage of a rate.
data Price { percent: Percent, rate: Rate }

// For one minute, in 60,000,000ths of a cent.
fn Price.worth(self) -> Int { @percent.units * @rate.units }

// Returns the price of each minute that's due by a run's cutoff. Nothing's due before the first.
fn Payroll.prices(self, run: Int, nurse: Nurse) -> Map<Int, Price> {
  cutoff = @cutoffs.get(run) else return Map()
  known = @known_by(cutoff).latest()
  Map.of_pairs(@due(cutoff, nurse).flat_map(((payment, minutes)) => {
    minutes.map(it => (it, Price { percent: payment.percent, rate: known.rate_at(nurse, it) }))
  }))
}

fn cents_for(prices: Map<Int, Price>) -> Int {
  (prices.values().sum(price => price.worth()) + 30_000_000) / 60_000_000
}

fn Payroll.expect_payments(self, run: Int, nurse: Nurse) {
  owed = @run(run, nurse)
  (due, paid) = (@prices(run, nurse), @prices(run - 1, nurse))
  expect owed.total.units == cents_for(due) - cents_for(paid)
  expect owed.total == owed.payments.sum(payment => payment.amount)

  var actual = owed.payments.reversed()
  for (whole, minutes) in @due(@cutoffs[run], nurse) {
    now = due.get(minutes.first() else continue) else panic("it's due")
    for before, piece in minutes.group_by(it => paid.get(it) else Price { ..now, percent: 0 }) {
      if before == now { continue }
      payment = actual.pop() else panic("a payment is missing")
      expect @script.paid_minutes(nurse, payment) == piece
      expect payment == Payment {
        ..whole,
        percent_paid: before.percent,
        hourly_rate: now.rate,
        rate_paid: if before.rate == now.rate { none } else { before.rate },
        minutes: piece.size,
        times: payment.times,
        amount: payment.amount,
      }

      exact = piece.size * (now.worth() - before.worth())
      expect (payment.amount.units * 60_000_000 - exact).abs() < 60_000_000
    }
  }

  expect actual.is_empty()
}

test "a run pays what's due by its cutoff, less what was due before" (drawn: Drawn, nurse: Nurse) {
  payroll = drawn.payroll()
  for run in 0..payroll.cutoffs.size { payroll.expect_payments(run, nurse) }
}

// Says that some minute is due less by a run's cutoff than it was by the one before.
fn Payroll.takes_back(self, run: Int) -> Bool {
  Nurse.all.any(nurse => {
    due = @prices(run, nurse)
    @prices(run - 1, nurse).any((minute, paid) => paid.worth() > (due.get(minute)?.worth() else 0))
  })
}

test "so it does with late raises, and is only refused once some minute's pay has fallen" (
  drawn: Drawn,
  raises: LateRaises,
) {
  payroll = drawn.with_late(raises)
  var has_fallen = false
  for run in 0..payroll.cutoffs.size {
    has_fallen = has_fallen or payroll.takes_back(run)
    if has_fallen {
      expect payroll.run(run, :ann) fails Invalid { problem: :takes_back, .. }
    } else {
      for nurse in Nurse.all { payroll.expect_payments(run, nurse) }
    }
  }
}

test "a run lists the edits that it pays or holds, as the statement does" (
  drawn: Drawn,
  nurse: Nurse,
) {
  payroll = drawn.payroll()
  usual = drawn.script.owed(payroll.history, nurse).edits
  for run, cutoff in payroll.cutoffs {
    owed = payroll.run(run, nurse)
    held = payroll.held(cutoff, nurse).map(version => "{version}")
    expect owed.edits == usual.filter_map(found => {
      is_named = owed.payments.any(payment => payment.edits.has(found.number))
      outcome: Outcome = if held.has(found.version) {
        :held
      } else if is_named {
        :paid
      } else {
        return none
      }

      statement.Edit { ..found, outcome }
    })
  }
}

test "a closed run doesn't depend on later versions, runs or raises" (drawn: Drawn, raise: Raise) {
  payroll = drawn.payroll()
  for run, cutoff in payroll.cutoffs {
    var then = copy payroll
    then.history.retain(version => version.at <= cutoff)
    if then.history.is_empty() { continue }
    then.cutoffs.truncate(run + 1)
    var now = copy payroll
    today = drawn.script.terms.place.clock((cutoff - drawn.script.terms.place.moment(0)) / 1m)
      .floor_div(24 * 60)
    for day in max(0, today + 1)..3 {
      then.script.raises[day] = none
      now.script.raises[day] = raise
    }

    expect change_pay.calculate_run(then.input(), "{run}")
      == change_pay.calculate_run(now.input(), "{run}")
  }
}

test "runs take nothing back, pay nothing twice, and add up to the statement" (
  drawn: Drawn,
  nurse: Nurse,
) {
  payroll = drawn.payroll()
  var paid = Map<Int, Percent>(), cents = 0
  for run in 0..payroll.cutoffs.size {
    for payment in payroll.run(run, nurse).payments {
      expect payment.amount >= 0
      cents += payment.amount.units
      for minute in drawn.script.paid_minutes(nurse, payment) {
        so_far = paid.get(minute) else 0
        expect payment.percent_paid == so_far and so_far < payment.percent
        paid[minute] = payment.percent
      }
    }
  }

  expect paid == drawn.script.percents(payroll.history, nurse)
  expect cents == drawn.script.owed(payroll.history, nurse).total.units
}

test "a closed run doesn't depend on the raises and corrections entered after it" (
  drawn: Drawn,
  raises: LateRaises,
) {
  payroll = drawn.with_late(raises)
  for run, cutoff in payroll.cutoffs {
    expect payroll.printed(run) == payroll.known_by(cutoff).printed(run)
  }
}

test "with late raises, runs take nothing back, pay nothing twice, and add up unless refused" (
  drawn: Drawn,
  raises: LateRaises,
  nurse: Nurse,
) {
  payroll = drawn.with_late(raises)
  var paid = Map<Int, Int>(), cents = 0
  for run in 0..payroll.cutoffs.size {
    owed = payroll.run(run, nurse) catch Invalid { problem: :takes_back, .. } {
      expect payroll.printed(payroll.cutoffs.size - 1) == "takes_back"
      return
    }

    for payment in owed.payments {
      expect payment.amount >= 0
      cents += payment.amount.units
      rate = payment.hourly_rate else panic("a run names its rates")
      now = Price { percent: payment.percent, rate }
      before = Price { percent: payment.percent_paid else 0, rate: payment.rate_paid else rate }
      for minute in drawn.script.paid_minutes(nurse, payment) {
        expect (paid.get(minute) else 0) == before.worth() and before.worth() <= now.worth()
        paid[minute] = now.worth()
      }
    }
  }

  whole = change_pay.calculate(payroll.input()).people[Int(nurse)]
  expect whole == payroll.latest().owed(payroll.history, nurse)
  expect cents == whole.total.units
}
