// Builds the inputs for tests, and sums up the results. Everything happens in March 2027.
import time
import ./change_pay
import ./clock_times { Length, Time }
import ./input {
  Agreement, Band, Input, Night, PayRun, Person, Rate, RateChange, Request, Shift, Version,
}
import ./statement { Payment, Statement }

pub fn hours(count: Int) -> Length { Length { minutes: count * 60 } }

// Reads a day and a time, such as "10 07:00".
pub fn at(text: Str) -> Time {
  Time.read("2027-03-{text}") else panic("a test's time is valid")
}

// Reads shifts such as "ann 10 07:00-15:00, bo 10 23:00-07:00". The second ends on the 11th.
pub fn shifts(text: Str) -> List<Shift> {
  if text.is_empty() { return [] }
  text.split(',').map(part => {
    [person, day, start, end] =
      part.replace("-", " ").words().map(word => Text(word)) else panic("a shift has four parts")
    first_day = day.to_int() else panic("a day is a number")
    last_day = if end <= start { first_day + 1 } else { first_day }
    Shift { person, start: at("{day} {start}"), end: at("{last_day.zero_pad(2)} {end}") }
  })
}

pub fn version(published: Str, listed: Str) -> Version {
  Version { id: "{published} {listed}", published: at(published), shifts: shifts(listed) }
}

pub fn posted(listed: Str) -> Version { version("01 00:00", listed) }

// Adds a request by these people, such as "ann bo".
pub fn asked(take base: Version, by: Str, listed: Str) -> Version {
  request = Request { by: by.words().map(word => Text(word)), shifts: shifts(listed) }
  Version { ..base, requests: base.requests + [request] }
}

// Takes a day of the month, such as "08".
pub fn raise(day: Str, hourly_rate: Rate) -> RateChange {
  RateChange {
    from: time.Date.read("2027-03-{day}") else panic("a test's date is valid"),
    hourly_rate,
  }
}

// A rate change that payroll learned of at a time such as "10 09:00".
pub fn late(day: Str, hourly_rate: Rate, entered: Str) -> RateChange {
  RateChange { ..raise(day, hourly_rate), entered: at(entered) }
}

// Nights are from 23:00 to 07:00, at 20%.
pub fn overnight() -> Night {
  [from, to] =
    ["23:00", "07:00"].filter_map(text => time.TimeOfDay.read(text)) else panic("they're times")
  Night { from, to, percent: 20 }
}

// At 60 an hour, a payment's amount is its minutes times its percentage.
pub fn sample(versions: [Version]) -> Input {
  Input {
    agreement: Agreement {
      time_zone: "America/Toronto",
      move_within: hours(24),
      correction_window: Length { minutes: 30 },
      notice_bands: [
        Band { under: hours(72), moved: 5, canceled: 15, added: 10 },
        Band { under: hours(24), moved: 25, canceled: 50, added: 40 },
      ],
    },
    staff: [Person { id: "ann", hourly_rate: 60 }, Person { id: "bo", hourly_rate: 60 }],
    versions: copy versions,
  }
}

// The runs "a", "b" and "c" end as the 8th, 15th and 22nd begin.
pub fn in_runs(versions: [Version]) -> Input {
  ends = [("a", "08 00:00"), ("b", "15 00:00"), ("c", "22 00:00")]
  Input { ..sample(versions), pay_runs: ends.map(((id, end)) => PayRun { id, cutoff: at(end) }) }
}

pub fn pay(given: Input) -> Text { payments_in(change_pay.calculate(given)) }

// The pay when the `first` roster is changed at noon on the 9th, and corrected at this time.
pub fn corrected(first: Str, mistake: Str, meant: Str, clock: Str = "12:10") -> Text {
  pay(sample([posted(first), version("09 12:00", mistake), version("09 {clock}", meant)]))
}

// The pay when the `first` roster is changed at noon on the 9th, and again at 12:25 and 12:50.
pub fn corrected_twice(first: Str, mistake: Str, second_mistake: Str, meant: Str) -> Text {
  pay(sample([
    posted(first),
    version("09 12:00", mistake),
    version("09 12:25", second_mistake),
    version("09 12:50", meant),
  ]))
}

// Lists the payments, as in "ann #1 canceled 8h 240.00".
pub fn payments_in(whole: Statement) -> Text {
  var lines = List<Text>()
  for owed in whole.people {
    for payment in owed.payments {
      numbers = payment.edits.map(number => "#{number}").join("")
      length = Length { minutes: payment.minutes }
      lines.push("{owed.person} {numbers} {payment.premium.name} {length} {payment.amount}")
    }
  }

  lines.join(", ")
}

// Returns the payments without their edits' numbers, which any edit in between would shift.
pub fn unnumbered(payments: [Payment]) -> List<Payment> {
  payments.map(payment => Payment { ..payment, edits: [] })
}

// Lists Ann's edits, as in "move paid, addition requested".
pub fn outcomes(given: Input) -> Text {
  edits = change_pay.calculate(given).people[0].edits
  edits.map(found => "{found.kind.name} {found.outcome.name}").join(", ")
}
