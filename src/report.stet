// Writes a statement for people to read, with times on the hospital's clocks.
import printf
import unicode
import zone
import ./clock_times { Length }
import ./input { Percent, Rate }
import ./statement { Compensation, Edit, Interval, Payment, Statement }

// Leaves out the people who have no edits to list.
pub fn text(whole: Statement) -> Text {
  time_zone = input.load_zone(whole.time_zone)
  var written = ""
  if whole.run is some(id) and whole.cutoff is some(cutoff) {
    written.add(
      "Run {printf.replace_control_chars(id)}: up to {time_zone.format("%F %R", cutoff)}\n\n"
    )
  }

  for owed in whole.people {
    if not owed.edits.is_empty() { written.add("{section(owed, time_zone)}\n") }
  }

  "{written}Total: {whole.total}\n"
}

fn section(owed: Compensation, time_zone: zone.Zone) -> Text {
  edits = unicode.format_table(owed.edits.map(found => edit_row(found, time_zone)), [])
  payments = unicode.format_table(owed.payments.map(payment => payment_row(payment, time_zone)), [
    :left,
    :right,
  ])

  var written = "{printf.replace_control_chars(owed.person)}: {owed.total}\n"
  for line in edits.lines() + payments.lines() { written.add("  {line}\n") }
  written
}

fn edit_row(found: Edit, time_zone: zone.Zone) -> List<Text> {
  shifts = [found.before, found.after].filter_map(shift => shift.map(it => times(it, time_zone)))
  by = if found.requested_by.is_empty() { "" } else { " (by {found.requested_by.join(", ")})" }
  [
    "#{found.number}",
    found.version,
    found.kind.name,
    shifts.join(" to "),
    "{found.outcome.text}{by}",
  ]
}

fn payment_row(payment: Payment, time_zone: zone.Zone) -> List<Text> {
  numbers = payment.edits.map(number => "#{number}").join(", ")
  notice = if Size.of(payment.notice_minutes) is some(minutes) {
    "{Length { minutes }}"
  } else {
    "no"
  }

  [
    "for {numbers}",
    "{payment.amount}",
    payment.premium.name.replace("_", " "),
    "{Length { minutes: payment.minutes }} at {pricing(payment)}",
    "{notice} notice",
    payment.times.map(part => times(part, time_zone)).join(", "),
  ]
}

// Names the rates only where a payment settles minutes that were paid at another.
fn pricing(payment: Payment) -> Text {
  due = percentage(payment.percent)
  paid = payment.percent_paid else 0
  if payment.hourly_rate is some(rate) and payment.rate_paid is some(rate_paid) {
    "{due} of {rate_text(rate)} less {percentage(paid)} of {rate_text(rate_paid)}"
  } else if paid > 0 {
    "{due} less {percentage(paid)}"
  } else {
    due
  }
}

// A rate has four decimals, and the last two are only shown if they're needed.
fn rate_text(rate: Rate) -> Text { rate.text().trim_suffix("0").trim_suffix("0") }

fn percentage(percent: Percent) -> Text { "{percent.text().without_trailing_zeros()}%" }

// The end has its date only if the interval could be a whole day, which a clock change makes 23h.
fn times(interval: Interval, time_zone: zone.Zone) -> Text {
  end = time_zone.format(
    if interval.end - interval.start < 23h { "%R" } else { "%F %R" },
    interval.end,
  )
  "{time_zone.format("%F %R", interval.start)}-{end}"
}
