// The terms of the claims on `calculate`. They read only the input and the statement. All that they
// share with the code is `moment_in` and `start_of_day`, which read the hospital's clocks.
import zone { Zone }
import ./awards { Premium }
import ./clock_times { Length, Time }
import ./input {
  Agreement, Band, Input, Percent, Person, Rate, RateChange, Request, Shift, Version,
}
import ./statement { Compensation, Edit, Interval, Payment }

// Minutes are counted from the start of 1970.
pub spec fn is_at(written: Time, minute: Int, time_zone: Zone) -> Bool {
  written.moment_in(time_zone) is some(moment) and moment.seconds() == minute * 60
}

// Says that no more than `longest` really passes from a shift's start to its end.
pub spec fn lasts_at_most(shift: Shift, longest: Length, time_zone: Zone) -> Bool {
  shift.start.moment_in(time_zone) is some(start)
    and shift.end.moment_in(time_zone) is some(end)
    and end.micros() - start.micros() <= longest.minutes * 60_000_000
}

pub spec fn has_no_long_shift(given: Input, time_zone: Zone) -> Bool {
  every version in given.versions {
    every shift in version.shifts {
      lasts_at_most(shift, given.agreement.longest_shift, time_zone)
    }
  }
}

// One person's side of the input.
pub spec data View { id: Text, time_zone: Zone }

pub spec fn View.owns(self, shift: Shift, start: Int, end: Int) -> Bool {
  shift.person == @id
    and is_at(shift.start, start, @time_zone)
    and is_at(shift.end, end, @time_zone)
}

// Says that one of the shifts is the person's, and has these times.
pub spec fn View.is_listed(self, shifts: [Shift], start: Int, end: Int) -> Bool {
  any shift in shifts { @owns(shift, start, end) }
}

// Says that there's a request by `name` for the person's shift with these times.
pub spec fn View.is_asked(self, requests: [Request], name: Str, start: Int, end: Int) -> Bool {
  any request in requests {
    request.by.has(name) and @is_listed(request.shifts, start, end)
  }
}

spec fn View.is_only_in(self, shift: Interval, version: Version, other: Version) -> Bool {
  start = shift.start.seconds() / 60
  end = shift.end.seconds() / 60
  @is_listed(version.shifts, start, end) and not @is_listed(other.shifts, start, end)
}

spec fn View.has_request(self, version: Version, name: Str, shift: Interval?) -> Bool {
  shift is some(times)
    and @is_asked(version.requests, name, times.start.seconds() / 60, times.end.seconds() / 60)
}

// Says that a version made this edit to the person's shifts, and that the edit names just those who
// asked for it there.
pub spec fn View.is_edit(self, found: Edit, earlier: Version, later: Version) -> Bool {
  found.version == later.id
    and (if found.before is some(shift) { @is_only_in(shift, earlier, later) })
    and (if found.after is some(shift) { @is_only_in(shift, later, earlier) })
    and every name: Text {
      found.requested_by.has(name)
        == (@has_request(later, name, found.before) or @has_request(later, name, found.after))
    }
}

pub spec fn View.has_true_edits(self, owed: Compensation, versions: [Version]) -> Bool {
  every found in owed.edits {
    any at in 1..versions.size { @is_edit(found, versions[at - 1], versions[at]) }
  }
}

// Says that one of the shifts is the person's, and includes this minute.
pub spec fn View.works(self, shifts: [Shift], minute: Int) -> Bool {
  any shift in shifts {
    shift.person == @id
      and shift.start.moment_in(@time_zone) is some(start)
      and shift.end.moment_in(@time_zone) is some(end)
      and start.seconds() <= minute * 60 < end.seconds()
  }
}

spec fn includes(shift: Interval?, minute: Int) -> Bool {
  shift is some(times) and times.start.seconds() <= minute * 60 < times.end.seconds()
}

// Says that a version made this edit, and so took a minute from free to rostered, or back.
pub spec fn View.is_changed_by(self, minute: Int, found: Edit, versions: [Version]) -> Bool {
  any at in 1..versions.size {
    @is_edit(found, versions[at - 1], versions[at])
      and ((includes(found.after, minute) and not @works(versions[at - 1].shifts, minute))
        or (includes(found.before, minute) and not @works(versions[at].shifts, minute)))
  }
}

// Says that each minute in a payment was changed by one of the edits that the payment names.
pub spec fn View.pays_only_changes(self, owed: Compensation, versions: [Version]) -> Bool {
  every payment in owed.payments {
    every minute: Int {
      if is_paid_at(payment, minute) {
        any number in payment.edits {
          1 <= number <= owed.edits.size
            and @is_changed_by(minute, owed.edits[number - 1], versions)
        }
      }
    }
  }
}

// Says that a minute starts less than a band's notice after a version was published.
pub spec fn is_under(band: Band, published: Moment, minute: Int) -> Bool {
  minute * 60_000_000 - published.micros() < (1m * band.under.minutes).micros()
}

// Says that a version was published within the correction window of a moment, on either side.
pub spec fn View.is_near(self, version: Version, moment: Moment, given: Input) -> Bool {
  window = 1m * given.agreement.correction_window.minutes
  version.published.moment_in(@time_zone) is some(published)
    and published - moment <= window
    and moment - published <= window
}

// Says that a version has a request by the person for a shift of theirs that includes this minute.
spec fn View.asks_about(self, minute: Int, version: Version) -> Bool {
  any request in version.requests { request.by.has(@id) and @works(request.shifts, minute) }
}

// Says that the version at `at` rostered a free minute without being asked to, and that no version
// within the correction window freed it.
pub spec fn View.is_given(self, minute: Int, given: Input, at: Int, published: Moment) -> Bool {
  versions = given.versions
  1 <= at < versions.size
    and versions[at].published.moment_in(@time_zone) == published
    and @works(versions[at].shifts, minute)
    and not @works(versions[at - 1].shifts, minute)
    and not @asks_about(minute, versions[at])
    and every other in 1..versions.size {
      if @is_near(versions[other], published, given)
          and @works(versions[other - 1].shifts, minute) {
        @works(versions[other].shifts, minute)
      }
    }
}

// Says that each minute that the person is given at short notice is paid as moved or added, or
// better.
pub spec fn View.pays_new_minutes(self, owed: Compensation, given: Input) -> Bool {
  every at, version in given.versions {
    every band in given.agreement.notice_bands {
      every minute: Int {
        if version.published.moment_in(@time_zone) is some(published)
            and @is_given(minute, given, at, published)
            and is_under(band, published, minute)
            and min(band.moved, band.added) > 0 {
          pay_at_least(owed.payments, minute, min(band.moved, band.added))
        }
      }
    }
  }
}

// Says that the version at `at` freed a rostered minute without being asked to, and that neither it
// nor any version within the correction window has a new or altered shift for the person.
pub spec fn View.is_canceled(self, minute: Int, given: Input, at: Int, published: Moment) -> Bool {
  versions = given.versions
  1 <= at < versions.size
    and versions[at].published.moment_in(@time_zone) == published
    and @works(versions[at - 1].shifts, minute)
    and not @works(versions[at].shifts, minute)
    and not @asks_about(minute, versions[at])
    and every other in 1..versions.size {
      if @is_near(versions[other], published, given) {
        @adds_nothing(versions[other - 1], versions[other])
      }
    }
}

spec fn View.adds_nothing(self, earlier: Version, later: Version) -> Bool {
  every start: Int {
    every end: Int {
      if @is_listed(later.shifts, start, end) { @is_listed(earlier.shifts, start, end) }
    }
  }
}

// Says that each minute that's canceled at short notice is paid as canceled, or better.
pub spec fn View.pays_cancellations(self, owed: Compensation, given: Input) -> Bool {
  every at, version in given.versions {
    every band in given.agreement.notice_bands {
      every minute: Int {
        if version.published.moment_in(@time_zone) is some(published)
            and @is_canceled(minute, given, at, published)
            and is_under(band, published, minute)
            and band.canceled > 0 {
          pay_at_least(owed.payments, minute, band.canceled)
        }
      }
    }
  }
}

// Says that each payment names some edits, and that the person isn't among those who asked for
// them.
pub spec fn pays_no_request(owed: Compensation) -> Bool {
  every payment in owed.payments {
    payment.edits.size > 0 and every number in payment.edits {
      1 <= number <= owed.edits.size and not owed.edits[number - 1].requested_by.has(owed.person)
    }
  }
}

// Says that a band has this much notice, in whole minutes, and that the agreement then gives this
// percentage for this premium.
pub spec fn is_agreed(
  premium: Premium,
  percent: Percent,
  notice: Int,
  agreement: Agreement,
) -> Bool {
  any band in agreement.notice_bands {
    notice < band.under.minutes and match premium {
      :moved => percent == band.moved
      :canceled => percent == band.canceled
      :added => percent == band.added
      :lost_rest => agreement.rest is some(rule) and percent == rule.percent
      :lost_night => agreement.night is some(rule) and percent == rule.percent
      :guarantee => agreement.guarantee is some(rule) and percent == rule.percent
    }
  }
}

pub spec fn are_agreed(payments: [Payment], agreement: Agreement) -> Bool {
  every payment in payments {
    is_agreed(payment.premium, payment.percent, payment.notice_minutes, agreement)
  }
}

pub spec fn is_paid_at(payment: Payment, minute: Int) -> Bool {
  any part in payment.times { part.start.seconds() <= minute * 60 < part.end.seconds() }
}

pub spec fn pay_at_least(payments: [Payment], minute: Int, percent: Percent) -> Bool {
  any payment in payments { is_paid_at(payment, minute) and payment.percent >= percent }
}

pub spec fn pay_each_minute_once(payments: [Payment]) -> Bool {
  every a in 0..payments.size {
    every b in 0..payments.size {
      every minute: Int {
        if is_paid_at(payments[a], minute) and is_paid_at(payments[b], minute) { a == b }
      }
    }
  }
}

// Says that a payment's times are in order and apart, and that `minutes` is their length.
pub spec fn counts_its_times(payment: Payment) -> Bool {
  times = payment.times
  payment.minutes == times.sum(part => (part.end.seconds() - part.start.seconds()) / 60)
    and every later in 0..times.size {
      times[later].start < times[later].end
        and every earlier in 0..later { times[earlier].end < times[later].start }
    }
}

// Says that a run with this cutoff knows of a change. The whole statement has no cutoff.
pub spec fn is_known(change: RateChange, time_zone: Zone, cutoff: Moment?) -> Bool {
  end = cutoff else return true
  written = change.entered else return true
  written.moment_in(time_zone) is some(entered) and entered <= end
}

// The rate of the last known change whose day has begun by a minute, or else the person's own.
pub spec fn rate_at(person: Person, minute: Int, time_zone: Zone, cutoff: Moment?) -> Rate {
  latest = person.rate_changes.last_where(change => {
    is_known(change, time_zone, cutoff)
      and time_zone.start_of_day(change.from).micros() <= minute * 60_000_000
  })

  latest?.hourly_rate else person.hourly_rate
}

// The rate at a payment's first minute.
pub spec fn rate_of(payment: Payment, person: Person, time_zone: Zone, cutoff: Moment?) -> Rate {
  first = payment.times.first() else return 0
  rate_at(person, first.start.seconds() / 60, time_zone, cutoff)
}

// A payment's minutes times its percentage of the rate, less any that was already paid. This is in
// 60,000,000ths of a cent.
pub spec fn worth(payment: Payment, person: Person, time_zone: Zone, cutoff: Moment?) -> Int {
  rate = rate_of(payment, person, time_zone, cutoff)
  paid = (payment.percent_paid?.units else 0) * (payment.rate_paid else rate).units
  (payment.percent.units * rate.units - paid) * payment.minutes
}

// Says that one rate is in force for all of a payment, and that its amount is less than a cent from
// exact.
pub spec fn is_priced(payment: Payment, person: Person, time_zone: Zone, cutoff: Moment?) -> Bool {
  counts_its_times(payment)
    and (every minute: Int {
      if is_paid_at(payment, minute) {
        rate_at(person, minute, time_zone, cutoff) == rate_of(payment, person, time_zone, cutoff)
      }
    })
    and -60_000_000
      < worth(payment, person, time_zone, cutoff) - payment.amount.units * 60_000_000
      < 60_000_000
}

// Says that each payment is priced, and that together they come to the exact total, rounded half
// up.
pub spec fn are_priced(payments: [Payment], person: Person, time_zone: Zone) -> Bool {
  cents = payments.sum(payment => payment.amount.units)
  exact = payments.sum(payment => worth(payment, person, time_zone, none))
  -30_000_000 <= exact - cents * 60_000_000 < 30_000_000
    and every payment in payments { is_priced(payment, person, time_zone, none) }
}

// Says that a payment's minutes are new, or are due a higher percentage or another rate than
// they've had, and that their pay doesn't fall.
pub spec fn is_further_pay(payment: Payment) -> Bool {
  paid = payment.percent_paid else return false
  rate = payment.hourly_rate else return false
  old_rate = payment.rate_paid else return paid == 0 or paid < payment.percent
  old_rate != rate
    and paid <= payment.percent
    and paid.units * old_rate.units <= payment.percent.units * rate.units
}

// Says that minutes that have been paid are said to have had the rate known by the `previous`
// cutoff.
pub spec fn name_the_old_rates(
  payments: [Payment],
  person: Person,
  time_zone: Zone,
  previous: Moment,
) -> Bool {
  every payment in payments {
    every minute: Int {
      if is_paid_at(payment, minute) and payment.percent_paid is some(paid) and paid > 0 {
        (payment.rate_paid else payment.hourly_rate) == rate_at(person, minute, time_zone, previous)
      }
    }
  }
}

// Says that a run's payment names its rate, is only for minutes before the cutoff, and takes
// nothing back.
pub spec fn is_due(payment: Payment, person: Person, cutoff: Moment, time_zone: Zone) -> Bool {
  is_priced(payment, person, time_zone, cutoff)
    and payment.hourly_rate == rate_of(payment, person, time_zone, cutoff)
    and payment.amount >= 0
    and is_further_pay(payment)
    and every minute: Int {
      if is_paid_at(payment, minute) { minute * 60_000_000 < cutoff.micros() }
    }
}

// Says that a run shows an edit as paid, that the person didn't ask for it, and that its window had
// closed by the cutoff.
pub spec fn View.is_payable(self, found: Edit, given: Input, cutoff: Moment) -> Bool {
  found.outcome == :paid and not found.requested_by.has(@id) and any version in given.versions {
    version.id == found.version
      and version.published.moment_in(@time_zone) is some(published)
      and cutoff - published >= 1m * given.agreement.correction_window.minutes
  }
}

// Says that a run's payment names only such edits, and that one of them changed each of its
// minutes.
pub spec fn View.has_causes(
  self,
  payment: Payment,
  listed: [Edit],
  given: Input,
  cutoff: Moment,
) -> Bool {
  payment.edits.size > 0
    and (every number in payment.edits {
      any found in listed { found.number == number and @is_payable(found, given, cutoff) }
    })
    and every minute: Int {
      if is_paid_at(payment, minute) {
        any found in listed {
          payment.edits.has(found.number) and @is_changed_by(minute, found, given.versions)
        }
      }
    }
}

// All that a run promises one person without comparing it with another run.
pub spec fn is_sound_run(
  owed: Compensation,
  person: Person,
  given: Input,
  cutoff: Moment,
  time_zone: Zone,
) -> Bool {
  view = View { id: person.id, time_zone }
  owed.person == person.id
    and owed.total.units == owed.payments.sum(payment => payment.amount.units)
    and pay_each_minute_once(owed.payments)
    and are_agreed(owed.payments, given.agreement)
    and view.has_true_edits(owed, given.versions)
    and every payment in owed.payments {
      is_due(payment, person, cutoff, time_zone)
        and view.has_causes(payment, owed.edits, given, cutoff)
    }
}
