// The terms of the claims on `calculate`. They read only the input and the statement, and share
// nothing with the code that works out the pay.
import ./input { Rate }
import ./statement { Compensation, Payment }

// Says that each payment names some edits, and that the person isn't among those who asked for
// them.
pub spec fn pays_no_request(owed: Compensation) -> Bool {
  every payment in owed.payments {
    payment.edits.size > 0 and every number in payment.edits {
      1 <= number <= owed.edits.size and not owed.edits[number - 1].requested_by.has(owed.person)
    }
  }
}

pub spec fn is_paid_at(payment: Payment, minute: Int) -> Bool {
  any part in payment.times { part.start.seconds() <= minute * 60 < part.end.seconds() }
}

pub spec fn pay_each_minute_once(payments: [Payment]) -> Bool {
  every a in 0..payments.size {
    every b in 0..payments.size {
      every minute: Int {
        if is_paid_at(payments[a], minute) and is_paid_at(payments[b], minute) { a == b }
      }
    }
  }
}

// Says that a payment's times are in order and apart, and that `minutes` is their length.
pub spec fn counts_its_times(payment: Payment) -> Bool {
  times = payment.times
  payment.minutes == times.sum(part => (part.end.seconds() - part.start.seconds()) / 60)
    and every later in 0..times.size {
      times[later].start < times[later].end
        and every earlier in 0..later { times[earlier].end < times[later].start }
    }
}

// In hundredths of a percent, times minutes. Times a rate's units, that's 60,000,000ths of a cent.
pub spec fn weight(payment: Payment) -> Int { payment.percent.units * payment.minutes }

// Says that each amount is less than a cent from its minutes times its percentage of the rate, and
// that together they come to the exact total, rounded half up.
pub spec fn are_priced_at(payments: [Payment], rate: Rate) -> Bool {
  cents = payments.sum(payment => payment.amount.units)
  -30_000_000 <= payments.sum(weight) * rate.units - cents * 60_000_000 < 30_000_000
    and every payment in payments {
      counts_its_times(payment)
        and -60_000_000
          < weight(payment) * rate.units - payment.amount.units * 60_000_000
          < 60_000_000
    }
}
