// What the library returns: what each person is owed, and why.
import json { Json }
import ./awards { Money, Premium }
import ./input { Percent, Rate }

// What's owed for the whole history, or paid in one run.
pub data Statement {
  time_zone: Text,
  run: Text? = none,  // Only a run has this and `cutoff`.
  cutoff: Moment? = none,
  total: Money,
  people: List<Compensation>,  // Everyone in the staff list, in its order.
}

pub Statement is Json

pub data Compensation { person: Text, total: Money, edits: List<Edit>, payments: List<Payment> }

// An edit as it was published. Each person's are numbered from 1. A run lists just those that
// its payments name, and those that are held.
pub data Edit {
  number: Int,
  version: Text,
  kind: Kind,
  before: Interval?,
  after: Interval?,
  requested_by: List<Text>,
  outcome: Outcome,
}

pub type Kind = move | cancellation | addition

pub table Outcome | text: Str {
  paid            | "paid"
  requested       | "asked for"
  enough_notice   | "enough notice"
  withdrawn       | "withdrawn in the correction window"
  correction      | "corrects an earlier edit"
  no_premium      | "no further premium"
  held            | "held"
}

pub data Payment {
  edits: List<Int>,     // The numbers of the edits that caused it.
  notice_minutes: Int,  // Negative if the shift had already begun.
  premium: Premium,
  percent: Percent,
  percent_paid: Percent? = none,  // By earlier runs. Only a run has this and `hourly_rate`.
  hourly_rate: Rate? = none,
  rate_paid: Rate? = none,  // Only if earlier runs paid for these minutes at another rate.
  minutes: Int,
  times: List<Interval>,
  amount: Money,
}

pub data Interval { start: Moment, end: Moment }
