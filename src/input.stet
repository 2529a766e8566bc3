// What payroll supplies. A caller builds an Input, or reads one from JSON with `parse`.
import json { Json }
import time
import tzdata
import zone
import ./clock_times { Length, Time }

pub type Rate = Decimal(4) where it >= 0, "can't be negative"

// A premium is a percentage of the person's hourly rate.
pub type Percent = Decimal(2) where it >= 0, "can't be negative"

// `versions` is in order of publication. The first is the posted roster, which earns nothing.
pub data Input {
  agreement: Agreement,
  staff: List<Person>,
  versions: List<Version>,
  pay_runs: List<PayRun> = [],
}

pub Input is Json

pub data Agreement {
  time_zone: Text,      // An IANA name, such as America/Toronto.
  move_within: Length,  // How far a shift's start can move and still be the same shift.
  correction_window: Length,
  notice_bands: List<Band>,
  longest_shift: Length = Length { minutes: 30 * 60 },  // A longer one is refused as a slip.
  rest: Rest? = none,
  night: Night? = none,
  guarantee: Guarantee? = none,
}

// What a changed minute earns if the notice was less than `under`.
pub data Band { under: Length, moved: Percent, canceled: Percent, added: Percent }

// What a new minute earns if it cuts into the minimum rest between two shifts.
pub data Rest { minimum: Length, percent: Percent }

// The premium that night work carries, by the hospital's clocks. It's owed for night minutes that
// a change takes away.
pub data Night { from: ClockTime, to: ClockTime, percent: Percent }
  where from != to, "can't start and end at the same time"

pub type ClockTime = time.TimeOfDay where it.second == 0 and it.ms == 0, "must be a whole minute"

// What a lost minute earns if it takes a person below their guaranteed hours for a pay period.
// `period_start` is the first day of any period.
pub data Guarantee { period_start: time.Date, period_days: Days, percent: Percent }

pub type Days = Int where it >= 1, "must be at least 1"

pub data Person {
  id: Text,
  hourly_rate: Rate,
  guaranteed_hours: Length = Length { minutes: 0 },  // For each pay period.
  rate_changes: List<RateChange> = [],  // In order of `from`. `hourly_rate` applies until then.
}

// A rate that applies from the start of a day on the hospital's clocks. It replaces any with the
// same `from`, which have to be listed and entered before it.
pub data RateChange {
  from: time.Date,
  hourly_rate: Rate,
  entered: Time? = none,  // When payroll learned of it. Without this, it has always been known.
}

// A whole roster as it was published, and who asked for its edits.
pub data Version { id: Text, published: Time, shifts: List<Shift>, requests: List<Request> = [] }

pub data Shift { person: Text, start: Time, end: Time }

// Says who asked for these shifts to be removed or added. Each name in `by` is a person's id or
// "employer". An edit that no request lists is the employer's.
pub data Request { by: List<Text>, shifts: List<Shift> }

// A run pays what has come due since the cutoff of the one before it.
pub data PayRun { id: Text, cutoff: Time }

pub const employer: Str = "employer"

// An unknown field is refused, since a misspelled one would silently change someone's pay.
pub fn parse(source: [u8]) -> Input { json.decode_strict<Input>(source) }

pub fn load_zone(name: Str) -> zone.Zone {
  tzdata.load(name) else fail Invalid { place: "agreement.time_zone", problem: :unknown_zone }
}

// Input that's refused. `place` is a path such as versions[1].shifts[0].
pub data Invalid { place: Text, problem: Problem }

pub Invalid is Shown {
  fn text(self) -> Text { "{@place}: {@problem.message}" }
}

pub table Problem | message: Str {
  unknown_zone    | "there's no such time zone"
  no_versions     | "there has to be a posted roster"
  repeated_id     | "this id is already in use"
  no_guarantee    | "the agreement has no guarantee to say what period this is for"
  unknown_person  | "this person isn't in the staff list"
  unclear_time    | "a clock change skips or repeats this time, so it needs an offset"
  partial_minute  | "a shift has to start and end on a whole minute"
  partial_cutoff  | "a cutoff has to be a whole minute"
  empty_shift     | "a shift has to end after it starts"
  long_shift      | "this shift is longer than the agreement's longest_shift"
  overlap         | "this shift overlaps another of the same person's"
  out_of_order    | "this is earlier than the version before it"
  not_later       | "this has to be later than the one before it"
  not_an_edit     | "this version didn't remove or add this shift"
  unknown_run     | "there's no run with this id"
  takes_back      | "this lowers pay that an earlier run has paid, and no run takes money back"
  too_large       | "the pay is too large to work out"
}
