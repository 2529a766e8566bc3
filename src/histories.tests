// Builds generated histories of Ann's and Bo's rosters, over the three days of agreements.tests.
import random { Rng }
import time
import ./agreements { Place, Terms }
import ./change_pay
import ./clock_times { Length }
import ./input { Input, Percent, Person, Rate, RateChange, Request, Shift, Version }
import ./statement { Compensation, Interval, Payment }

pub const last_minute = 72 * 60

pub table Nurse | rate: Rate {
  ann           | 60
  bo            | 41.1275
}

fn Nurse.colleague(self) -> Nurse {
  if self == :ann { :bo } else { :ann }
}

// A time is some hours and one of these, so that shifts often touch, or miss by a minute.
pub table Part | minutes: Size {
  whole        | 0
  half         | 30
  just_after   | 1
  just_before  | 59
}

pub type Start = Int where 0 <= it <= 60
pub type Hours = Int where 1 <= it <= 12
pub type Offset = Int where -12 <= it <= 12
pub type Guaranteed = Int where 0 <= it <= 30
pub data NewShift { nurse: Nurse, start: Start, hours: Hours, part: Part }

// A shift is picked by counting back from the latest, so one shift is often edited several times.
pub type Pick = Int where 0 <= it <= 7

pub type Action =
  | move(Pick, Offset, Part)
  | resize(Pick, Hours, Part)
  | add(NewShift)
  | cancel(Pick)
  | hand_over(Pick)
  | swap(Pick)
  | undo

// Who asked for an action. Its owner is whoever had the shift that it picked, or got the new one.
pub type Asker = nobody | employer | owner | colleague | both

// The first four are within a 30-minute window.
pub table Wait   | duration: Duration {
  most_of_window | 25m
  brief          | 5m
  whole_window   | 30m
  at_once        | 0m
  past_window    | 30m + 1s
  half_day       | 12h
  day            | 24h
}

pub type Actions = List<(Action, Asker)> where 1 <= it.size <= 3
pub type Posted = List<NewShift> where it.size <= 8
pub type Updates = List<(Wait, Actions)> where it.size <= 6

pub table Raise | rate: Rate {
  odd           | 44.4449
  usual         | 60
  large         | 90
  unpaid        | 0
}

// Generated values lean toward short shifts and few edits. So `rush` is a seed for more, mostly
// made to one shift in quick succession.
pub data Script {
  terms: Terms,
  guaranteed: [Guaranteed; 2],
  posted: Posted,
  updates: Updates,
  rush: u64?,
  // Whether each name has one request in a version, or one a shift.
  has_long_requests: Bool = false,
  // Any new rate that both nurses get on each of the three days.
  raises: [Raise?; 3] = [none, none, none],
}

// A shift, from its first minute to the minute after its last.
pub data Duty { nurse: Nurse, start: Int, end: Int }

// `asked` has a name and a shift for each request.
pub data Published { at: Moment, shifts: List<Duty>, asked: List<(Text, Duty)> = [] }

pub fn Published.has_minute(self, nurse: Nurse, minute: Int) -> Bool {
  @shifts.any(shift => shift.nurse == nurse and shift.start <= minute < shift.end)
}

pub fn Published.minutes(self, nurse: Nurse) -> List<Int> {
  @shifts.filter(shift => shift.nurse == nurse).flat_map(shift => shift.minutes())
}

pub fn Duty.minutes(self) -> List<Int> { List.filled_by(@end - @start, at => @start + at) }

// Adds a shift, unless it would overlap another.
fn add(edit shifts: List<Duty>, new: Duty) {
  is_free = shifts.all(
    other => other.nurse != new.nurse or other.end <= new.start or new.end <= other.start
  )
  if is_free and 0 <= new.start and new.end <= last_minute { shifts.push(new) }
}

fn NewShift.duty(self) -> Duty {
  start = @start * 60 + @part.minutes
  Duty { nurse: @nurse, start, end: start + @hours * 60 }
}

pub fn draw<T: Copy>(edit rng: Rng, items: [T]) -> T {
  rng.choice(items) else panic("there are some")
}

fn draw_part(edit rng: Rng) -> Part {
  if rng.chance(0.7) { :whole } else { draw(edit rng, Part.all) }
}

fn draw_shift(edit rng: Rng) -> NewShift {
  NewShift {
    nurse: draw(edit rng, Nurse.all),
    start: rng.below(61),
    hours: 1 + rng.below(12),
    part: draw_part(edit rng),
  }
}

fn draw_action(edit rng: Rng) -> (Action, Asker) {
  pick = if rng.chance(0.7) { 0 } else { rng.below(8) }
  action: Action = match rng.below(12) {
    0 => :add(draw_shift(edit rng))
    1 => :cancel(pick)
    2 => :swap(pick)
    3 | 4 => :undo
    5 | 6 => :resize(pick, 1 + rng.below(12), draw_part(edit rng))
    else => :move(pick, rng.below(25) - 12, draw_part(edit rng))
  }

  (action, if rng.chance(0.7) { :nobody } else { draw(edit rng, Asker.all) })
}

fn add_rush(seed: u64, edit posted: List<NewShift>, edit updates: List<(Wait, Actions)>) {
  var rng = random.new(seed)
  for _ in 0..1 + rng.below(6) { posted.push(draw_shift(edit rng)) }
  for _ in 0..3 + rng.below(3) {
    wait = Wait.all[rng.below(if rng.chance(0.8) { 4 } else { Wait.all.size })]
    var actions: List<(Action, Asker)> = [draw_action(edit rng)]
    if rng.chance(0.3) { actions.push(draw_action(edit rng)) }
    updates.push((wait, actions))
  }
}

pub fn Script.play(self) -> List<Published> {
  var posted: List<NewShift> = @posted, updates: List<(Wait, Actions)> = @updates
  if @rush is some(seed) { add_rush(seed, edit posted, edit updates) }
  var shifts = List<Duty>(), now = @terms.place.moment(-24 * 60 - 30)
  for new in posted { add(edit shifts, new.duty()) }
  var history: List<Published> = [Published { at: now, shifts }]
  for (wait, actions) in updates {
    now += wait.duration
    previous = history[history.size - 1].shifts
    var asked = List<(Text, Duty)>()
    for (action, asker) in actions {
      before = shifts
      apply(edit shifts, action, history[max(history.size - 2, 0)].shifts)
      edited = differing(before, shifts)
      for shift in edited {
        for name in asker.names(edited[0].nurse) { asked.push((name, shift)) }
      }
    }

    asked.retain(((_, shift)) => previous.has(shift) != shifts.has(shift))
    history.push(Published { at: now, shifts, asked })
  }

  history
}

fn Asker.names(self, owner: Nurse) -> List<Text> {
  match self {
    :nobody => []
    :employer => [input.employer]
    :owner => [owner.name]
    :colleague => [owner.colleague().name]
    :both => [owner.colleague().name, owner.name]
  }
}

pub fn differing(a: [Duty], b: [Duty]) -> List<Duty> {
  (a + b).filter(shift => a.has(shift) != b.has(shift))
}

// `older` is the roster that :undo goes back to.
pub fn apply(edit shifts: List<Duty>, action: Action, older: [Duty]) {
  match action {
    :add(new) => add(edit shifts, new.duty())
    :undo => shifts = copy older
    _ if shifts.is_empty() => {}
    :cancel(pick) => _ = remove(edit shifts, pick)
    :move(pick, hours, part) => {
      shift = remove(edit shifts, pick)
      by = hours * 60 + part.minutes
      add(edit shifts, Duty { ..shift, start: shift.start + by, end: shift.end + by })
    }
    :resize(pick, hours, part) => {
      shift = remove(edit shifts, pick)
      add(edit shifts, Duty { ..shift, end: shift.start + hours * 60 + part.minutes })
    }
    :hand_over(pick) => {
      shift = remove(edit shifts, pick)
      add(edit shifts, Duty { ..shift, nurse: shift.nurse.colleague() })
    }
    :swap(pick) => {
      shift = remove(edit shifts, pick)
      if shifts.find_last_where(other => other.nurse != shift.nurse) is some(at) {
        other = shifts.remove(at)
        add(edit shifts, Duty { ..other, nurse: shift.nurse })
      }

      add(edit shifts, Duty { ..shift, nurse: shift.nurse.colleague() })
    }
  }
}

fn remove(edit shifts: List<Duty>, pick: Pick) -> Duty {
  shifts.remove(shifts.size - 1 - pick % shifts.size)
}

fn Duty.listed(self, place: Place) -> Shift {
  Shift {
    person: @nurse.name,
    start: :exact(place.moment(@start)),
    end: :exact(place.moment(@end)),
  }
}

// Each version's id is its position.
pub fn Script.input(self, history: [Published]) -> Input {
  place = @terms.place
  Input {
    agreement: @terms.agreement(),
    staff: Nurse.all.map(nurse => Person {
      id: nurse.name,
      hourly_rate: nurse.rate,
      guaranteed_hours: Length { minutes: @guaranteed_minutes(nurse) },
      rate_changes: @rate_changes(),
    }),
    versions: List.filled_by(history.size, at => Version {
      id: "{at}",
      published: :exact(history[at].at),
      shifts: history[at].shifts.map(shift => shift.listed(place)),
      requests: @requests(history[at].asked),
    }),
  }
}

fn Script.rate_changes(self) -> List<RateChange> {
  [0, 1, 2].filter_map(day => @raises[day].map(raise => @rate_change(day, raise)))
}

pub fn Script.rate_change(self, day: Int, raise: Raise) -> RateChange {
  first_day = time.Date.read(@terms.place.first_day) else panic("it's a date")
  RateChange { from: first_day.plus_days(day) else panic("it's in range"), hourly_rate: raise.rate }
}

// Returns the day of the last raise that has begun at a minute, if any has.
pub fn Script.raised_on(self, minute: Int) -> Int? {
  today = @terms.place.clock(minute) / (24 * 60)
  @raises.first_items(today + 1).find_last_where(raise => raise is not none)
}

pub fn Script.rate_at(self, nurse: Nurse, minute: Int) -> Rate {
  @raises[@raised_on(minute) else return nurse.rate]?.rate else panic("that day has a raise")
}

fn Script.requests(self, asked: [(Text, Duty)]) -> List<Request> {
  var requests = List<Request>()
  for (name, shift) in asked {
    listed = shift.listed(@terms.place)
    if @has_long_requests and requests.find_where(request => request.by.has(name)) is some(at) {
      requests[at].shifts.push(listed)
    } else {
      requests.push(Request { by: [name], shifts: [listed] })
    }
  }

  requests
}

pub fn Script.guaranteed_minutes(self, nurse: Nurse) -> Size {
  if @terms.guarantee is none { 0 } else { @guaranteed[Int(nurse)] * 60 }
}

pub fn Script.owed(self, history: [Published], nurse: Nurse) -> Compensation {
  change_pay.calculate(@input(history)).people[Int(nurse)]
}

pub fn Script.duty(self, nurse: Nurse, interval: Interval) -> Duty {
  origin = @terms.place.moment(0)
  Duty { nurse, start: (interval.start - origin) / 1m, end: (interval.end - origin) / 1m }
}

pub fn Script.paid_minutes(self, nurse: Nurse, payment: Payment) -> List<Int> {
  payment.times.flat_map(interval => @duty(nurse, interval).minutes())
}

// Returns the percentage for each minute that's paid, and expects that none is paid twice.
pub fn Script.percents(self, history: [Published], nurse: Nurse) -> Map<Int, Percent> {
  var found = Map<Int, Percent>()
  for payment in @owed(history, nurse).payments {
    for minute in @paid_minutes(nurse, payment) {
      expect not found.has(minute)
      found[minute] = payment.percent
    }
  }

  found
}
