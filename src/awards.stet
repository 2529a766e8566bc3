// Settles which premium each minute is paid at, and what that comes to.
import ./input { Percent, Rate }
import ./minutes { MinuteSet, length_of }

pub type Money = Decimal(2)

pub type Premium = moved | canceled | added | lost_rest | lost_night | guarantee

// Says that some minutes earn a premium because of a change, which is known by its position.
pub data Award { change: Size, premium: Premium, percent: Percent, minutes: MinuteSet }

pub spec fn are_disjoint(awards: [Award]) -> Bool {
  every a in 0..awards.size {
    every b in 0..awards.size {
      every minute: Int {
        if awards[a].minutes.has(minute) and awards[b].minutes.has(minute) { a == b }
      }
    }
  }
}

pub spec fn offer(awards: [Award], minute: Int, percent: Percent) -> Bool {
  any award in awards { award.minutes.has(minute) and award.percent >= percent }
}

spec fn is_honored(award: Award, kept: [Award]) -> Bool {
  every minute: Int {
    if award.minutes.has(minute) {
      any paid in kept { paid.minutes.has(minute) and paid.percent >= award.percent }
    }
  }
}

pub spec fn is_part_of(part: Award, whole: Award) -> Bool {
  part.change == whole.change
    and part.premium == whole.premium
    and part.percent == whole.percent
    and every minute: Int {
      if part.minutes.has(minute) { whole.minutes.has(minute) }
    }
}

// Leaves each minute in only the award that pays most for it, and drops the awards that are left
// with none. The highest comes first in the result, and a tie goes to the first in `earned`.
pub fn keep_highest(earned: [Award]) -> List<Award> {
  // No minute is paid twice.
  claim are_disjoint(result)

  // Every minute that earned a premium is paid at least that much.
  claim every award in earned { is_honored(award, result) }

  // Nothing is paid that wasn't earned.
  claim every award in result {
    any whole in earned { is_part_of(award, whole) }
  }

  highest_first = earned.sorted_by(award => -award.percent.units)
  var kept = List<Award>(), paid = MinuteSet.new()
  for at, award in highest_first {
    invariant every minute: Int {
      paid.has(minute) == any done in kept { done.minutes.has(minute) }
    }

    invariant every done in kept {
      every later in at..highest_first.size { done.percent >= highest_first[later].percent }
    }

    invariant every earlier in 0..at { is_honored(highest_first[earlier], kept) }

    minutes = award.minutes.without(paid)
    if minutes.is_empty() { continue }
    paid.add(minutes)
    kept.push(Award { ..award, minutes })
  }

  kept
}

// As much of an award as goes in one payment. It's all at one rate, and in a pay run, earlier runs
// have paid the same for all of it.
pub data Piece {
  award: Award,
  hourly_rate: Rate,
  percent_paid: Percent? = none,
  rate_paid: Rate? = none,  // Only if that was a percentage of some other rate.
}
  where hourly_pay(percent_paid else 0, rate_paid else hourly_rate)
    <= hourly_pay(award.percent, hourly_rate)

// What an hour earns, in millionths of a cent.
pub fn hourly_pay(percent: Percent, hourly_rate: Rate) -> i128 {
  i128(percent.units) * hourly_rate.units
}

pub fn Piece.of(award: Award, minutes: MinuteSet, hourly_rate: Rate) -> Piece {
  Piece { award: Award { ..award, minutes }, hourly_rate }
}

pub spec fn Piece.has(self, minute: Int) -> Bool { @award.minutes.has(minute) }

pub spec fn are_apart(pieces: [Piece]) -> Bool {
  every a in 0..pieces.size {
    every b in 0..pieces.size {
      every minute: Int {
        if pieces[a].has(minute) and pieces[b].has(minute) { a == b }
      }
    }
  }
}

// An exact amount is a rate's units times a percent's units times minutes. This many make a cent.
const parts_per_cent = 100 * 10_000 * 60

pub spec fn Piece.worth(self) -> Int {
  paid = (@percent_paid?.units else 0) * (@rate_paid else @hourly_rate).units
  (@award.percent.units * @hourly_rate.units - paid) * length_of(@award.minutes.spans)
}

pub spec fn worth_of(pieces: [Piece]) -> Int { pieces.sum(piece => piece.worth()) }

// A rate is in hundredths of a cent, and a whole hour at 100% is 600,000 times that.
pub spec fn rounded(worth: Int) -> Int { (worth + 50 * 600_000).floor_div(100 * 600_000) }

pub spec fn is_within_a_cent(cents: Int, worth: Int) -> Bool {
  (cents - 1) * 100 * 600_000 < worth < (cents + 1) * 100 * 600_000
}

// Returns none if it's too large to work out.
fn Piece.exact_amount(self) -> i128? {
  claim if result is some(exact) { exact == @worth() and exact >= 0 }

  minutes = @award.minutes.count()
  due = try exact_pay(minutes, @award.percent, @hourly_rate)
  due - try exact_pay(minutes, @percent_paid else 0, @rate_paid else @hourly_rate)
}

fn exact_pay(minutes: Int, percent: Percent, hourly_rate: Rate) -> i128? {
  i128(try percent.units.checked_mul(minutes)) * hourly_rate.units
}

pub fn exact_total(pieces: [Piece]) -> i128? {
  claim if result is some(exact) { exact == worth_of(pieces) and exact >= 0 }

  var exact: i128 = 0
  for piece in pieces { exact = try exact.checked_add(try piece.exact_amount()) }
  exact
}

fn nearest_cent(exact: i128) -> Int? {
  claim if result is some(cents) and exact >= 0 { cents == rounded(exact) }

  Int.of(try exact.div_round(parts_per_cent, :half_up))
}

// Returns an amount for each piece, or none if the total is too large to work out. It rounds the
// running total, half up, so the amounts add up to the exact total rounded just once. That total
// starts from the exact amount that's been `paid`, so that rounding doesn't pile up over pay runs.
pub fn price(pieces: [Piece], paid: i128 = 0) -> List<Money>? {
  proved require paid >= 0

  claim if result is some(amounts) {
    amounts.size == pieces.size
      and amounts.sum(amount => amount.units) == rounded(paid + worth_of(pieces)) - rounded(paid)
  }

  claim if result is some(amounts) {
    every at, amount in amounts {
      amount >= 0 and is_within_a_cent(amount.units, pieces[at].worth())
    }
  }

  var amounts = List<Money>(), exact = paid, total = try nearest_cent(paid)
  for at, piece in pieces {
    invariant amounts.size == at and total == rounded(paid) + amounts.sum(amount => amount.units)
    invariant exact == paid + worth_of(pieces[..at]) and exact >= 0 and total == rounded(exact)

    exact = try exact.checked_add(try piece.exact_amount())
    cents = try nearest_cent(exact)
    amounts.push(Money.units(cents - total))
    total = cents
  }

  amounts
}
