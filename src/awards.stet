// Settles which premium each minute is paid at, and what that comes to.
import ./input { Percent, Rate }
import ./minutes { MinuteSet, length_of }

pub type Money = Decimal(2)

pub type Premium = moved | canceled | added | lost_rest | lost_night | guarantee

// Says that some minutes earn a premium because of a change, which is known by its position.
pub data Award { change: Size, premium: Premium, percent: Percent, minutes: MinuteSet }

pub spec fn are_disjoint(awards: [Award]) -> Bool {
  every a in 0..awards.size {
    every b in 0..awards.size {
      every minute: Int {
        if awards[a].minutes.has(minute) and awards[b].minutes.has(minute) { a == b }
      }
    }
  }
}

pub spec fn offer(awards: [Award], minute: Int, percent: Percent) -> Bool {
  any award in awards { award.minutes.has(minute) and award.percent >= percent }
}

spec fn is_honored(award: Award, kept: [Award]) -> Bool {
  every minute: Int {
    if award.minutes.has(minute) {
      any paid in kept { paid.minutes.has(minute) and paid.percent >= award.percent }
    }
  }
}

spec fn is_part_of(part: Award, whole: Award) -> Bool {
  part.change == whole.change
    and part.premium == whole.premium
    and part.percent == whole.percent
    and every minute: Int {
      if part.minutes.has(minute) { whole.minutes.has(minute) }
    }
}

// Leaves each minute in only the award that pays most for it, and drops the awards that are left
// with none. The highest comes first in the result, and a tie goes to the first in `earned`.
pub fn keep_highest(earned: [Award]) -> List<Award> {
  // No minute is paid twice.
  claim are_disjoint(result)

  // Every minute that earned a premium is paid at least that much.
  claim every award in earned { is_honored(award, result) }

  // Nothing is paid that wasn't earned.
  claim every award in result {
    any whole in earned { is_part_of(award, whole) }
  }

  highest_first = earned.sorted_by(award => -award.percent.units)
  var kept = List<Award>(), paid = MinuteSet.new()
  for at, award in highest_first {
    invariant every minute: Int {
      paid.has(minute) == any done in kept { done.minutes.has(minute) }
    }

    invariant every done in kept {
      every later in at..highest_first.size { done.percent >= highest_first[later].percent }
    }

    invariant every earlier in 0..at { is_honored(highest_first[earlier], kept) }

    minutes = award.minutes.without(paid)
    if minutes.is_empty() { continue }
    paid.add(minutes)
    kept.push(Award { ..award, minutes })
  }

  kept
}

// As much of an award as goes in one payment, since it's all at one rate.
pub data Piece { award: Award, hourly_rate: Rate }

pub fn Piece.of(award: Award, minutes: MinuteSet, hourly_rate: Rate) -> Piece {
  Piece { award: Award { ..award, minutes }, hourly_rate }
}

// An exact amount is a rate's units times a percent's units times minutes. This many make a cent.
const parts_per_cent = 100 * 10_000 * 60

pub spec fn Piece.worth(self) -> Int {
  @award.percent.units * length_of(@award.minutes.spans) * @hourly_rate.units
}

pub spec fn worth_of(pieces: [Piece]) -> Int { pieces.sum(piece => piece.worth()) }

// A rate is in hundredths of a cent, and a whole hour at 100% is 600,000 times that.
spec fn is_nearest_cent(cents: Int, worth: Int) -> Bool {
  (cents * 100 - 50) * 600_000 <= worth < (cents * 100 + 50) * 600_000
}

spec fn is_within_a_cent(cents: Int, worth: Int) -> Bool {
  (cents - 1) * 100 * 600_000 < worth < (cents + 1) * 100 * 600_000
}

// Returns none if it's too large to work out.
fn Piece.exact_amount(self) -> i128? {
  claim if result is some(exact) { exact == @worth() and exact >= 0 }

  i128(try @award.percent.units.checked_mul(@award.minutes.count())) * @hourly_rate.units
}

// Returns an amount for each piece, or none if the total is too large to work out. It rounds the
// running total, half up, so the amounts add up to the exact total rounded just once.
pub fn price(pieces: [Piece]) -> List<Money>? {
  claim if result is some(amounts) {
    amounts.size == pieces.size
      and is_nearest_cent(amounts.sum(amount => amount.units), worth_of(pieces))
  }

  claim if result is some(amounts) {
    every at, amount in amounts { is_within_a_cent(amount.units, pieces[at].worth()) }
  }

  var amounts = List<Money>(), exact: i128 = 0, total = 0
  for at, piece in pieces {
    invariant amounts.size == at and total == amounts.sum(amount => amount.units)
    invariant exact == worth_of(pieces[..at]) and exact >= 0 and is_nearest_cent(total, exact)

    exact = try exact.checked_add(try piece.exact_amount())
    cents = try Int.of(try exact.div_round(parts_per_cent, :half_up))
    amounts.push(Money.units(cents - total))
    total = cents
  }

  amounts
}
