// Settles which premium each minute is paid at, and what that comes to.
import ./input { Percent, Rate }
import ./minutes { MinuteSet }

pub type Money = Decimal(2)

pub type Premium = moved | canceled | added | lost_rest | lost_night | guarantee

// Says that some minutes earn a premium because of a change, which is known by its position.
pub data Award { change: Size, premium: Premium, percent: Percent, minutes: MinuteSet }

// Leaves each minute in only the award that pays most for it, and drops the awards that are left
// with none. The highest comes first in the result, and a tie goes to the first in `earned`.
pub fn keep_highest(earned: [Award]) -> List<Award> {
  var kept = List<Award>(), paid = MinuteSet.new()
  for award in earned.sorted_by(award => -award.percent.units) {
    minutes = award.minutes.without(paid)
    if minutes.is_empty() { continue }
    paid.add(minutes)
    kept.push(Award { ..award, minutes })
  }

  kept
}

// A rate's units times a percent's units times minutes come to this many for each cent.
const parts_per_cent = 100 * 10_000 * 60

// Returns an amount for each award, or none if the total is too large to work out. It rounds the
// running total, half up, so the amounts add up to the exact total rounded just once.
pub fn price(awards: [Award], rate: Rate) -> List<Money>? {
  var amounts = List<Money>(), weight = 0, total = 0
  for award in awards {
    weight = try weight.checked_add(try award.percent.units.checked_mul(award.minutes.count()))
    cents = try weight.mul_div(rate.units, parts_per_cent, :half_up)
    amounts.push(Money.units(cents - total))
    total = cents
  }

  amounts
}
