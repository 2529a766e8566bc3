// Tries moves that go by way of wrong shifts, however far away those are.
import random { Rng }
import ./histories { Duty, Published }
import ./statement { Payment }
import ./weeks { draw, listing }

fn unnumbered(payments: [Payment]) -> List<Payment> {
  payments.map(payment => Payment { ..payment, edits: [] })
}

fn shifted(shift: Duty, hours: Int) -> Duty {
  Duty { ..shift, start: shift.start + hours * 60, end: shift.end + hours * 60 }
}

test "a move that's corrected in time is paid as if it had been right, and names every edit" (
  seed: u64,
) {
  var rng = random.new(seed)
  script = weeks.week(draw(edit rng, [0, 8, 30]))
  for _ in 0..20 {
    first = weeks.shift_at(2 + rng.below(2), draw(edit rng, [0, 7, 15]))
    last = shifted(first, draw(edit rng, [-24, -16, -8, -2, 2, 8, 16, 24]))

    // Each wrong shift is all new minutes, so that none of them lasts.
    var history: List<Published> = [weeks.posted([first])], taken: List<Duty> = [first, last]
    for count in 0..1 + rng.below(3) {
      taken.push(weeks.draw_shift(edit rng, 0, taken))
      history.push(listing(10 * count, taken.last_items(1)))
    }

    history.push(listing(30, [last]))
    owed = script.owed(history, :ann)
    direct = script.owed([history[0], listing(30, [last])], :ann)
    expect unnumbered(owed.payments) == unnumbered(direct.payments)
    for payment in owed.payments {
      expect payment.edits == owed.edits.map(found => found.number)
    }
  }
}
