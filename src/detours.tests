// Tries moves that go by way of wrong shifts, however far away those are.
import random { Rng }
import ./histories { Duty, Published, draw }
import ./samples { asked, corrected, corrected_twice, pay, posted, sample, unnumbered, version }
import ./weeks { listing }

fn shifted(shift: Duty, hours: Int) -> Duty {
  Duty { ..shift, start: shift.start + hours * 60, end: shift.end + hours * 60 }
}

test "a move that's corrected in time is paid as if it had been right, and names every edit" (
  seed: u64,
) {
  var rng = random.new(seed)
  script = weeks.week(draw(edit rng, [0, 8, 30]))
  for _ in 0..20 {
    first = weeks.shift_at(2 + rng.below(2), draw(edit rng, [0, 7, 15]))
    last = shifted(first, draw(edit rng, [-24, -16, -8, -2, 2, 8, 16, 24]))

    // Each wrong shift is all new minutes, so that none of them lasts.
    var history: List<Published> = [weeks.posted([first])], taken: List<Duty> = [first, last]
    for count in 0..1 + rng.below(3) {
      taken.push(weeks.draw_shift(edit rng, 0, taken))
      history.push(listing(10 * count, taken.last_items(1)))
    }

    history.push(listing(30, [last]))
    owed = script.owed(history, :ann)
    direct = script.owed([history[0], listing(30, [last])], :ann)
    expect unnumbered(owed.payments) == unnumbered(direct.payments)
    for payment in owed.payments {
      expect payment.edits == owed.edits.map(found => found.number)
    }
  }
}

const day: Str = "ann 10 07:00-15:00"
const late: Str = "ann 10 15:00-23:00"
const far: Str = "ann 20 07:00-15:00"

test "the wrong shift has to be replaced within the window, by the employer" {
  expect corrected(day, far, late, "12:30") == "ann #1#2#3#4 moved 8h 120.00"
  expect corrected(day, far, late, "12:31") == "ann #1 canceled 8h 240.00, ann #3 added 8h 48.00"
  request = asked(version("09 12:10", late), "ann", "{far}, {late}")
  expect pay(sample([posted(day), version("09 12:00", far), request]))
    == "ann #1 canceled 8h 240.00"
}

test "a plain cancellation and a later addition stay separate" {
  expect corrected(day, "", late) == "ann #1 canceled 8h 240.00, ann #2 added 8h 48.00"
  (off, on) = (version("09 12:00", ""), version("09 12:05", far))
  expect pay(sample([posted(day), off, on, version("09 12:10", late)]))
    == "ann #1 canceled 8h 240.00, ann #3 added 8h 48.00"
  expect pay(sample([
    posted(day),
    version("09 12:00", far),
    version("09 12:05", ""),
    version("09 12:10", late),
  ])) == "ann #1 canceled 8h 240.00, ann #4 added 8h 48.00"
}

test "and so do times that are too far apart for a move" {
  expect corrected(day, far, "ann 11 07:01-15:01")
    == "ann #1 canceled 8h 240.00, ann #3 added 8h 48.00"
}

test "one wrong shift makes just one move" {
  expect corrected("{day}, ann 11 07:00-15:00", far, "{late}, ann 11 15:00-23:00")
    == "ann #1#3#4#6 moved 8h 120.00, ann #2 canceled 8h 72.00, ann #5 added 8h 48.00"
}

test "the shift that went to the wrong day is the one that moves, though another is nearer" {
  expect corrected("{late}, ann 11 07:00-15:00", "ann 12 07:00-15:00", day)
    == "ann #1 canceled 8h 72.00, ann #2#3#4 moved 8h 120.00"
}

test "a canceled shift is the one that moves, if only it is near the corrected time" {
  expect corrected("{day}, ann 13 07:00-15:00", "ann 13 15:00-23:00", late)
    == "ann #1#2#3#4 moved 8h 120.00"
}

test "a series of days that's put in the wrong week, and then on nights, is a series of moves" {
  expect corrected(
    "{day}, ann 11 07:00-15:00",
    "ann 17 07:00-15:00, ann 18 07:00-15:00",
    "ann 10 23:00-07:00, ann 11 23:00-07:00",
  ) == "ann #1#3#5#7 moved 8h 120.00, ann #2#4#6#8 moved 8h 24.00"
}

test "a third edit is too late to undo a cancellation, but can carry a move on" {
  expect corrected_twice(day, far, "ann 25 07:00-15:00", late)
    == "ann #1 canceled 8h 240.00, ann #5 added 8h 48.00"
  expect corrected_twice(day, far, "ann 11 07:00-15:00", "ann 09 15:00-23:00")
    == "ann #1#2#3#4#5#6 moved 8h 120.00"
}
