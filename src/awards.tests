import ./minutes { Span }

fn award(change: Size, percent: Percent, start: Int, end: Int) -> Award {
  Award { change, premium: :moved, percent, minutes: MinuteSet.of([Span { start, end }]) }
}

test "a higher premium takes just the minutes that it covers" {
  kept = keep_highest([award(0, 25, 0, 60), award(1, 100, 20, 30), award(2, 10, 0, 60)])
  expect kept.map(found => (found.change, found.minutes.count())) == [(1, 10), (0, 50)]
}

test "a tie stays with the change that earned it first" {
  expect keep_highest([award(0, 50, 0, 60), award(1, 50, 30, 90)])
    == [award(0, 50, 0, 60), award(1, 50, 60, 90)]
}

fn piece(percent: Percent, minutes: Int, hourly_rate: Rate) -> Piece {
  Piece { award: award(0, percent, 0, minutes), hourly_rate }
}

test "an hour at 50% is half the hourly rate, with half a cent rounded up" {
  expect price([piece(50, 60, 40)]) == [20.00]
  expect price([piece(50, 60, 40.01)]) == [20.01]
}

test "rounding doesn't pile up over several pieces, even at different rates" {
  expect price([piece(100, 1, 20), piece(100, 1, 20), piece(100, 1, 20)]) == [0.33, 0.34, 0.33]
  expect price([piece(50, 60, 40.01), piece(50, 60, 44.01)]) == [20.01, 22.00]
}

test "a top-up is priced at the difference, and rounding carries on from what was paid" {
  expect price([Piece { ..piece(50, 60, 40), percent_paid: 15 }]) == [14.00]
  hour = piece(25, 60, 42.5)
  expect price([hour]) == [10.63]
  expect price([hour], exact_total([hour]) else panic("it's small")) == [10.62]
}

test "back pay is priced at what's due now, less what was paid at the old rate" {
  expect price([Piece { ..piece(50, 60, 42), percent_paid: 50, rate_paid: 40 }]) == [1.00]
  expect price([Piece { ..piece(50, 60, 42), percent_paid: 15, rate_paid: 40 }]) == [15.00]
  expect price([Piece { ..piece(50, 60, 12), percent_paid: 15, rate_paid: 40 }]) == [0.00]
}

test "a total that's too large isn't worked out" {
  expect price([piece(90_000_000_000_000_000, 2, 1)]) is none
  expect price([piece(1_000_000, 60, 900_000_000_000_000)]) is none
}
