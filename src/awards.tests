import ./minutes { Span }

fn award(change: Size, percent: Percent, start: Int, end: Int) -> Award {
  Award { change, premium: :moved, percent, minutes: MinuteSet.of([Span { start, end }]) }
}

test "a higher premium takes just the minutes that it covers" {
  kept = keep_highest([award(0, 25, 0, 60), award(1, 100, 20, 30), award(2, 10, 0, 60)])
  expect kept.map(found => (found.change, found.minutes.count())) == [(1, 10), (0, 50)]
}

test "a tie stays with the change that earned it first" {
  expect keep_highest([award(0, 50, 0, 60), award(1, 50, 30, 90)])
    == [award(0, 50, 0, 60), award(1, 50, 60, 90)]
}

test "an hour at 50% is half the hourly rate, with half a cent rounded up" {
  expect price([award(0, 50, 0, 60)], 40) == [20.00]
  expect price([award(0, 50, 0, 60)], 40.01) == [20.01]
}

test "rounding doesn't pile up over several awards" {
  expect price([award(0, 100, 0, 1), award(1, 100, 1, 2), award(2, 100, 2, 3)], 20)
    == [0.33, 0.34, 0.33]
}

test "a total that's too large isn't worked out" {
  expect price([award(0, 90_000_000_000_000_000, 0, 2)], 1) is none
  expect price([award(0, 1_000_000, 0, 60)], 900_000_000_000_000) is none
}
