import ./samples { asked, outcomes, pay, posted, sample, version }

// The samples' correction window is 30 minutes.
const day: Str = "ann 10 07:00-15:00"

// The pay when Ann's day shift is canceled at noon the day before, and then listed again.
fn put_back(published: Str, listed: Str) -> Text {
  pay(sample([posted(day), version("09 12:00", ""), version(published, listed)]))
}

test put_back {
  "09 12:00", day                  => ""
  "09 12:30", day                  => ""
  "09 12:30:01", day               => "ann #1 canceled 8h 240.00"
  "09 12:10", "ann 10 07:00-11:00" => "ann #1#2 canceled 4h 120.00"
}

test "a withdrawn edit is still listed" {
  given = sample([posted(day), version("09 12:00", "ann 10 09:00-17:00"), version("09 12:10", day)])
  expect pay(given) == ""
  expect outcomes(given) == "move withdrawn, move correction"
}

test "withdrawing one of a version's edits leaves the other" {
  both = "{day}, ann 11 07:00-15:00"
  expect pay(sample([posted(both), version("09 12:00", ""), version("09 12:10", day)]))
    == "ann #2 canceled 8h 72.00"
}

test "canceling the wrong shift, and then the right one, pays for the right one" {
  next_day = "ann 11 07:00-15:00"
  given =
    sample([posted("{day}, {next_day}"), version("09 12:00", next_day), version("09 12:10", day)])

  expect pay(given) == "ann #2 canceled 8h 72.00"
}

test "publishing again and again doesn't extend the window" {
  given = sample([
    posted(day),
    version("09 12:00", "ann 10 15:00-23:00"),
    version("09 12:20", "ann 10 15:00-23:01"),
    version("09 12:40", day),
  ])

  expect pay(given) == "ann #1 moved 8h 120.00, ann #2#3 moved 8h 120.00"
}

test "a change that's made again after its withdrawal counts" {
  given = sample([
    posted(day),
    version("09 12:00", ""),
    version("09 12:10", day),
    version("09 12:20", ""),
  ])

  expect pay(given) == "ann #3 canceled 8h 240.00"
}

test "a request withdraws a move only if it reverses it" {
  late = "ann 10 15:00-23:00"
  night = "ann 10 23:00-07:00"
  moved = version("09 12:00", late)
  expect pay(sample([posted(day), moved, asked(version("09 12:10", day), "ann", "{late}, {day}")]))
    == ""
  swapped = asked(version("09 12:10", night), "ann", "{late}, {night}")
  expect pay(sample([posted(day), moved, swapped])) == "ann #1 moved 8h 120.00"
}

test "undoing a swap is the employer's change, once the window has passed" {
  late = "ann 10 15:00-23:00"
  swapped = asked(version("09 12:00", late), "ann", "{day}, {late}")
  expect pay(sample([posted(day), swapped, version("09 12:30", day)])) == ""
  expect pay(sample([posted(day), swapped, version("09 12:31", day)])) == "ann #2 moved 8h 120.00"
}

test "a mistake that's reversed in its window leaves an earlier move as it was" {
  late = "ann 10 15:00-23:00"
  given = sample([
    posted(day),
    version("09 12:00", late),
    version("09 12:25", each("", "ann 10 23:00-07:00", "ann 10 15:00-16:00")),
    version(each("09 12:26", "09 12:55"), late),
  ])

  expect pay(given) == "ann #1 moved 8h 120.00"
}

test "losing a swap by mistake, and putting it back, doesn't make it the employer's" {
  late = "ann 10 15:00-23:00"
  swapped = asked(version("09 12:00", late), "ann", "{day}, {late}")
  given = sample([posted(day), swapped, version("09 12:10", day), version("09 12:20", late)])
  expect pay(given) == ""
  expect outcomes(given) == "move requested, move withdrawn, move correction"
}

test "asking for a change that the employer withdrew doesn't bring its premium back" {
  given = sample([
    posted(day),
    version("09 12:00", ""),
    version("09 12:25", day),
    asked(version("09 12:50", ""), "ann", day),
  ])

  expect pay(given) == ""
}

test "a correction that's reversed doesn't hold the window open" {
  shorter = "ann 10 07:00-11:00"
  given = sample([
    posted(day),
    version("09 12:00", ""),
    version("09 12:25", shorter),
    version("09 12:30", ""),
    version("09 12:35", shorter),
  ])

  expect pay(given) == "ann #1 canceled 8h 240.00"
}

test "a minute is only changed back from its latest change" {
  half = "ann 10 07:00-11:00"
  brief = "ann 10 07:00-09:00"
  (by, causes) = each(("ann", "#1"), ("employer", "#1#5"))
  expect pay(sample([
    posted(day),
    version("09 12:00", ""),
    asked(version("09 12:05", half), "ann", half),
    asked(version("09 12:10", brief), "ann", "{half}, {brief}"),
    asked(version("09 12:15", ""), "ann", brief),
    asked(version("09 12:20", day), by, day),
  ])) == "ann {causes} canceled 4h 120.00"
}

test "and so is a minute that was added" {
  half = "ann 10 07:00-11:00"
  longer = "ann 10 07:00-13:00"
  expect pay(sample([
    posted(""),
    version("09 12:00", day),
    asked(version("09 12:05", half), "ann", "{day}, {half}"),
    asked(version("09 12:10", longer), "ann", "{half}, {longer}"),
    asked(version("09 12:15", day), "ann", "{longer}, {day}"),
    asked(version("09 12:20", ""), "ann", day),
  ])) == "ann #1 added 4h 96.00"
}

test "an edit that's only partly withdrawn isn't listed as withdrawn" {
  var given = sample([
    posted(day),
    version("09 12:00", "ann 10 15:00-23:00"),
    version("09 12:10", "ann 10 23:00-07:00"),
  ])

  for edit band in given.agreement.notice_bands { band.moved = 0 }
  expect outcomes(given) == "move no_premium, move no_premium"
}
