import ./awards { Award }

fn piece(percent: Percent, start: Int, end: Int) -> Piece {
  minutes = MinuteSet.of([Span { start, end }])
  Piece { award: Award { change: 0, premium: :moved, percent, minutes }, hourly_rate: 60 }
}

// Lists what's left of an hour that's due at 50%, as in "0-20 less 15.00".
fn left_after(paid: [Piece]) -> Text {
  unpaid([piece(50, 0, 60)], paid, Rates { first: 60, changes: [] })
    .map(part => {
      times = part.award.minutes.spans.map(span => "{span.start}-{span.end}")
      "{times.join(" ")} less {part.percent_paid else panic("a run says what was paid")}"
    })
    .join(", ")
}

test "a minute that was paid in full isn't paid again" {
  expect left_after([]) == "0-60 less 0.00"
  expect left_after([piece(50, 0, 20)]) == "20-60 less 0.00"
  expect left_after([piece(50, 0, 20), piece(50, 20, 90)]) == ""
}

test "there's one part for each percentage that was paid, in order of first minute" {
  expect left_after([piece(25, 40, 50), piece(15, 10, 20), piece(15, 30, 40)])
    == "0-10 20-30 50-60 less 0.00, 10-20 30-40 less 15.00, 40-50 less 25.00"
}
