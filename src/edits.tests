fn span(start: Int, end: Int) -> Span { Span { start, end } }

// Returns Ann's edits between two versions, where each request is a shift and who asked for it.
fn edits_between(earlier: [Span], later: [Span], requests: [(Span, Str)] = []) -> List<Edit> {
  var requested_by = Map<(Size, Span), List<Text>>()
  for (shift, name) in requests { requested_by[(0, shift)] = [name] }
  history = [
    Roster { published: Moment.epoch(), shifts: [copy earlier], requested_by: Map() },
    Roster { published: Moment.epoch(), shifts: [copy later], requested_by },
  ]

  of_person(history, 0, "ann", 24)
}

test "only the minutes that differ are gained or lost" {
  [moved] = edits_between([span(7, 15), span(31, 39)], [span(9, 16), span(31, 39)])
    else panic("one shift changed")
  expect moved.lost.spans == [span(7, 9)] and moved.gained.spans == [span(15, 16)]
  expect not moved.is_requested
}

test "splitting a shift in two changes no minutes" {
  edits = edits_between([span(7, 19)], [span(7, 15), span(15, 19)])
  expect edits.size == 2
  expect edits.all(found => found.gained.is_empty() and found.lost.is_empty())
}

test "a handover that was rostered anyway is neither gained nor lost" {
  edits = edits_between([span(7, 20), span(31, 44)], [span(19, 32), span(43, 56)])
  expect edits.map(found => (found.lost.count(), found.gained.count())) == [(12, 11), (11, 12)]
}

test "a shift that was given up isn't paired with one that the employer added" {
  edits = edits_between([span(7, 15)], [span(23, 31)], [(span(7, 15), "ann")])
  expect edits.map(found => (found.before is none, found.after is none, found.is_requested))
    == [(false, true, true), (true, false, false)]
}

test "a colleague's request isn't the person's own" {
  [moved] = edits_between([span(7, 15)], [span(23, 31)], [(span(7, 15), "bo")])
    else panic("one shift changed")
  expect moved.requested_by == ["bo"] and not moved.is_requested
}
