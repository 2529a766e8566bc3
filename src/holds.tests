import ./minutes { MinuteSet }

fn edit_at(published: Moment) -> Edit {
  Edit {
    version: 1,
    published,
    before: none,
    after: none,
    requested_by: [],
    is_requested: false,
    gained: MinuteSet.new(),
    lost: MinuteSet.new(),
    own_requests: [],
  }
}

// Returns how many edits are settled and held, if they came this long after the cutoff.
fn counts(window: Duration, offsets: [Duration]) -> (Int, Int) {
  cutoff = Moment.epoch()
  division = at_cutoff(offsets.map(offset => edit_at(cutoff + offset)), cutoff, window)
  (division.settled, division.known - division.settled)
}

test "an edit is held if its window ends after the cutoff" {
  expect counts(30m, []) == (0, 0)
  expect counts(30m, [-30m]) == (1, 0)
  expect counts(30m, [-30m + 1s]) == (0, 1)
  expect counts(30m, [0m, 1s]) == (0, 1)
  expect counts(0m, [0m, 0m, 1s]) == (2, 0)
}

test "a held edit holds those whose windows it's in, and so on backward" {
  expect counts(30m, [-101m, -70m, -40m, -40m, -10m]) == (1, 4)
  expect counts(30m, [-40m - 1s, -10m]) == (1, 1)
  expect counts(30m, [-50m, -30m, 5m]) == (2, 0)
}
