import tzdata

const sample: Str = `
  {
    "agreement": {
      "time_zone": "America/Toronto", "move_within": "24h", "correction_window": "0m",
      "notice_bands": []
    },
    "staff": [{"id": "ann", "hourly_rate": 40}, {"id": "bo", "hourly_rate": 41.125}],
    "versions": [
      {"id": "posted", "published": "2027-02-01T09:00", "shifts": [
        {"person": "ann", "start": "2027-03-14T07:00", "end": "2027-03-14T15:00"},
        {"person": "ann", "start": "2027-03-13T23:00", "end": "2027-03-14T11:00Z"}
      ]},
      {"id": "swap", "published": "2027-03-13T09:00", "shifts": [
        {"person": "bo", "start": "2027-03-14T07:00", "end": "2027-03-14T15:00"},
        {"person": "ann", "start": "2027-03-13T23:00", "end": "2027-03-14T07:00"}
      ], "requests": [{"by": ["ann", "employer"], "shifts": [
        {"person": "ann", "start": "2027-03-14T11:00Z", "end": "2027-03-14T19:00Z"}
      ]}]}
    ]
  }
  `

fn read_text(text: Str) -> List<Roster> {
  read_all(input.parse(text), tzdata.load("America/Toronto") else panic("the zone is built in"))
}

test "shifts are sorted by person and time, and a clock change shortens a night" {
  rosters = read_text(sample)
  expect rosters.map(roster => roster.shifts.map(own => own.map(span => span.length() / 60)))
    == [[[7, 8], []], [[7], [8]]]
  expect rosters[1].requested_by
    == Map.of_pairs([((0, rosters[0].shifts[0][1]), ["ann", "employer"])])
}

// Returns where and why the sample is refused, once some of its text is replaced.
fn refusal(text: Str, replacement: Str) -> Text {
  _ = read_text(sample.replace(text, replacement)) catch Invalid(e) {
    return "{e.place} {e.problem.name}"
  }

  "accepted"
}

test refusal {
  `"id": "bo"`, `"id": "ann"`                                => "staff[1].id repeated_id"
  `"id": "bo"`, `"id": "employer"`                           => "staff[1].id repeated_id"
  `"swap"`, `"posted"`                                       => "versions[1].id repeated_id"
  `"person": "bo"`, `"person": "Bo"`                         => "versions[1].shifts[0] unknown_person"
  `"employer"`, `"Bo"`                                       => "versions[1].requests[0].by[1] unknown_person"
  "03-13T09:00", "03-14T02:30"                               => "versions[1].published unclear_time"
  "03-13T09:00", "02-01T08:59"                               => "versions[1].published out_of_order"
  "03-13T09:00", "02-01T09:00"                               => "accepted"
  "03-13T23:00", "03-14T02:00"                               => "versions[0].shifts[1] unclear_time"
  "03-13T23:00", "03-13T23:00:30"                            => "versions[0].shifts[1] partial_minute"
  "03-14T15:00", "03-14T07:00"                               => "versions[0].shifts[0] empty_shift"
  "03-13T23:00", "03-14T08:00"                               => "versions[0].shifts[1] empty_shift"
  `"end": "2027-03-14T11:00Z"`, `"end": "2027-03-14T11:01Z"` => "versions[0].shifts[0] overlap"
  "2027-03-14T15:00", "2028-03-14T15:00"                     => "versions[0].shifts[0] long_shift"
  `"end": "2027-03-14T11:00Z"`, `"end": "4027-03-14T11:00Z"` => "versions[0].shifts[1] long_shift"
  `"end": "2027-03-14T07:00"`, `"end": "2028-03-14T07:00"`   => "versions[1].shifts[1] long_shift"
  "2027-03-14T19:00Z", "2028-03-14T19:00Z"                   => "versions[1].requests[0].shifts[0] long_shift"
  "T19:00Z", "T10:00Z"                                       => "versions[1].requests[0].shifts[0] empty_shift"
  "T19:00Z", "T18:00Z"                                       => "versions[1].requests[0].shifts[0] not_an_edit"
  `"person": "bo"`, `"person": "ann"`                        => "versions[1].requests[0].shifts[0] not_an_edit"
}

test "a misspelled field or a negative rate is refused" {
  expect input.parse(sample.replace("requests", "request")) fails
  expect input.parse(sample.replace("41.125", "-1")) fails
}
