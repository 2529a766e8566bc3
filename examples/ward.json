{
  "agreement": {
    "time_zone": "America/Toronto",
    "move_within": "24h",
    "correction_window": "30m",
    "notice_bands": [
      {"under": "72h", "moved": 10, "canceled": 15, "added": 10},
      {"under": "24h", "moved": 25, "canceled": 50, "added": 50}
    ],
    "longest_shift": "16h",
    "rest": {"minimum": "11h", "percent": 100},
    "night": {"from": "23:00", "to": "07:00", "percent": 20},
    "guarantee": {"period_start": "2027-03-01", "period_days": 7, "percent": 100}
  },
  "staff": [
    {"id": "ann", "hourly_rate": 48.00},
    {"id": "bo", "hourly_rate": 42.50, "guaranteed_hours": "12h"},
    {
      "id": "cy",
      "hourly_rate": 45.00,
      "rate_changes": [{"from": "2027-03-04", "hourly_rate": 46.35, "entered": "2027-03-10T09:00"}]
    }
  ],
  "pay_runs": [
    {"id": "mar-a", "cutoff": "2027-03-04T00:00"},
    {"id": "mar-b", "cutoff": "2027-03-18T00:00"}
  ],
  "versions": [
    {
      "id": "posted",
      "published": "2027-02-12T09:00",
      "shifts": [
        {"person": "ann", "start": "2027-03-01T15:00", "end": "2027-03-01T23:00"},
        {"person": "ann", "start": "2027-03-02T15:00", "end": "2027-03-02T23:00"},
        {"person": "ann", "start": "2027-03-05T07:00", "end": "2027-03-05T15:00"},
        {"person": "bo", "start": "2027-03-03T23:00", "end": "2027-03-04T07:00"},
        {"person": "bo", "start": "2027-03-05T15:00", "end": "2027-03-05T23:00"},
        {"person": "cy", "start": "2027-03-02T07:00", "end": "2027-03-02T15:00"}
      ]
    },
    {
      "id": "v2",
      "published": "2027-03-01T12:00",
      "shifts": [
        {"person": "ann", "start": "2027-03-01T15:00", "end": "2027-03-01T23:00"},
        {"person": "ann", "start": "2027-03-02T07:00", "end": "2027-03-02T15:00"},
        {"person": "ann", "start": "2027-03-05T07:00", "end": "2027-03-05T15:00"},
        {"person": "bo", "start": "2027-03-05T15:00", "end": "2027-03-05T23:00"}
      ]
    },
    {
      "id": "v3",
      "published": "2027-03-01T12:20",
      "shifts": [
        {"person": "ann", "start": "2027-03-01T15:00", "end": "2027-03-01T23:00"},
        {"person": "ann", "start": "2027-03-02T07:00", "end": "2027-03-02T15:00"},
        {"person": "ann", "start": "2027-03-05T07:00", "end": "2027-03-05T15:00"},
        {"person": "bo", "start": "2027-03-05T15:00", "end": "2027-03-05T23:00"},
        {"person": "cy", "start": "2027-03-02T07:00", "end": "2027-03-02T15:00"}
      ]
    },
    {
      "id": "v4",
      "published": "2027-03-04T18:00",
      "shifts": [
        {"person": "ann", "start": "2027-03-01T15:00", "end": "2027-03-01T23:00"},
        {"person": "ann", "start": "2027-03-02T07:00", "end": "2027-03-02T15:00"},
        {"person": "ann", "start": "2027-03-05T15:00", "end": "2027-03-05T23:00"},
        {"person": "bo", "start": "2027-03-05T07:00", "end": "2027-03-05T15:00"},
        {"person": "cy", "start": "2027-03-02T07:00", "end": "2027-03-02T15:00"}
      ],
      "requests": [
        {
          "by": ["ann", "bo"],
          "shifts": [
            {"person": "ann", "start": "2027-03-05T07:00", "end": "2027-03-05T15:00"},
            {"person": "ann", "start": "2027-03-05T15:00", "end": "2027-03-05T23:00"},
            {"person": "bo", "start": "2027-03-05T15:00", "end": "2027-03-05T23:00"},
            {"person": "bo", "start": "2027-03-05T07:00", "end": "2027-03-05T15:00"}
          ]
        }
      ]
    }
  ]
}
