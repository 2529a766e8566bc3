import tzdata

fn in_toronto(text: Str) -> Text {
  toronto = tzdata.load("America/Toronto") else panic("the zone is built in")
  written = Time.read(text) else return "unreadable"
  zone.format("%F %T", written.moment_in(toronto) else return "unclear")
}

test in_toronto {
  "2027-03-01T07:00"       => "2027-03-01 12:00:00"
  "2027-07-01 07:00:30"    => "2027-07-01 11:00:30"
  "2027-03-01T07:00Z"      => "2027-03-01 07:00:00"
  "2027-03-14T02:30"       => "unclear"
  "2027-11-07T01:30"       => "unclear"
  "2027-11-07T01:30-05:00" => "2027-11-07 06:30:00"
  "2027-03-01"             => "unreadable"
  "2027-02-30T07:00"       => "unreadable"
}

fn minutes_in(text: Str) -> Int? { (try Length.read(text)).minutes }

test minutes_in {
  "30m"   => 30
  "37.5h" => 2250
  "14d"   => 20_160
  "90s"   => none
  "-1h"   => none
  "24"    => none
}

test "a length reads back as it's written" (minutes: u32) {
  length = Length { minutes }
  expect Length.read("{length}") == length
}

test "a moment before 1970 is in the minute that began before it" {
  expect minute_of(Moment.from_ms(-1)) == -1
  expect minute_of(moment_of(-7)) == -7
}

test "a time reads back as it's written" {
  written =
    Time.read(each("2027-03-01T07:00", "2027-03-01T07:00:30-05:00")) else panic("it's valid")
  expect Time.read("{written}") == written
}
