import random
import ./histories { Duty, Nurse, Published, Script, draw }
import ./input { Rest }
import ./samples { asked, hours, pay, posted, sample, version }
import ./weeks { listing }

// Lists just the payments for lost rest, which is 11 hours at 100%.
fn rest_pay(versions: [input.Version]) -> Text {
  var given = sample(versions)
  given.agreement.rest = Rest { minimum: hours(11), percent: 100 }
  pay(given).split_text(", ").filter(line => line.contains("lost_rest")).join(", ")
}

fn replaced(before: Str, after: Str) -> Text {
  rest_pay([posted(before), version("09 12:00", after)])
}

const late: Str = "ann 10 15:00-23:00"

test replaced {
  "{late}, ann 11 15:00-23:00", "{late}, ann 11 07:00-15:00" => "ann #1 lost_rest 3h 180.00"
  "{late}, ann 11 15:00-23:00", "{late}, ann 11 10:00-18:00" => ""
  "{late}, ann 11 15:00-23:00", "{late}, ann 11 09:59-18:00" => "ann #1 lost_rest 1m 1.00"
  "ann 11 07:00-15:00", "{late}, ann 11 07:00-15:00"         => "ann #1 lost_rest 3h 180.00"
  late, "{late}, ann 10 23:00-07:00"                         => "ann #1 lost_rest 8h 480.00"
  late, "ann 10 15:00-07:00"                                 => ""
}

test "rest that was already short counts only as far as it got shorter" {
  expect replaced("{late}, ann 11 07:00-15:00", "{late}, ann 11 08:00-16:00") == ""
  expect replaced("{late}, ann 11 07:00-15:00", "{late}, ann 11 06:00-14:00")
    == "ann #1 lost_rest 1h 60.00"
}

test "a rest that's cut from both sides is lost once" {
  expect replaced("", "{late}, ann 11 07:00-15:00") == "ann #2 lost_rest 3h 180.00"
  expect replaced("ann 10 14:00-22:00, ann 11 09:00-17:00", "{late}, ann 11 07:00-15:00")
    == "ann #1 lost_rest 1h 60.00, ann #2 lost_rest 2h 120.00"
}

test "rest is real time, so the night that the clocks go forward is an hour short" {
  before = "ann 13 15:00-23:00"
  expect rest_pay([posted(before), version("13 12:00", "{before}, ann 14 10:00-18:00")])
    == "ann #1 lost_rest 1h 60.00"
}

test "a request, enough notice or a withdrawal loses no rest" {
  early = "ann 11 07:00-15:00"
  both = "{late}, {early}"
  expect rest_pay([posted(late), asked(version("09 12:00", both), "ann", early)]) == ""
  expect rest_pay([posted(late), version("02 12:00", both)]) == ""
  expect rest_pay([posted(""), version("09 12:00", both), version("09 12:10", early)]) == ""
}

test "a shift that was asked for still needs rest around it" {
  early = "ann 11 07:00-15:00"
  picked_up = asked(version("05 12:00", late), "ann", late)
  expect rest_pay([posted(""), picked_up, version("09 12:00", "{late}, {early}")])
    == "ann #2 lost_rest 3h 180.00"
}

test "a rest is lost once, even if a correction puts the shifts in another order" {
  short = "ann 11 02:00-06:00"
  expect rest_pay([
    posted("ann 10 07:00-15:00"),
    version("09 12:00", "{late}, {short}"),
    version("09 12:10", "{short}, ann 11 09:00-17:00"),
  ]) == "ann #1#3 lost_rest 8h 480.00"
}

test "a rest that's cut from both sides is paid once, though a minute of the cut is withdrawn" {
  added = "ann 11 07:00-15:00"
  shorter = "ann 11 07:00-08:00"
  expect rest_pay([
    posted("ann 10 14:00-22:00"),
    version("09 12:00", "{late}, {added}"),
    asked(version("09 12:10", "{late}, {shorter}"), "ann", "{added}, {shorter}"),
    version("09 12:20", "{late}, ann 11 07:01-08:01"),
  ]) == "ann #2 lost_rest 2h59m 179.00"
}

test "two shifts that are joined into a longer one still lose their rest" {
  expect replaced(
    "ann 10 07:00-15:00, ann 10 15:00-19:00, ann 11 06:00-14:00",
    "ann 10 07:00-22:00, ann 11 06:00-14:00",
  ) == "ann #1 lost_rest 3h 180.00"
}

test "a shift that grows loses the same rest, whatever parts it was listed in" {
  around = "ann 09 13:00-21:00, ann 11 06:00-14:00"
  (end, start) = each(("09", "09"), ("17", "17"), ("09", "10"), ("14", "17"), ("08", "18"))
  parts = "ann 10 07:00-{end}:00, ann 10 {start}:00-19:00"
  grown = "{around}, ann 10 {each("04", "07")}:00-{each("19", "20", "23")}:00"
  expect replaced("{around}, {parts}", grown).replace("#2", "#1")
    == replaced("{around}, ann 10 07:00-19:00", grown)
}

test "someone who never has two shifts loses no rest" {
  (day, nudged) = ("ann 10 07:00-15:00", "ann 10 11:00-19:00")
  dropped = asked(version("09 12:10", ""), "ann", nudged)
  expect rest_pay([posted(day), version("09 12:00", nudged), dropped, version("09 12:20", day)])
    == ""
}

test "minutes that are put back as part of the same shift cut no rest" {
  expect rest_pay([
    posted("ann 10 07:00-11:00, {late}"),
    version("09 12:00", "ann 10 11:00-19:00"),
    version("09 12:10", "ann 10 07:00-15:00"),
  ]) == ""
}

test "nor do minutes that the same shift had before a late correction" {
  expect rest_pay([
    posted(""),
    version("09 12:00", "ann 11 07:00-15:00"),
    version("09 12:10", "ann 11 11:00-19:00"),
    version("09 12:35", "ann 11 16:00-00:00"),
    version("09 13:00", "ann 11 08:00-16:00"),
  ]) == ""
}

test "a shift that's put back does count, once it's listed with the new one" {
  early = "ann 11 07:00-15:00"
  expect rest_pay([
    posted("{late}, ann 11 16:00-00:00"),
    version("09 12:00", early),
    version("09 12:10", "{late}, ann 11 07:00-{each("15", "16")}:00"),
  ]) == "ann #2 lost_rest 3h 180.00"
}

test "a third edit is too late to mend the rest that the first cut" {
  expect rest_pay([
    posted(late),
    version("09 12:00", "{late}, ann 11 07:00-15:00"),
    version("09 12:25", "{late}, ann 11 08:00-16:00"),
    version("09 12:50", "ann 11 08:00-15:00"),
  ]) == "ann #1#2#4 lost_rest 2h 120.00"
}

test "the rest before a shift and the rest after it are each compared alone" {
  around = "ann 09 15:00-23:00, ann 11 07:00-15:00"
  expect replaced("{around}, ann 10 07:00-15:00", "{around}, {late}")
    == "ann #1 lost_rest 3h 180.00"
}

test "a shift that moves from one short rest to another loses none" {
  days = "ann 10 07:00-15:00, ann 11 07:00-15:00"
  expect replaced("{days}, ann 10 15:00-19:00", "{days}, ann 11 15:00-19:00") == ""
}

fn lost_rest(script: Script, history: [Published], nurse: Nurse) -> List<Int> {
  script.owed(history, nurse).payments
    .filter(payment => payment.premium == :lost_rest)
    .flat_map(payment => script.paid_minutes(nurse, payment))
    .sorted()
}

// Expects that some version has each of those minutes in one shift, and another within the minimum.
fn expect_real_rests(script: Script, history: [Published], nurse: Nurse) {
  (limit, _) = script.terms.rest else return
  for minute in lost_rest(script, history, nurse) {
    expect history.any(version => {
      version.has_minute(nurse, minute) and version.shifts.any(other => {
        other.nurse == nurse
          and (0 <= minute - other.end < limit.minutes or 0 < other.start - minute <= limit.minutes)
      })
    })
  }
}

test "rest is only lost between shifts that some version rostered together" (
  script: Script,
  nurse: Nurse,
) {
  expect_real_rests(script, script.play(), nurse)
}

test "and so it is over a whole week" (seed: u64) {
  var rng = random.new(seed)
  for _ in 0..20 {
    expect_real_rests(weeks.week(0), weeks.draw_history(edit rng), :ann)
  }
}

test "a corrected addition loses the rest that it would have without the wrong version" (
  seed: u64,
) {
  var rng = random.new(seed)
  for _ in 0..20 {
    meant = weeks.shift_at(2, 7)
    slip = draw(edit rng, [-4, -1, 1, 4]) * 60
    wrong = Duty { ..meant, start: meant.start + slip, end: meant.end + slip }

    // The shift before it and the one after may each be added, moved or removed with the
    // correction.
    var had = List<Duty>(), has = List<Duty>(), asked = List<(Text, Duty)>()
    for hours in [[-13, -9, -5], [19, 23, 27]] {
      before = [weeks.shift_at(2, draw(edit rng, hours))].filter(_ => rng.chance(0.7))
      after = [weeks.shift_at(2, draw(edit rng, hours))].filter(_ => rng.chance(0.7))
      if rng.chance(0.3) {
        asked += histories.differing(before, after).map(it => (Text("ann"), it))
      }

      had += before
      has += after
    }

    last = Published { ..listing(10, has + [meant]), asked }
    corrected = [weeks.posted(had), listing(0, had + [wrong]), last]

    // Without the wrong version, a removed shift may be paired with the one that was meant.
    direct = [corrected[0], last]
    edits = weeks.week(0).owed(direct, :ann).edits
    is_added = edits.any(found => {
      found.before is none and found.after.map(it => weeks.week(0).duty(:ann, it)) == meant
    })

    if not is_added { continue }
    expect lost_rest(weeks.week(0), corrected, :ann) == lost_rest(weeks.week(0), direct, :ann)
  }
}
