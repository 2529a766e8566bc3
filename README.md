# Posted Roster Change Pay

A library that compares the published versions of a hospital roster, and works out the premiums owed
for short-notice changes that staff didn't ask for. It returns each person's pay, tied to the edits
that caused it, for the whole history or for one pay run. A small command drives it.

## Running it

Build it with `stet build`, and then:

    tmp/main examples/ward.json               # a report for people
    tmp/main examples/ward.json --json        # the same for payroll, with times in UTC
    tmp/main examples/ward.json --run mar-a   # just what one pay run pays, with or without --json

The report ([examples/ward.txt](examples/ward.txt)) begins:

    ann: 204.00
      #1  v2  move  2027-03-02 15:00-23:00 to 2027-03-02 07:00-15:00  paid
      #2  v4  move  2027-03-05 07:00-15:00 to 2027-03-05 15:00-23:00  asked for (by ann, bo)
      for #1  144.00  lost rest  3h at 100%  19h notice  2027-03-02 07:00-10:00
      for #1   60.00  moved      5h at 25%   19h notice  2027-03-02 10:00-15:00

The file `-` is standard input. It exits with 1 if the input is refused, and says where and why, with
2 for a wrong option or a file that can't be read, and with 3 if the output was lost.

## Calling the library

Build an `Input` ([src/input.stet](src/input.stet)), or read one from JSON. `calculate` returns a
`Statement` ([src/statement.stet](src/statement.stet)), or fails with `input.Invalid`.
`calculate_run(given, id)` does the same for one pay run.

```stet
import /src/change_pay
import /src/input

pub fn print_payments(source: Str) {
  for owed in change_pay.calculate(input.parse(source)).people {
    for payment in owed.payments {
      Console.print("{owed.person} is owed {payment.amount} for edits {payment.edits}")
    }
  }
}
```

## The input

[examples/ward.json](examples/ward.json) uses every field. Those marked ? may be left out.

| Field | What it is |
|-|-|
| `agreement.time_zone` | The hospital's zone, such as `America/Toronto` |
| `agreement.move_within` | How far a shift's start can move and still be the same shift |
| `agreement.correction_window` | How long a change can be withdrawn for at no cost |
| `agreement.notice_bands` | For notice `under` a length, the percentages for `moved`, `canceled` and `added` minutes |
| `agreement.longest_shift`? | The longest that a shift can be, or `30h` if it's left out. A longer one refuses the input |
| `agreement.rest`? | The `minimum` rest between shifts, and the `percent` for cutting into it |
| `agreement.night`? | Night runs `from` one time `to` another, and carries `percent` |
| `agreement.guarantee`? | Pay periods of `period_days`, one of which begins on `period_start`, and the `percent` for a shortfall |
| `staff` | Each person's `id`, `hourly_rate`, `guaranteed_hours`? for a period and `rate_changes`? |
| `staff[].rate_changes`? | Each new `hourly_rate`, in order of the date that it applies `from`, and when it was `entered`? |
| `versions` | In order, each one's `id`, when it was `published`, its `shifts` and its `requests`? |
| `pay_runs`? | In order, each run's `id` and its `cutoff`, which is a time on a whole minute |

- **Each version lists the whole roster, including past shifts.** A shift that's left out is canceled.
- A request says who asked (`by`, with staff ids or `employer`) for its `shifts` to be removed or
  added. For a move or a swap, list the old shifts and the new ones. Other edits are the employer's.
- A time is local, as in `2027-03-01T07:00`, or has an offset. A length is like `30m`, `37.5h` or `14d`.
- A percentage is of the person's hourly rate, and is on top of ordinary pay. A minute is priced at
  the rate in force at that minute, and a rate changes at the start of a day on the hospital's clocks.
  A payment is split at each change.
- `entered` is the time when payroll learned of a rate change. Without it, the change has always been
  known.
- To correct a rate, list another change after it, with the same `from` and a later `entered`. One with
  no `entered` counts as the earliest. A run uses the last of them that it knows, and the whole statement
  uses the last of all.

## How pay is worked out

1. **Edits.** Each version is compared with the one before. A person's removed and added shifts are
   paired as moves if they overlap or start within `move_within`. The rest are cancellations and
   additions. Pairing keeps the most minutes in place, but **two shifts that share an hour or less count
   as keeping none,** since that's a handover. They can still be paired. A minute has changed if it went
   from free to rostered, or back.
2. **Corrections.** A minute that's changed back within the correction window never changed. A swap
   is withdrawn whole, or not at all. If the employer changes the same shift again within the window,
   the edits are paid as one change from the first times to the last. That's one move if those times
   could be, however far away the mistake was. The exception is a second edit that takes back none of the
   first's minutes: if 07-15 is cut to 07-11 and then becomes 15-23, the cut and the move are each paid,
   with their own notice. Edits are listed as they were published, and a payment names all of its own.
3. **Notice** runs from publication to the start of the earlier shift. An edit earns premiums only if
   its notice is in a band, and the person didn't ask for it. A correction that only changes minutes
   back doesn't restart the notice, and one that changes any other minute restarts it for the whole change.
4. **Premiums.** Each changed minute is paid once, at the highest of these that it ever earned.

| Premium | The minutes that earn it |
|-|-|
| `moved` | The new minutes of a moved shift |
| `canceled` | A canceled shift, or as much as a shift got shorter |
| `added` | An added shift, or as much as a shift got longer |
| `lost_rest` | New minutes that cut into the minimum rest before or after their shift |
| `lost_night` | Night minutes that the edit took away, less those that it gave |
| `guarantee` | Lost minutes that take a pay period below the guaranteed hours |

## Pay runs

A run pays what's due by its cutoff, less what was due by the previous run's.

- **What's due.** Only versions published at or before the cutoff count. An edit is *held* if its
  correction window ends after the cutoff, and so is any edit of the same person's that has a held edit
  in its window. Pay is worked out without the held edits, and only minutes before the cutoff are due.
  They're priced, and split, by only the rate changes entered at or before the cutoff.
- **Top-ups.** A minute that has since earned a higher percentage gets the difference, which reads
  `8h at 50% less 15%`. A payment is split by the percentage already paid, in order of first minute.
- **Back pay.** The first run that knows of a rate change settles the minutes that earlier runs paid at
  the old rate. That reads `8h at 50% of 42.00 less 50% of 40.00`, or in one payment with a top-up,
  `8h at 50% of 42.00 less 15% of 40.00`.
- **Late cuts.** No run takes money back. If a late change would lower what a minute has been paid, the
  first run that knows of it is refused, naming the change, and so are those after it. Move the change's
  `from` past the minutes that were paid. The same goes for a rate that's corrected downward.
- **Rounding.** A person's total is all that's due, rounded once, half up, less the same for the
  previous run.
- **What's shown.** A run lists the edits that its payments name and those that are held, under their
  usual numbers. Its JSON has everyone, and adds `run` and `cutoff`, and each payment's `hourly_rate`
  and `percent_paid`. Back pay also has `rate_paid`.
- The whole input is checked, whichever run is asked for. An unknown id is refused at `pay_runs`.

[NOTES.md](NOTES.md) has the rules that must always hold, and the finer points.

## Limits

### Keeping the input from one run to the next

The program stores nothing, so it works out what earlier runs paid from today's input. It gives no warning
of any of these.

- **Dropping an old run overpays.** If you take a run out of `pay_runs`, the next one pays it all again.
  Keep every run in the list.
- **Changing the agreement reprices closed runs,** and no later run settles the difference. So better terms
  **underpay,** and worse ones leave an **overpayment.** If `canceled` goes from 50 to 75, a run that paid
  160.00 reprints as 240.00, and nobody gets the 80.00. Only hourly rates have dates.
- **Backdating a version into a closed run** changes that run in the same way, and so does backdating a
  rate that has no `entered`. That **underpays** if it adds pay, and **overpays** if it takes some away.
  Always give a late rate its `entered`.
- **Leaving past shifts out of a version overpays,** since they're paid as canceled.

### Known wrong answers

These six are wrong, and have to be put right by hand. Each breaks a rule in [NOTES.md](NOTES.md). The
amounts are at 40.00 an hour, under the example's agreement, and each correction is within the window.

| What happens | The wrong answer | The rule that it breaks |
|-|-|-|
| A move is corrected to an extra shift. After Monday 15-23, Tuesday 07-15 is moved to 23-07, and then put back with the night kept | **Underpays.** It pays 32.00 instead of 140.00, leaving out the rest lost before the night | Rule 2: each minute gets the highest premium that it earned |
| A stray shift is published with a move, and withdrawn. 15-23 becomes 07-15 and 23-07, and then just 23-07 | **Overpays.** It pays 320.00 instead of 80.00, as a cancellation and an addition | Rules 4 and 6: a withdrawn change costs nothing, and a move is paid as one move |
| A back-to-back shift is corrected to one long one. 15-23 is added after 11-15, and the two become 11-23 | **Overpays.** It pays 320.00 instead of 160.00, as lost rest | "Lost rest": a longer shift isn't a back-to-back one |
| The same correction keeps only a few of the added hours, so the two become 11-18 | **Underpays.** It pays 12.00 instead of 60.00, counting notice to 15:00 and not 11:00 | Rule 8's exception: notice runs to the corrected shift's start |
| Someone who was posted below their guaranteed hours loses a shift, asks for it back, and then loses another | **Overpays.** It pays 640.00 instead of 368.00, making up both shifts | "The guarantee": no shortfall is made up twice |
| Someone asks to undo a correction. 07-15 moves to 15-23, is corrected to 23-07, and goes back to 15-23 at their request | **Overpays.** It pays 160.00 instead of 80.00, as a cancellation | Rules 1 and 6: a request earns nothing, and a move is paid as one move |

### Answers that follow the rules, but may surprise you

- **A requested shift can be paid for, which overpays.** If the employer adds 07-15, and ten minutes later
  replaces it with 08-16 at the person's request, the seven hours that they share still pay 140.00.
- **Moving a shift to the next day overpays when the clocks go back.** That day has 25 hours, which is past
  a `move_within` of 24h. So it pays 192.00 as a cancellation and an addition, where a move pays 80.00.
- **One person's late cut in rate holds up everyone's run.** That neither overpays nor underpays, but the
  run is refused until you move the cut's date. Closed runs and the whole statement still print.

## What's proved, and what's tested

**Proved of every whole statement that the library returns,** against the input that it was given. The
terms are in [src/promises.stet](src/promises.stet).
- Everyone in the staff list is in it, in order.
- No shift in any version is longer than `longest_shift`, in real elapsed time.
- Each edit's shifts were removed or added by its version, and it names just the people who asked
  for them in the input. No payment names an edit that the person asked for.
- Each paid minute went from free to rostered, or back, in an edit that its payment names.
- A minute that you're given without asking, with less than a band's notice, is paid at least the
  lower of that band's `moved` and `added`. This leaves out a minute that another version freed
  within the correction window, before or after.
- A minute that you lose without asking, with less than a band's notice, is paid at least that band's
  `canceled`, if neither that version nor another within the window gives you a new or altered shift.
- No minute is paid twice, and each is paid at the highest of the premiums that were found for it.
- The notice that a payment states is in a band, and its percentage is one that the agreement gives for
  its premium at that notice.
- A payment's `minutes` is the length of its `times`, and one rate is in force for all of them. Its
  amount is less than a cent from those minutes at its percentage of that rate.
- A person's total is the sum of their payments, and is the exact total rounded once, half up. The
  grand total is the sum of those.

**Proved of every pay run:**
- It has the id and cutoff that were asked for, and everyone in the staff list, in order. As in the
  statement, no shift is too long, each listed edit is a true one, each percentage is the agreement's,
  no minute is in two payments, and the totals are sums.
- Each paid minute is before the cutoff, and was changed by an edit that its payment names. Each edit
  that a payment names is listed, wasn't asked for by the person, and had its window closed by the cutoff.
- No amount is negative, and no payment lowers its minutes' pay. A minute is only paid again at a higher
  percentage or another rate.
- A payment's `hourly_rate` is in force for all of its minutes, going by the changes entered by the cutoff.
  If they've been paid before, `rate_paid` is their rate by the changes entered by the previous cutoff,
  and is left out just when that's the same.
- Its amount is less than a cent from those minutes at `percent` of `hourly_rate`, less `percent_paid` of
  the old rate.
- It pays just the minutes that are due a higher percentage or another rate than they were by the previous
  cutoff, and `percent_paid` is what they were due then.

Two limits apply to all of these:
- *Paid before* means due by the previous cutoff, going by today's input. If an old rate, version or cutoff
  has been altered since, that may not be what payroll paid.
- *Due* means the highest premium that the code found for a minute, without the held edits. The least pay
  for a minute that you're given or lose is proved of the whole statement, and only tested of runs.

**Checked on every run:** a person's exact payments come to all that's due, less all that was due before.
The program stops rather than print a run where they don't. Given that, their total is proved to be the
difference between those two, each rounded once, half up.

**Proved of the step that holds a person's edits:** an edit is only paid once none of their held or later
edits is in its window. It's only held if its window is still open, or has a held edit in it.

**Proved of the step that erases withdrawn minutes,** but not of the pay that follows:
- A change to a minute is only erased together with one opposite change within the window.
- Every minute that's changed back in time, without your asking, is erased, unless a swap that stands
  changed it, then or since.
- A request only stands as a swap if it both gives up minutes and takes some on, and the employer didn't
  undo all of it in time, alone or with the other requests in its window.

That such a swap always does stand is only tested. So is finding which edits share a request, and which
mistakes were exactly reversed.

**Proved of the step that joins an edit to its corrections:** notice runs from the last of them that
still has a changed minute, and to the start of the change's old or new shift, or its first changed
minute. Which edits are joined, and which of those moments it runs to, are only tested.

**Where the proofs stop.**
- **They don't show that a changed minute gets the right premium.** They would allow lost rest, a lost night
  or a guarantee to go unpaid, a minute to get a premium that it didn't earn, or the wrong notice.
- The least pay that's proved counts notice to the minute itself. Notice really runs to the start of the
  shift, which can put its later minutes in a better band. That is only tested.
- They run from an `Input` to a `Statement`, and don't show that good input is accepted.
- They don't check the code that loads a time zone, or turns a local time or a date into a moment.

**Only tested:**
- Which shifts are paired as moves, against an exhaustive search, and that a run of shifts that changes
  its time of day is all moves, with any handover up to an hour.
- Exactly which minutes earn which premium, including a shortened shift and all lost rest, lost nights
  and guarantees; that enough notice earns nothing; when a request withdraws an edit, or is withdrawn;
  and each payment's notice and full list of edits. These are compared with a minute-by-minute model, on
  generated histories of two people with swaps, corrections, clock changes and varied agreements, on
  generated weeks with shifts put on any day, and on 4,600 chains of edits at 0, 25 and 50 minutes, some
  across a band's deadline.
- That a mistake that's withdrawn in the window costs nothing, and that a later version lowers no pay,
  on the same histories. NOTES.md has the exception, which is a late third edit.
- That taking back part of a change to one shift never shortens the notice of the rest. Rule 8 has
  the exception, where a corrected shift starts earlier, on another shift's minutes.
- Without the model, which follows the same rules as the code: that the guarantee makes up just the
  deepest fall in the published hours, that a swapped shift is as safe as a posted one, that a corrected
  move is paid as if it had been right, and that a run of moves earns no other premium.
- Also without it, on generated weeks: that moving other shifts never costs a canceled one its guarantee,
  that a move by way of wrong days is paid as if it had been right, that rest is only lost between shifts
  that some version rostered together, and that a corrected addition loses the rest that it would have
  without the wrong version.
- That a closed run doesn't change when later versions, runs or raises are added, or rate changes that
  were entered after it, that no minute's percentage falls from one run to the next, and that the runs add
  up to the statement. These are tried on the generated histories, with raises, with cutoffs at the edges
  of windows, and with changes and corrections to them entered at and around cutoffs. Each run is also
  compared with a model that works from whole statements, which covers how its payments are split and
  ordered, and which edits it lists.
- That a late cut refuses a run just when it, or an earlier run, would take pay back.
- Each edit's kind and outcome, reading JSON and local times, accepting good input and refusing bad,
  and both kinds of output.

Arithmetic and indexes are checked at run time.

A roster of 1,000 nurses in 43 versions (900,000 shifts, 72 MB) takes about a second and 270 MB. The last
of 26 runs takes up to twice as long as the statement, with or without late raises. An earlier run that
learned of a late cut is worked out again for that person, so a cut for everyone in each of the 26 makes
the last take about ten times as long.
