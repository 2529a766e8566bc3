# Posted Roster Change Pay

Nurses plan their lives around a posted roster, and their agreement pays them a premium when it changes at
short notice without their asking. This library works out those premiums for payroll. It compares the
published versions of a roster, and returns each person's pay with the edits that caused it, for the whole
history or for one pay run. A small command drives it.

## Running it

The command reads one JSON file, which has the agreement, the staff and every version of the roster.
Build it, and run it on [examples/ward.json](examples/ward.json):

    stet build
    tmp/main examples/ward.json

The second command prints:

```text
ann: 204.00
  #1  v2  move  2027-03-02 15:00-23:00 to 2027-03-02 07:00-15:00  paid
  #2  v4  move  2027-03-05 07:00-15:00 to 2027-03-05 15:00-23:00  asked for (by ann, bo)
  for #1  144.00  lost rest  3h at 100%  19h notice  2027-03-02 07:00-10:00
  for #1   60.00  moved      5h at 25%   19h notice  2027-03-02 10:00-15:00

bo: 204.00
  #1  v2  cancellation  2027-03-03 23:00-07:00                            paid
  #2  v4  move          2027-03-05 15:00-23:00 to 2027-03-05 07:00-15:00  asked for (by ann, bo)
  for #1  170.00  guarantee   4h at 100%  59h notice  2027-03-04 03:00-07:00
  for #1   34.00  lost night  4h at 20%   59h notice  2027-03-03 23:00-03:00

cy: 0.00
  #1  v2  cancellation  2027-03-02 07:00-15:00  withdrawn in the correction window
  #2  v3  addition      2027-03-02 07:00-15:00  corrects an earlier edit

Total: 408.00
```

Each person has their numbered edits, and then the payments for them. Ann's evening shift was moved to the
morning with 19 hours' notice, which also cut into her rest. Bo's night was canceled, which left Bo short
of guaranteed hours. Their swap earns nothing, since they both asked for it. Nor does Cy's cancellation,
which was withdrawn after 20 minutes.

Add `--run mar-a` to print just what that pay run pays, and `--json` to get either answer as JSON, with
times in UTC. The file `-` is standard input.

The command exits with 1 if the input is refused, and says where and why. It exits with 2 for a wrong
option or a file that can't be read, and with 3 if the output was lost.

## Calling the library

Build an `Input` ([src/input.stet](src/input.stet)), or read one from JSON. `calculate` returns a
`Statement` ([src/statement.stet](src/statement.stet)), or fails with `input.Invalid`.
`calculate_run(given, id)` does the same for one pay run.

```stet
import /src/change_pay
import /src/input

pub fn print_payments(source: Str) {
  for owed in change_pay.calculate(input.parse(source)).people {
    for payment in owed.payments {
      Console.print("{owed.person} is owed {payment.amount} for edits {payment.edits}")
    }
  }
}
```

## The input

[examples/ward.json](examples/ward.json) uses every field. Those marked ? may be left out.

| Field | What it is |
|-|-|
| `agreement.time_zone` | The hospital's zone, such as `America/Toronto` |
| `agreement.move_within` | How far a shift's start can move and still be the same shift |
| `agreement.correction_window` | How long a change can be withdrawn for at no cost |
| `agreement.notice_bands` | For notice `under` a length, the percentages for `moved`, `canceled` and `added` minutes |
| `agreement.longest_shift`? | The longest that a shift can be, or `30h` if it's left out. A longer one refuses the input |
| `agreement.rest`? | The `minimum` rest between shifts, and the `percent` for cutting into it |
| `agreement.night`? | Night runs `from` one time `to` another, and carries `percent` |
| `agreement.guarantee`? | Pay periods of `period_days`, one of which begins on `period_start`, and the `percent` for a shortfall |
| `staff` | Each person's `id`, `hourly_rate`, `guaranteed_hours`? for a period and `rate_changes`? |
| `staff[].rate_changes`? | Each new `hourly_rate`, in order of the date that it applies `from`, and when it was `entered`? |
| `versions` | In order, each one's `id`, when it was `published`, its `shifts` and its `requests`? |
| `pay_runs`? | In order, each run's `id` and its `cutoff`, which is a time on a whole minute |

- **Each version lists the whole roster, including past shifts.** A shift that's left out is canceled.
- A request says who asked (`by`, with staff ids or `employer`) for its `shifts` to be removed or
  added. For a move or a swap, list the old shifts and the new ones. Other edits are the employer's.
- A time is local, as in `2027-03-01T07:00`, or has an offset. A length is like `30m`, `37.5h` or `14d`.
- A percentage is of the person's hourly rate, and is on top of ordinary pay. A minute is priced at
  the rate in force at that minute, and a rate changes at the start of a day on the hospital's clocks.
  A payment is split at each change.
- `entered` is the time when payroll learned of a rate change. Without it, the change has always been
  known.
- To correct a rate, list another change after it, with the same `from` and a later `entered`. One with
  no `entered` counts as the earliest. A run uses the last of them that it knows, and the whole statement
  uses the last of all.

## How pay is worked out

1. **Edits.** Each version is compared with the one before. A person's removed and added shifts are
   paired as moves if they overlap or start within `move_within`. The rest are cancellations and
   additions. Pairing keeps the most minutes in place, but **two shifts that share an hour or less count
   as keeping none,** since that's a handover. They can still be paired. A minute has changed if it went
   from free to rostered, or back.
2. **Corrections.** A minute that's changed back within the correction window never changed. A swap
   is withdrawn whole, or not at all. If the employer corrects its own edit within the window, by changing
   the same shift again, they're paid as one change from the first times to the last. If the edit took a
   shift off and put a wrong one on, that's one move if those times could be, however far away the mistake
   was. The exception is a second edit that takes back none of the first's minutes: if 07-15 is cut to
   07-11 and then becomes 15-23, the cut and the move are each paid, with their own notice. The edits are
   listed as they were published, and a change's payment names them all.
3. **Notice** runs from publication to the start of the earlier shift. An edit earns premiums only if
   its notice is in a band, and the person didn't ask for it. A correction that only changes minutes
   back doesn't restart the notice, and one that changes any other minute restarts it for the whole change.
4. **Premiums.** Each changed minute is paid once, at the highest of these that it ever earned.

| Premium | The minutes that earn it |
|-|-|
| `moved` | The new minutes of a moved shift |
| `canceled` | A canceled shift, or as much as a shift got shorter |
| `added` | An added shift, or as much as a shift got longer |
| `lost_rest` | New minutes that cut into the minimum rest before or after their shift |
| `lost_night` | Night minutes that the edit took away, less those that it gave |
| `guarantee` | Lost minutes that take a pay period below the guaranteed hours |

## Pay runs

A run pays what's due by its cutoff, less what was due by the previous run's.

- **What's due.** Only versions published at or before the cutoff count. An edit is *held* if its
  correction window ends after the cutoff, and so is any edit of the same person's that has a held edit
  in its window. Pay is worked out without the held edits, and only minutes before the cutoff are due.
  They're priced, and split, by only the rate changes entered at or before the cutoff.
- **Top-ups.** A minute that has since earned a higher percentage gets the difference, which reads
  `8h at 50% less 15%`. A payment is split by the percentage already paid, in order of first minute.
- **Back pay.** The first run that knows of a rate change settles the minutes that earlier runs paid at
  the old rate. That reads `8h at 50% of 42.00 less 50% of 40.00`, or in one payment with a top-up,
  `8h at 50% of 42.00 less 15% of 40.00`.
- **Late cuts.** No run takes money back. If a late change would lower what a minute has been paid, the
  first run that knows of it is refused, naming the change, and so are those after it. Move the change's
  `from` past the minutes that were paid. The same goes for a rate that's corrected downward.
- **Rounding.** A person's total is all that's due, rounded once, half up, less the same for the
  previous run.
- **What's shown.** A run lists the edits that its payments name and those that are held, under their
  usual numbers. Its JSON has everyone, and adds `run` and `cutoff`, and each payment's `hourly_rate`
  and `percent_paid`. Back pay also has `rate_paid`.
- The whole input is checked, whichever run is asked for. An unknown id is refused at `pay_runs`.

[NOTES.md](NOTES.md) has the rules that must always hold, and the finer points.

## Limits

### Keeping the input from one run to the next

The program stores nothing, so it works out what earlier runs paid from today's input. It gives no warning
of any of these.

- **Dropping an old run overpays.** If you take a run out of `pay_runs`, the next one pays it all again.
  Keep every run in the list.
- **Changing the agreement reprices closed runs,** and no later run settles the difference. So better terms
  **underpay,** and worse ones leave an **overpayment.** If `canceled` goes from 50 to 75, a run that paid
  160.00 reprints as 240.00, and nobody gets the 80.00. Only hourly rates have dates.
- **Backdating a version into a closed run** changes that run in the same way, and so does backdating a
  rate that has no `entered`. That **underpays** if it adds pay, and **overpays** if it takes some away.
  Always give a late rate its `entered`.
- **Leaving past shifts out of a version overpays,** since they're paid as canceled.

### Known wrong answers

These six are wrong, and have to be put right by hand. Each breaks a rule in [NOTES.md](NOTES.md). The
amounts are at 40.00 an hour, under the example's agreement, and each correction is within the window.

| What happens | The wrong answer | The rule that it breaks |
|-|-|-|
| A move is corrected to an extra shift. After Monday 15-23, Tuesday 07-15 is moved to 23-07, and then put back with the night kept | **Underpays.** It pays 32.00 instead of 140.00, leaving out the rest lost before the night | Rule 2: each minute gets the highest premium that it earned |
| A stray shift is published with a move, and withdrawn. 15-23 becomes 07-15 and 23-07, and then just 23-07 | **Overpays.** It pays 320.00 instead of 80.00, as a cancellation and an addition | Rules 4 and 6: a withdrawn change costs nothing, and a move is paid as one move |
| A back-to-back shift is corrected to one long one. 15-23 is added after 11-15, and the two become 11-23 | **Overpays.** It pays 320.00 instead of 160.00, as lost rest | "Lost rest": a longer shift isn't a back-to-back one |
| The same correction keeps only a few of the added hours, so the two become 11-18 | **Underpays.** It pays 12.00 instead of 60.00, counting notice to 15:00 and not 11:00 | Rule 8's exception: notice runs to the corrected shift's start |
| Someone posted below their guarantee, with 16h of 24h, loses a shift, asks for it back, and then loses the other. (If the employer instead adds another day with enough notice, 640.00 is right) | **Overpays.** It pays 640.00 instead of 368.00, making up both shifts | "The guarantee": no shortfall is made up twice |
| Someone asks to undo a correction. 07-15 moves to 15-23, is corrected to 23-07, and goes back to 15-23 at their request | **Overpays.** It pays 160.00 instead of 80.00, as a cancellation | Rules 1 and 6: a request earns nothing, and a move is paid as one move |

### Answers that follow the rules, but may surprise you

- **A requested shift can be paid for, which overpays.** If the employer adds 07-15, and ten minutes later
  replaces it with 08-16 at the person's request, the seven hours that they share still pay 140.00.
- **Moving a shift to the next day overpays when the clocks go back.** That day has 25 hours, which is past
  a `move_within` of 24h. So it pays 192.00 as a cancellation and an addition, where a move pays 80.00.
- **One person's late cut in rate holds up everyone's run.** That neither overpays nor underpays, but the
  run is refused until you move the cut's date. Closed runs and the whole statement still print.

## What's proved, and what's tested

`stet prove` checks the proofs, whose terms are in [src/promises.stet](src/promises.stet), and
`stet test --scripts` runs the tests.

**This is proved of every statement and pay run that the library returns:**
- Everyone is listed, and no shift is longer than `longest_shift`. Each listed edit really happened, and
  names just those who asked for it.
- No payment names an edit that the person asked for. Each paid minute was changed by an edit that its
  payment names, and is in no other payment of that statement or run.
- Each percentage is one that the agreement gives for the payment's premium and stated notice. Each amount
  is less than a cent from exact at the rate in force, and the totals are the sums of the payments.

**This is also proved of the whole statement:**
- Each minute is paid the highest premium that was found for it, and a person's total is rounded once,
  half up.
- A minute that you're given without asking, less than a band's notice ahead, is paid at least the lower of
  that band's `moved` and `added`, unless a version within the window, before or after, freed it.
- One that you lose in that way is paid at least `canceled`, if neither that version nor another within the
  window gives you a new or altered shift.

**This is also proved of a pay run:**
- It only pays for minutes before its cutoff, and for edits whose windows had closed, at the rates entered
  by then.
- It pays just the minutes that are due a higher percentage or another rate than by the previous cutoff,
  less what they were due then, and never takes money back. *Due* means the highest premium that was found
  in today's input, without the held edits, which may not be what payroll really paid.

**Every run checks** that a person's exact payments come to all that's due, less what was due before. The
program stops rather than print a run where they don't. Arithmetic and indexes are checked as it runs too.

**The proofs don't show that a minute gets the right premium,** as the wrong answers above bear out. The
steps that erase withdrawn minutes, join corrections and hold edits have narrower proofs of their own.
The rest is only tested:
- Which shifts are paired as moves is compared with an exhaustive search.
- Which edits are joined, each payment's notice, and which minutes earn which premium are compared with a
  minute-by-minute model, on generated histories. That includes all lost rest, lost nights and guarantees.
- The model follows the same rules as the code, so other tests do without it. They check, for example, that
  a withdrawn mistake costs nothing, that a version after the window lowers no pay, and that a corrected
  move is paid as if it had been right.
- Runs are compared with a model of their own. Tests check that later versions, runs and raises don't
  change a closed run, and that the runs add up to the statement.
- Examples cover reading JSON, time zones and local times, accepting good input and refusing bad, each
  edit's kind and outcome, and both kinds of output.

## Speed

A roster of 1,000 nurses in 43 versions (900,000 shifts, 72 MB) takes about a second and 270 MB. The last
of 26 runs takes up to about twice as long as the statement, or ten times if every run learned of a late
cut for everyone. Correcting thousands of one person's shifts at once can take several seconds.
