# Reviews

Bugs 6, 7, 8 and 10 have since been fixed, and so has the owner's first question. Bug 2 was decided to be
right, in question 9 of NOTES.md. Bugs 1, 3, 4, 5, 9 and 11 are still there.

## 2027-01-08, after back pay (4c59390)

Five bugs, all in lost rest and corrections. None was found in pay runs or back pay, but see the first
question for the owner.

### What was tried

- 5,000 random histories with requests, corrections, late raises and late cuts. Each run was compared
  with a separate minute-by-minute pricing of the program's whole statements. The totals, the paid
  minutes and the refusals all agreed, the runs added up, and nothing panicked.
- Some thousands of corrected edits, each compared with publishing the final roster at once. Many
  differ only as NOTES.md allows, and only the shortest were read, so there may be more like bugs 1 and 3.
- Odd times, lengths, rates, zones and ids; repeated keys; input that's empty, cut short or doubled; the
  program's own output as input; and a full disk. Each was handled or refused.
- The large rosters in test/, and one person in 1,500 versions (110 MB). Each took under a second.

### Bugs, worst first

Each case uses this input, with its own `versions`. Days are in March 2027, so Mon is 2027-03-01. The
first version is published on 2027-02-01T09:00, every shift is Ann's, and there are no requests.

```json
{"agreement": {"time_zone": "America/Toronto", "move_within": "24h", "correction_window": "30m",
   "notice_bands": [{"under": "72h", "moved": 10, "canceled": 15, "added": 10},
                    {"under": "24h", "moved": 25, "canceled": 50, "added": 50}],
   "rest": {"minimum": "11h", "percent": 100}},
 "staff": [{"id": "ann", "hourly_rate": 40}], "versions": []}
```

**1. Lost rest goes unpaid when a move is corrected to an addition.**

| Published | Shifts |
|-|-|
| First | Mon 15-23, Tue 07-15 |
| Mon 12:00 | Mon 15-23, Tue 23-07 |
| Mon 12:10 | Mon 15-23, Tue 07-15, Tue 23-07 |

- Right: **140.00**, for 3h of lost rest and 5h added at 10%. The day shift was put back in time, so it
  never changed, and the night is an extra shift after only 8h of rest. Question 9 doesn't apply, since
  she now has both short rests. The program pays 140.00 if the last roster is published at 12:00.
- Got: **32.00**, for `added 8h at 10%`, and no lost rest.

**2. A shift that moves from one short rest to another is paid lost rest, if the rest changes sides.**

| Published | Shifts |
|-|-|
| First | Mon 15-23, Tue 07-15, Wed 07-15 |
| Mon 12:00 | Mon 15-23, Tue 15-23, Wed 07-15 |

- Right: **80.00**, for 8h moved at 25%. The shift had rests of 8h and 16h, and has 16h and 8h. The owner
  decided in question 9 that such a shift "loses no rest, if it has as much as it had". If that was meant
  for each side alone, NOTES.md needs to say so.
- Got: **170.00**, with `lost rest 3h at 100%`. The opposite move does the same.

**3. A stray shift that's withdrawn in time turns a move into a cancellation and an addition.**

| Published | Shifts |
|-|-|
| First | Tue 15-23 |
| Tue 00:00 | Tue 07-15, Tue 23-07 |
| Tue 00:10 | Tue 23-07 |

- Right: **80.00**, for 8h moved at 25%. The withdrawn shift costs nothing (rule 4), and what's left is one
  move (rule 6). The program pays 80.00 without the stray shift, or if the night is the one withdrawn.
- Got: **320.00**, for `canceled 8h at 50%` and `added 8h at 50%`.

**4. A back-to-back shift that's corrected in time to one longer shift is still paid as lost rest.**

| Published | Shifts |
|-|-|
| First | Tue 11-15 |
| Mon 12:00 | Tue 11-15, Tue 15-23 |
| Mon 12:10 | Tue 11-23 |

- Right: **160.00**, for 8h added at 50%. NOTES.md says that making one shift longer loses no rest in this
  way. The program pays 160.00 if 11-23 is published at 12:00, and 159.67 if the correction ends at 22:59.
- Got: **320.00**, for `lost rest 8h at 100%`.

**5. Question 11's notice isn't used when the correction keeps only a few of the added hours.** The input
is as in bug 4, but the last version has Tue 11-18.

- Right: **60.00**, for 3h at 50% with 23h of notice. Question 11 runs notice to 11:00 "whenever a corrected
  shift starts earlier, on another shift's minutes". The program does so for 11-21, and pays 60.00 if 11-18
  is published at 12:00.
- Got: **12.00**, for `added 3h at 10%`, with `27h notice`.

### For the owner to decide

These follow the rules as they're written, but could hurt someone. In the first four, Wed 07-15 is canceled
on Tue at 12:00, and there are runs with cutoffs at the start of March 8, 22 and 29.

1. **A late settlement can't replace a rate that starts on the same day.** With 41.00 from March 1, the
   first run pays 164.00. Add 42.00 from March 1, entered on March 10, and even that closed run is refused,
   at `rate_changes[1].from`. The ticket on pay runs asks for that refusal, but the one on back pay says
   that a closed run never changes, "whatever date it applies from". If the clerk overwrites the 41.00,
   the first run reprints as 160.00, and the second pays 8.00. **So Ann gets 172.00 where she's owed 168.00,
   with no warning.** Should two changes be able to share a `from`?
2. **One person's late cut stops everyone's run** (question 14). With 38.00 from March 1, entered on
   March 10, the second and third runs are refused.
3. **Backdated pay is never paid** (question 13). If the cancellation is only entered once the first run
   has paid 0.00, that run reprints as 160.00, and the next pays nothing. Likewise, a backdated 42.00 with
   no `entered` turns the first run's 160.00 into 168.00, and no run pays the 8.00.
4. **An `entered` with the wrong year puts off a raise silently.** With 42.00 entered in 2072, the statement
   says 168.00, and the runs pay 160.00.
5. **A move that's made in two steps costs four times as much.** Remove Tue 07-15 on Mon at 18:00, and add
   Tue 15-23 at 18:05. That pays 320.00, against 80.00 for a move. NOTES.md says that they stay separate.
6. **A past shift that drops out of the roster is paid as canceled** (question 5). A version on March 15
   that omits March 2 pays 160.00 for it, so an export of just the coming weeks would overpay everyone.
7. **Pay can fall after its window has closed** (question 12). That case does fall from 180.00 to 72.00.

## 2027-01-08, a second look at the same code (76e3c3c)

Six more bugs, in the guarantee, pairing, lost rest and requests. The numbers carry on from the review
above, whose bugs are still there.

### What was tried

- Over 300,000 random histories of up to three versions after the first, many with requests. They were
  checked for lost rest, nights or guaranteed hours that the published rosters don't account for, for pay
  that falls after its window, and for requests that raise pay. Only the shortest of each kind were read.
- 18,000 longer histories with rest, nights and the guarantee, cut into runs at the edges of windows. The
  runs always added up, and nothing panicked.
- Shifts with handovers, clock changes in five zones, far-off years, huge pay periods, and control
  characters in a version's id. Only the handovers found a bug.
- Ten years of shifts corrected or swapped at once, and one request by 300 nurses. The slowest took 3s.

### Bugs, worst first

The input is as above, with `"guarantee": {"period_start": "2027-03-01", "period_days": 7, "percent": 100}`
in the agreement. Ann has `guaranteed_hours` only where it says so, and a request is `by` her alone.

**6. Correcting another shift wipes out the guarantee, even after its window.** Ann is guaranteed 16h.

| Published | Shifts |
|-|-|
| First | Wed 07-15, Fri 07-15 |
| Mon 12:00 | Fri 15-23 |
| Mon 12:25 | Fri 23-07 |
| Mon 12:50 | Fri 07-15 |

- Right: **320.00**, for 8h guaranteed. Wednesday was canceled at short notice and never replaced, so every
  later version leaves her 8h short. The program pays that until the last version, which comes after the
  cancellation's window (rule 3). Friday's edits all have enough notice.
- Got: **48.00**, for `canceled 8h at 15%`.
- One correction is enough: publish just Sun 07-15 at 12:00, and just Fri 15-23 at 12:10. That pays 48.00,
  though either of those rosters alone pays 320.00.

**7. Days that become nights are paid as a cancellation and an addition, if the shifts have a handover.**

| Published | Shifts |
|-|-|
| First | Tue 07:00-15:30, Wed 07:00-15:30 |
| Mon 12:00 | Tue 23:00-07:30, Wed 23:00-07:30 |

- Right: **119.00**, for two moves of 8h30m, at 25% and 10% (rule 6). The program pays that if Wednesday's
  move is published at 12:00 and Tuesday's at 12:36. It also finds two moves if the nights end at 07:00.
- Got: **236.00**. Tuesday's day is canceled, Wednesday's day moves to Tuesday night, and Wednesday's night
  is added. Nights that become days pay 253.00. That does keep "the most minutes in place", so that line
  of NOTES.md conflicts with rule 6 on an everyday roster.

**8. A corrected shift's rest is measured against shifts that it was never rostered with.**

| Published | Shifts |
|-|-|
| First | Tue 15-23 |
| Mon 12:00 | Tue 15-23, Wed 11-19 |
| Mon 12:10 | Tue 07-15, Wed 07-15 |

- Right: **112.00**, for 8h moved at 25% and 8h added at 10%. No version has less than 12h of rest. The
  program pays 112.00 without the middle version.
- Got: **220.00**, with `lost rest 3h at 100%`.
- It underpays too. Start with no shifts, add Wed 11-19 at 12:00, and at 12:10 correct it to Wed 07-15 and
  add Tue 15-23 at her request. That leaves 8h of rest, and pays **32.00**, but **140.00** without the
  middle version. NOTES.md says that a version's requested edits count as made first.
- It can pay lost rest to someone who never has two shifts. Move Wed 07-15 to 11-19 at 12:00, remove that at
  her request at 12:10, and put back 07-15 at 12:20. That pays **160.00**, for `lost rest 4h at 100%`.

**9. The same shortfall is made up twice, if the posted roster was already short.** Ann is guaranteed 24h.

| Published | Shifts |
|-|-|
| First | Wed 07-15, Thu 07-15 |
| Mon 12:00 | Thu 07-15 |
| Mon 14:00 | Wed 07-15, Thu 07-15, with a request for Wed 07-15 |
| Mon 16:00 | Wed 07-15 |

- Right: **368.00**, for 8h guaranteed and 8h canceled at 15%. She's never more than 8h below the posted
  roster, and NOTES.md says that no shortfall is made up twice. The program pays 368.00 without the
  request, or if she's guaranteed 16h.
- Got: **640.00**, for 16h guaranteed. So it does if the hours come back as Sat 07-15, with enough notice.

**10. A move to the wrong day that's corrected in time is paid as a cancellation and an addition.**

| Published | Shifts |
|-|-|
| First | Wed 07-15 |
| Mon 12:00 | Thu 07-15 |
| Mon 12:10 | Tue 07-15 |

- Right: **80.00**, for 8h moved at 25%, as without the middle version. The first and last times are within
  `move_within`, and README.md says that a corrected move is paid as if it had been right (rules 4 and 6).
- Got: **208.00**, for `canceled 8h at 15%` and `added 8h at 50%`. Likewise, Tue 07-15, then Wed 15-23, then
  Tue 15-23 pays 192.00 and not 80.00. Unlike bug 3, there's only ever one shift.

**11. Asking to undo a correction doubles the pay.**

| Published | Shifts |
|-|-|
| First | Tue 07-15 |
| Mon 12:00 | Tue 15-23 |
| Mon 12:25 | Tue 23-07 |
| Mon 12:50 | Tue 15-23, with a request for Tue 23-07 and Tue 15-23 |

- Right: **80.00**, for 8h moved at 25%. Her request exactly reverses the second edit in time, which leaves
  the first move (rules 1 and 6). The program pays 80.00 before the last version, or with it and no request.
- Got: **160.00**, for `canceled 8h at 50%`.

### For the owner to decide

These follow the rules as they're written, but could hurt someone.

8. **Dropping an old run from `pay_runs` pays it again.** In the case that the first four questions use,
   the runs pay 160.00 and 0.00. List only the second, and it pays 160.00, with no warning.
9. **A new agreement reprices closed runs, and nobody pays the difference.** Only rates have dates. In that
   case, raise `canceled` from 50 to 75, and the first run reprints as 240.00 while the second pays 0.00.
10. **Turning down a replacement shift can earn the guarantee.** With 8h guaranteed, Wed 07-15 is replaced
    by Fri 15-23 on Mon at 12:00. If Ann asks to drop Friday at 12:10, she gets 320.00. At 12:36, it's 48.00.
11. **Ann can be paid for a shift that she asked for.** Add Tue 07-15 on Mon at 12:00, and at 12:10 replace
    it with Tue 08-16, which she requested. The seven hours that they share pay 140.00.
12. **Lost rest that's mended in time is still paid.** Add Tue 23-07 to a posted Tue 07-15 on Mon at 12:00,
    and remove the day shift at 12:10. That pays 300.00, with 3h of lost rest, against 80.00 for a move.
13. **Rest can be cut with no premium for it.** Tue 19-03 and Wed 11-23 become Wed 03-15 and Wed 19-23.
    Her rest falls from 8h to 4h, and none is paid as lost, since the minutes beside it were already rostered.
14. **"The same shift tomorrow" isn't a move when the clocks go back.** Moving 07-15 from November 6 to 7 is
    25h, so with 19h of notice it pays 192.00. A week later, the same move pays 80.00.
