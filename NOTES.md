# Notes

## Open questions about the spec

The owner has decided questions 1 to 14, which are under "Other rules".

15. **Is it one move if the second edit takes back none of the first's minutes?** Say that 07-15 is cut
    to 07-11, which becomes 15-23 ten minutes later. Taken as: no. Nothing was withdrawn, so the cut and
    the move are each paid, with their own notice.
16. **What if a shift is corrected to a time that's too far for it to move, but near a canceled one?** Say
    that one version cancels Wednesday and moves Friday, which is then corrected to Tuesday. Taken as:
    Wednesday moved to Tuesday and Friday was canceled, as without the wrong version. Wednesday was then
    replaced, so it earns no guarantee. The alternative is to leave it canceled, and pay Tuesday as added.

## Rules that must always hold

1. Nobody is paid a premium for a change that they asked for.
2. No minute is paid twice, and each is paid at the highest premium that it earned.
3. A later version never takes away pay that I've earned, once the correction window has passed.
4. A change that's withdrawn within the correction window costs nothing, and nor does withdrawing it.
5. Minutes that I'm given at short notice, or lose with nothing in their place, earn a premium. A
   minute that didn't change never does.
6. A shift that moved is paid as one move, and not as a cancellation and an addition.
7. My total is the sum of my payments, and each payment names the edits that caused it.
8. A correction that only takes back part of a change, in time, never shortens the notice of the rest.
9. No statement is ever made from a roster with a shift that's longer than the agreement's longest.
10. A closed run never changes when versions published after its cutoff, later runs, or rate changes
    that begin after it are added. Nor does a rate change that was entered after its cutoff change it,
    whatever date it applies from, even if it corrects one of that run's rates.
11. No run takes money back, or pays again what an earlier run paid.
12. Once nothing is held or still to come, my runs add up to my whole statement, to the cent.
13. Correcting another shift never costs me the guarantee for hours that were canceled and never
    replaced.
14. I'm only paid for lost rest between shifts that some version rostered together.

## Other rules

Questions that the owner has decided
1. **"Lost rest and night premiums" means night premiums that were lost.** Night minutes that a change
   takes away earn the night premium that they would have carried. Night work that a change adds is
   left to ordinary payroll.
2. **Guaranteed hours are for each person in each pay period,** and aren't a minimum length for a
   shift. Only a shortfall that a short-notice change caused is paid.
3. **"The highest premium" is for the whole history.** A minute that's canceled and later put back is
   paid once, at the best rate that either edit gave.
4. **If only one side of a swap asked for it,** whoever asked earns nothing, and the other person is
   paid as for any change that they didn't ask for.
5. **An edit that's published after its shift began has no notice at all,** so that publishing late
   never saves money. So each version has to list past shifts too, or they would count as canceled.
6. **A correction doesn't restart the window.** With edits at 0, 25 and 50 minutes and a 30-minute
   window, the third is too late to lower what the first earned. Where paying all three as one move
   could lower it, as when the third makes the shift longer or gives a night back, rule 3 wins over
   rule 6: the old shift is paid as canceled, and the new one as added. But the third can still
   withdraw the second's shift, and any lost rest or shorter notice that came from that shift goes
   with it, even from the first's minutes.
7. **The employer can't withdraw half of a swap.** A request that both gives up minutes and takes some
   on is only withdrawn if all of them are changed back in its window. Otherwise it stands, and the
   employer's edit is paid like any other. A request that only gives up minutes, or only takes some
   on, can be partly withdrawn for nothing.
8. **A partial withdrawal doesn't restart the notice.** Where an edit and its corrections are paid as
   one change, notice runs from the last of them that still has a changed minute of its own, once the
   minutes that were changed back in time are set aside. If that's in no band, the change earns no
   premium of any kind, and is reported as having enough notice.
9. **A shift that moves from one short rest to another loses no rest,** if it has as much as it had. The
   rest before a shift and the rest after it are each compared alone.
10. **There is a longest shift,** which is 30h unless the agreement sets `longest_shift`. A longer one
    in any version, or in its requests, refuses the input. Exactly the limit is allowed, and each
    listed shift is measured alone, even if it touches another.
11. **Rule 8 doesn't cover a correction that also joins two shifts.** If 15-23 is added after a posted
    11-15, and the two are corrected to one shift of 11-21, notice runs from the addition, but to 11:00
    and not 15:00. So it can cost more. That's so whenever a corrected shift starts earlier, on another
    shift's minutes.
12. **A late third edit can lower pay by giving back the first edit's notice.** A 07-15 shift is moved
    to 03-07 at 06:50 the day before, to 15-19 at 07:15, and canceled at 07:40. Only the first edit has
    minutes left, so the notice is 24h10m, and at 60.00 an hour the pay falls from 180.00 to 72.00 after
    the first window has closed. A pay run holds all three edits until the last window has closed.
13. **A rate that's entered late is back-paid, but a version isn't.** A run only knows the rate changes
    that were `entered` at or before its cutoff, or have no such time. The first run that knows of one
    settles the minutes that earlier runs paid at the old rate. A version that's entered late, with a
    `published` time at or before a closed cutoff, changes that run, and no later run pays the difference.
14. **A late rate that lowers pay that a run has paid refuses the first run that knows of it,** and every
    later run, since someone has to look at an overpayment. That covers a rate that's corrected downward.
    It's so even if the person's other pay would cover it, and it holds up everyone's run until payroll
    moves the change's `from` past the minutes that were paid. Closed runs and the whole statement still
    print.

Edits
- A shift is a person, a start and an end. Wards and roles aren't compared.
- Moves keep their order. Pairing keeps the most minutes in place, then makes the most moves, then
  the shortest, and a tie goes to the earlier shift. README.md has the limit for a handover.
- A shift that the person asked about is only paired with another that they asked about.
- Every length is real elapsed time. Only nights and pay periods go by the local clocks.
- A person's shifts may touch, but not overlap. Two versions may be published at the same moment.
- A request is refused if it lists a shift that its version didn't remove or add, and so is a local
  time that a clock change skips or repeats.

Corrections
- The window includes its last moment. Each minute has its own, which republishing doesn't extend.
- If the employer exactly reverses its own edit within the window, with no other change to those
  minutes in between, neither was ever made, so they withdraw nothing else. Of three such edits that
  go back and forth, the first two cancel out.
- After the window, a withdrawal is a new change, and can earn premiums of its own.
- If the employer partly withdraws its edit within the window, by changing the same shift again, the
  two are paid as one change from the first times to the last, with notice as in question 8.
  If those times are too far apart for a move, that's a cancellation and an addition.
  A plain cancellation and a later addition that share no minute stay separate.
- A wrong shift makes just one move, however many are taken off with it or put on in its place. The shift
  that it was paired with comes first, and the others are paired as a version's own are.
- An edit that's in time for a correction, but too late for the first edit, joins them only if it
  just replaces the minutes that it withdraws. It can't have more of them, in all or in any pay
  period, make up for a lost night, give back a minute that was lost since the first edit, or bring
  back within `move_within` a shift that had left it.
- A swap is all the edits that one request lists. A requested move is one even if two requests list it.
- A person's own request withdraws an edit only if it exactly reverses it.

Premiums
- Notice of exactly 24h isn't under 24h. Bands may be in any order, and every one that fits applies.
- Where only some of an edit's minutes are canceled, added, lost nights or guaranteed, they're its
  last ones. Of several edits in a version, the last ones make up the guarantee.
- Whether a shift got shorter or longer, or lost nights, goes by its own times. Where a version's
  edits overlap or touch, and their times don't account for all that they changed, it goes by the
  changed minutes.
- A move onto minutes that a requested or long-notice edit freed is paid on as many of its old ones.
- Rest that was already short counts only as far as it's shorter than the old shift's. A rest that's
  cut from both sides is paid once, on the later shift first. A shift that's added back to back with
  another has no rest, but making one shift longer doesn't count as that. Shifts that are joined
  into one had the rest that was around them all.
- A corrected shift's rest is measured in the version of its last correction, and the edits since its
  first count as made with it. A correction that's too late for the first edit doesn't mend the rest
  that was cut before it.
- For rest and the guarantee, a version's requested and long-notice edits count as made first.
- The guarantee pays for the deepest shortfall that short-notice changes ever caused in a period. So
  none is made up twice, and hours that a later version adds don't take it back. If the minutes that
  deepen it were already made up, it's paid on those of the latest edit that are still lost.
- A shift that's withdrawn still counts toward the guarantee, as far as the version that withdrew it
  left other hours in its place. Unless those have short notice, it first makes up for hours that went
  with enough notice or by request.
- A shift that's removed by mistake still counts as gone, as far as the version that put it back removed
  others. If both had short notice, it's the others that are made up.
- What a version earned of the guarantee stays on the same shifts when others are corrected, less any
  hours that the corrections add. But if a shift is canceled while an earlier short-notice change is
  still being corrected, the same hours may be paid on that change's minutes instead.
- A shift that a version adds at short notice replaces any that it cancels, however far apart they are.
- A minute belongs to the pay period that it's in, so a shift can be split between two.
- If premiums tie, the minute stays with the earlier version.
- A person's total is rounded once, half up, so a single payment can be off by less than a cent.

Raises
- A rate change splits a payment even if it repeats the rate. The whole statement's JSON doesn't name
  the rates.
- If the clocks skip or repeat midnight, a day starts at its first moment.
- `entered` needn't be a whole minute, and may be before `from`.
- A late change that repeats the rate settles nothing, so a top-up of its minutes names no rates.
- A late, lower rate is accepted where no minute's pay falls: if its minutes haven't been paid, or have
  since earned a percentage that makes up for it. If that's exact, they're listed for 0.00.

Pay runs
- An edit whose window ends exactly at the cutoff isn't held. A minute that starts at the cutoff is
  the next run's.
- A run's JSON lists the same edits as its report, so their outcome is `paid` or `held`.
- A run whose cutoff is before the posted roster pays nothing.
- Payments are rounded as a running total, which starts from what was due by the previous cutoff.
- A run is only refused as too large to work out if what's due by its own cutoff is.
