# Notes

## Open questions about the spec

There are none.

## Rules that must always hold

README.md lists the known wrong answers under "Limits", with the rule that each breaks.

1. Nobody is paid a premium for a change that they asked for.
2. No minute is paid twice, and each is paid at the highest premium that it earned.
3. A later version never takes away pay that I've earned, once the correction window has passed. The one
   exception is a late third edit, under "Corrections".
4. A change that's withdrawn within the correction window costs nothing, and nor does withdrawing it.
5. Minutes that I'm given at short notice, or lose with nothing in their place, earn a premium. A
   minute that didn't change never does.
6. A shift that moved is paid as one move, and not as a cancellation and an addition.
7. My total is the sum of my payments, and each payment names the edits that caused it.
8. A correction that only takes back part of a change, in time, never shortens the notice of the rest.
   Notice runs from the last of a change's edits that still has a changed minute of its own. The one
   exception is a corrected shift that starts earlier, on another shift's minutes, since notice runs to
   that start. If 15-23 is added after a posted 11-15, and the two are corrected to 11-21, it runs from
   the addition to 11:00, which can cost more.
9. No statement is ever made from a roster with a shift that's longer than the agreement's longest.
10. A closed run never changes when versions published after its cutoff, later runs, or rate changes
    that begin after it are added. Nor does a rate change that was entered after its cutoff change it,
    whatever date it applies from, even if it corrects one of that run's rates.
11. No run takes money back, or pays again what an earlier run paid.
12. Once nothing is held or still to come, my runs add up to my whole statement, to the cent.
13. Correcting another shift never costs me the guarantee for hours that were canceled and never
    replaced.
14. I'm only paid for lost rest between shifts that some version rostered together.

## Other rules

### Shifts and edits
- A shift is a person, a start and an end. Wards and roles aren't compared.
- A person's shifts may touch, but not overlap. Two versions may be published at the same moment.
- A shift of exactly `longest_shift` is allowed. Each is measured alone, even if it touches another, and
  the limit covers the shifts in requests too.
- Every length is real elapsed time. Only nights and pay periods go by the local clocks.
- A local time that a clock change skips or repeats is refused.
- Moves keep their order. Of the pairings that keep the most minutes in place, the one with the most
  moves wins, then the one with the shortest, and a tie goes to the earlier shift.

### Requests and swaps
- A request is refused if it lists a shift that its version didn't remove or add.
- A shift that the person asked about is only paired with another that they asked about.
- If only one side of a swap asked for it, whoever asked earns nothing, and the other person is paid as
  for any change that they didn't ask for.
- A swap is all the edits that one request lists. A requested move is one even if two requests list it.
- The employer can't withdraw half of a swap. A request that both gives up minutes and takes some on is
  only withdrawn if all of them are changed back in its window. Otherwise it stands, and the employer's
  edit is paid like any other. A request that only gives up minutes, or only takes some on, can be partly
  withdrawn for nothing.
- A person's own request withdraws an edit only if it exactly reverses it.

### Corrections
- The window includes its last moment. Each minute has its own, which neither republishing nor a
  correction extends.
- After the window, a withdrawal is a new change, and can earn premiums of its own.
- If the employer exactly reverses its own edit within the window, with no other change to those
  minutes in between, neither was ever made, so they withdraw nothing else. Of three such edits that
  go back and forth, the first two cancel out.
- If a corrected change's first and last times are too far apart for a move, it's a cancellation and an
  addition. So are a plain cancellation and a later addition that share no minute.
- A wrong shift makes just one move, however many are taken off with it or put on in its place. The shift
  that it was paired with comes first, and the others are paired as a version's own are. So if one version
  cancels Wednesday and moves Friday, which is then corrected to Tuesday, Wednesday moved to Tuesday and
  Friday was canceled. Wednesday was replaced, and earns no guarantee.
- A third edit can be in time for a correction, but too late for the first edit, as with edits at 0, 25
  and 50 minutes and a 30-minute window.
  - It joins them only if it just replaces the minutes that it withdraws. It can't have more of them, in
    all or in any pay period, make up for a lost night, give back a minute that was lost since the first
    edit, or bring back within `move_within` a shift that had left it. Otherwise rule 3 wins over rule 6:
    the old shift is paid as canceled, and the new one as added.
  - It can still withdraw the second edit's shift. Any lost rest or shorter notice that came from that
    shift goes with it, even from the first edit's minutes, so pay can fall after the first window. Say
    that 07-15 is moved to 03-07 at 06:50 the day before, to 15-19 at 07:15, and canceled at 07:40. Only
    the first edit has minutes left, so the notice is 24h10m, and at 60.00 an hour the pay falls from
    180.00 to 72.00. A pay run holds all three edits until the last window has closed.

### Notice
- Notice of exactly 24h isn't under 24h. Bands may be in any order, and every one that fits applies.
- An edit that's published after its shift began has no notice at all, so publishing late never saves
  money.
- If a corrected change's notice is in no band, all of its edits are reported as having enough notice.

### Premiums
- A minute that's canceled and later put back is paid once, at the best rate that either edit gave. If
  premiums tie, the minute stays with the earlier version.
- Only night premiums that were lost are paid. Night work that a change adds is left to ordinary payroll.
- Where only some of an edit's minutes are canceled, added, lost nights or guaranteed, they're its
  last ones.
- Whether a shift got shorter or longer, or lost nights, goes by its own times. Where a version's
  edits overlap or touch, and their times don't account for all that they changed, it goes by the
  changed minutes.
- A move onto minutes that a requested or long-notice edit freed is paid on as many of its old ones.
- For rest and the guarantee, a version's requested and long-notice edits count as made first.

### Lost rest
- Rest that was already short counts only as far as it's shorter than the old shift's, even if the shift
  moved from one short rest to another. The rest before a shift and the rest after it are each compared
  alone.
- A rest that's cut from both sides is paid once, on the later shift first.
- A shift that's added back to back with another has no rest, but making one shift longer doesn't count
  as that. Shifts that are joined into one had the rest that was around them all.
- A corrected shift's rest is measured in the version of its last correction, and the edits since its
  first count as made with it. A correction that's too late for the first edit doesn't mend the rest
  that was cut before it.

### The guarantee
- Guaranteed hours aren't a minimum length for a shift. A minute belongs to the pay period that it's in,
  so a shift can be split between two.
- The guarantee pays for the deepest shortfall that short-notice changes ever caused in a period, and for
  no other. So none is made up twice, and hours that a later version adds don't take it back.
- If the posted roster was already short, a shift that the employer adds on another day, with enough
  notice, doesn't restore a canceled one. Say that 24h are guaranteed, and Wednesday and Thursday are
  posted. If Wednesday is canceled, Saturday is added and then Thursday is canceled, 16h are made up.
- Of several edits in a version, the last ones make up the guarantee. If the minutes that deepen a
  shortfall were already made up, it's paid on those of the latest edit that are still lost.
- A shift that a version adds at short notice replaces any that it cancels, however far apart they are.
- A shift that's withdrawn still counts toward the guarantee, as far as the version that withdrew it
  left other hours in its place. Unless those have short notice, it first makes up for hours that went
  with enough notice or by request.
- A shift that's removed by mistake still counts as gone, as far as the version that put it back removed
  others. If both had short notice, it's the others that are made up.
- What a version earned of the guarantee stays on the same shifts when others are corrected, less any
  hours that the corrections add. But if a shift is canceled while an earlier short-notice change is
  still being corrected, the same hours may be paid on that change's minutes instead.

### Rates
- A rate change splits a payment even if it repeats the rate.
- If the clocks skip or repeat midnight, a day starts at its first moment.
- `entered` needn't be a whole minute, and may be before `from`.
- A late change that repeats the rate settles nothing, so a top-up of its minutes names no rates.
- A late cut is judged minute by minute. It refuses a run even if the person's other pay would cover it.
  It's accepted if its minutes haven't been paid, or have since earned a percentage that makes up for it.
  If that's exact, they're listed for 0.00.

### Pay runs
- An edit whose window ends exactly at the cutoff isn't held. A minute that starts at the cutoff is
  the next run's.
- A run's JSON lists the same edits as its report, so their outcome is `paid` or `held`.
- A run whose cutoff is before the posted roster pays nothing.
- Payments are rounded as a running total, which starts from what was due by the previous cutoff.
- A run is only refused as too large to work out if what's due by its own cutoff is.
