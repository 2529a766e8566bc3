# Notes

## Open questions about the spec

SPEC.md is a brief, so each of these was decided here. Check them against the real agreement.

1. **Does "lost rest and night premiums" mean night premiums that were lost?** Taken as yes. Night
   minutes that a change takes away earn the night premium that they would have carried. Night work
   that a change adds is left to ordinary payroll.
2. **What do guaranteed hours guarantee?** Taken as hours for each person in each pay period, and
   not as a minimum length for a shift. Only a shortfall that a short-notice change caused is paid.
3. **Is "the highest premium" for each edit, or for the whole history?** Taken as the whole history.
   A minute that's canceled and later put back is paid once, at the best rate that either edit gave.
4. **What if only one side of a swap asked for it?** Whoever asked earns nothing, and the other
   person is paid as for any change that they didn't ask for.
5. **What about an edit that's published after its shift began?** It counts as no notice at all, so
   that publishing late never saves money. So each version has to list past shifts too, or they
   would count as canceled.

## Rules that must always hold

1. Nobody is paid a premium for a change that they asked for.
2. No minute is paid twice, and each is paid at the highest premium that it earned.
3. A later version never takes away pay that I've earned, once the correction window has passed.
4. A change that's withdrawn within the correction window costs nothing, and nor does withdrawing it.
5. I'm paid for every short-notice change that I didn't ask for, and only for minutes that changed.
6. A shift that moved is paid as one move, and not as a cancellation and an addition.
7. My total is the sum of my payments, and each payment names the edits that caused it.
