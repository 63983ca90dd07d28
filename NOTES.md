# Notes

## Open questions about the spec
- **Where is the worst temperature stated?** The brief doesn't say. Each leg of the manifest states its own, since a dock in July and a refrigerated truck have little in common.
- **Is a lot held if a gap is charged at or above its melting limit?** It is, since nothing shows that it didn't melt. The same goes for a stated temperature at or below its freezing point.
- **Has a lot that only touched a limit passed it?** It's taken to have, and is held.
- **Which lots need retesting?** The brief gives no rule. README.md lists the ones chosen here, whose thresholds are guesses for the owner to confirm.
- **What is the tolerance?** One part in 50,000 of the days that a journey used, which is three minutes in 100 days.

## Rules that must always hold
1. Every minute of a lot's journey is counted exactly once.
2. A minute that no reading covers is charged at the leg's stated worst temperature.
3. A lot that froze or reached its melting limit is always held, however briefly it did, and however much life it has left.
4. Remaining life matches the plain, minute-by-minute version within the tolerance.
5. A lot has only as much life left as the first of its qualities to run out, and a lot with none left is never released.
6. Input that is damaged, missing or contradictory gets an error and no report, so that no lot is released on part of the evidence.
