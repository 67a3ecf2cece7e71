# Notes

## Open questions about the spec
- **Should hopeless dates keep their priority?** The spec puts reconnecting first, with no
  exception, and so do we by default. But an image under snow may never connect, and each one takes
  a place in every batch until all its pairs have been tried. After a few winters, that can leave no
  budget for checks. So a team may set `--min-chance`, below which no pair is ordered at all.
- **Is a gap still open while a pair across it is pending?** For planning, we take it that a pending
  pair will work. Otherwise one gap would use up every batch until its first result came in. No
  movement is reported across the gap until that pair is accepted.
- **What does the budget count?** We count the pairs that one run orders. Pairs that are still
  pending from earlier runs don't count against it.
- **Does "reconnect" cover a new date, which was never connected?** We take it that it does.

## Rules that must always hold
1. No movement is reported between dates that lack a chain of accepted pairs.
2. A finished or pending pair is never ordered again.
3. No extra check is ordered while a pair that would reconnect separated dates is left unordered
   (unless the team's own `--min-chance` rules that pair out).
4. A batch never exceeds its budget.
5. The movement history never uses all three pairs of a triangle that doesn't add up.
6. No date, order or result is ever forgotten, and a result never changes. A run is saved whole or
   not at all.
