# Notes

## Open questions about the spec
- **Should hopeless dates keep their priority?** The spec puts reconnecting first, with no
  exception, and so do we by default. But an image under snow may never connect, and each one takes
  a place in every batch until all its pairs have been tried. After a few winters, that can leave no
  budget for checks. So a team may set `--min-chance`, below which no pair is ordered at all.
- **Is a gap still open while a pair across it is pending?** For planning, we take it that a pending
  pair will work. Otherwise one gap would use up every batch until its first result came in. No
  movement is reported across the gap until that pair is accepted.
- **What does the budget count?** We count the pairs that one run orders. Pairs that are still
  pending from earlier runs don't count against it.
- **Does "reconnect" cover a new date, which was never connected?** We take it that it does.

## Rules that must always hold
1. No movement is reported between dates that lack a chain of accepted pairs.
2. A finished or pending pair is never ordered again.
3. No extra check is ordered while a pair that would reconnect separated dates is left unordered
   (unless the team's own `--min-chance` rules that pair out).
4. A batch never exceeds its budget.
5. The movement history never uses all three pairs of a triangle that doesn't add up.
6. No date, order or result is ever forgotten, and a result never changes. A run is saved whole or
   not at all.
7. The history leaves out no accepted pair's dates, and never splits dates that such pairs join.
8. The pairs that a run prints as next are just the ones that it saved as newly pending.

## Other rules that a user would notice
- `init` never replaces a file, and `run` never starts one, so a mistyped name can't reorder work.
- A network file that has lost its pairs, its dates or a threshold is refused as damaged, and left
  as it is. The file has no checksum, so an edit that leaves a valid network isn't noticed. That
  includes deleting one pair, or one movement, which makes its pair count as failed.
- An option that's given twice is refused, so a run takes one file of dates and one of results.
- A date or an identical result may be given again. A different result for a finished pair is
  refused, so a reprocessed pair can't replace the first attempt.
- A result is taken for a pair that was never ordered, so that an archive can be loaded. Both of its
  dates have to be known, or given in the same run, and the earlier one has to come first.
- Dates may arrive in any order, including ones that are older than the rest.
- A pending pair stays pending until it has a result. Repeating a run orders a further batch.
- Movement is rounded to 0.001 mm, and quality to six places. A movement of more than a kilometer is
  refused, as a "no data" marker or a mistake in the units.
- A quality that equals the minimum works, and a triangle that's off by just the tolerance closes.
- Changing a threshold judges all earlier results again.
- For learning, a suspect pair counts as having worked. A pair counts in the season of each of its
  dates.
- A pair is checked until it's in one triangle, and a suspect until it's in two. A pending pair is
  checked only if it's at least 50% likely to work. A check is always one new pair, so a pair that
  would need two more to make a triangle stays unchecked.
