# Notes

## Open questions about the spec
- What should `rate` do if its warning can't be written, as when standard error is a full disk? The
  ticket keeps the output and the exit code as before, but that would break rule 15. For now it
  prints no rate, and exits with 3.

## Rules that must always hold
1. No movement is reported between dates that lack a chain of accepted pairs, and so no rate is
   fitted through such dates. (The list of replaced results only quotes what the team gave, so it
   has their figures, chain or no chain.)
2. A finished or pending pair is never ordered again, whatever is set aside, restored or corrected.
3. No extra check is ordered while a pair that would reconnect separated dates is left unordered
   (unless the team's own `--min-chance` rules that pair out, or it's out of use).
4. A batch never exceeds its budget.
5. The movement history never uses all three pairs of a triangle that doesn't add up.
6. No date, order or result is ever forgotten. A result changes only by a correction, which keeps
   the one that it replaces. A run is saved whole or not at all.
7. The history leaves out no accepted pair's dates, and never splits dates that such pairs join.
8. The pairs that a run prints as next are just the ones that it saved as newly pending.
9. Every accepted pair is either in a triangle of three accepted pairs or listed as unchecked, and
   never both.
10. No movement of 9,999 mm or more, either way, is accepted.
11. Whenever `--min-chance` rules out a pair in use that would join dates that are still separated,
    the report says so.
12. Nothing that's out of use is ordered, affects the movement history, or clears or blames another
    pair. A pair is out of use if it's set aside, or either of its dates is.
13. `rate` changes no file, and orders nothing.
14. The rate comes from the same figures that `show` prints for that network.
15. A rate from a history that has an unchecked pair never comes without the warning.
16. A run that succeeds has skipped no row of its results or corrections.

## Other rules that a user would notice
- `init` never replaces a file, and `run` never starts one, so a mistyped name can't reorder work.
- A network file that has lost its pairs, its dates or a threshold is refused as damaged, and left
  as it is. So is one that has only one of `set_aside` and `replaced`. One with neither is an old
  file, and gains both at its next run.
- The network file has no checksum, so an edit that leaves a valid network isn't noticed. A pair
  that's deleted can be ordered again, and one whose movement is deleted counts as failed.
- An option that's given twice is refused, so a run takes one file of each kind. Only `--json` may
  be given twice.
- A date may be given again, and so may any result that a pair ever had. Neither changes anything.
  Any other result for a finished pair is refused, unless it equals that run's correction for it.
- A pair's first row in the results is the one that's recorded. So if a reprocessed row comes before
  an old one that isn't on record yet, the old one is refused.
- A result or a date can be set aside, but not removed. A result that's set aside still counts for
  learning, so only a correction takes a wrong one out of that.
- A correction may be for a result that's given in the same run, and may go back to a result that
  was replaced. Every replacement is listed, so the same result can be there twice.
- Two different corrections for one pair in one file are refused, even if one of them equals the
  current result. The same one twice counts once.
- A replaced result is listed as it was recorded, even if its movement is a "no data" marker.
- One run may set a date aside and restore one of its pairs, or the reverse.
- In a file of things to set aside or restore, a tab counts as a space, a comma may have spaces
  around it, and the last line needs no line break.
- A result is taken for a pair that was never ordered, so that an archive can be loaded. Both of its
  dates have to be known, or given in the same run, and the earlier one has to come first.
- A carriage return in a quoted cell counts as a line break, even with no line feed after it.
- A result with no quality is refused, even if it has no movement. It may be a row that's yet to be
  filled in, and a pair that has failed is never ordered again.
- Dates may arrive in any order, including ones that are older than the rest. The order in which
  results were given changes no chance.
- A pending pair stays pending until it has a result, though it isn't counted or listed while it's
  out of use. Repeating a run orders a further batch.
- The budget is for one run. Pairs that are still pending from earlier runs don't count against it.
- For ordering, a pending pair counts as joining its dates, however unlikely it is to work. No
  movement is reported across that gap until a pair is accepted.
- Connecting a new date counts as reconnecting.
- Among likely pairs with equal gaps, and among those below 50% whatever their gaps, the likeliest
  reconnects first. For a check, it's the one that can be expected to check the most pairs.
- Movement is rounded to 0.001 mm, and quality to six places. A movement of more than a kilometer is
  refused, as a "no data" marker or a mistake in the units.
- A movement that rounds to 9,999 mm or more, up to a kilometer, counts as a failure, for learning
  too. It's kept as it was given, so the same row may be given again.
- A quality that equals the minimum works, and a triangle that's off by just the tolerance closes.
- Changing a threshold judges all earlier results again.
- For learning, a suspect pair counts as having worked. A pair counts in the season of each of its
  dates.
- An accepted pair gets checks until it's in a triangle of three accepted pairs, and a suspect until
  it's in two triangles. A pending pair gets one only if it's at least 50% likely to work.
- A check is always one new pair, so a pair that would need two more to make a triangle stays
  unchecked, even with budget to spare.
- Loops longer than a triangle aren't tested. So four pairs in a loop that doesn't add up are all
  accepted, and listed as unchecked, if both diagonals failed.
- `--min-chance` starts at 0, where even a hopeless date keeps its priority over checks. A higher
  one may stop all orders.
- Pairs are reported as held back even if the budget has run out, or an allowed pair could join the
  same dates. Checks that `--min-chance` rules out aren't counted.
- `--from` and `--to` only choose among the history's dates. Pairs outside the period still shape
  the movements, and the chain that joins two of its dates may leave it.
- A period with dates of separate histories has no rate, even if just one date is from another. So
  two histories that overlap in time may leave a period with no rate, until a pair joins them or
  one is set aside.
- A `--from` that equals `--to` is allowed, but holds one date at most, so it has no rate.
