# Notes

## Rules that must always hold
1. No movement is reported between dates that lack a chain of accepted pairs, and no rate is fitted
   through such dates. (The list of replaced results only quotes what the team gave, so it has their
   figures, chain or no chain.)
2. The history leaves out no accepted pair's dates, and never splits dates that such pairs join.
3. The history never uses all three pairs of a triangle that doesn't add up, nor a movement of
   9,999 mm or more, either way.
4. Every accepted pair is either in a triangle of three accepted pairs or listed as unchecked, and
   never both.
5. A finished or pending pair is never ordered again, whatever is set aside, restored or corrected.
6. A batch never exceeds its budget.
7. No extra check is ordered while a pair in use that would reconnect separated dates is left
   unordered, unless `--min-chance` rules that pair out. Whenever it rules out such a pair, and its
   dates are still separated, the report says so.
8. The pairs that a run prints as next are just the ones that it saved as newly pending.
9. Nothing that's out of use is ordered, affects the movement history, or clears or blames another
   pair.
10. No date, order or result is ever forgotten. A result changes only by a correction, which keeps
    the one that it replaces.
11. A run is saved whole or not at all, and one that succeeds has skipped no row of its results or
    corrections.
12. The rate comes from the same figures that `show` prints. `rate` changes no file, and orders
    nothing.
13. A rate from a history that has an unchecked pair never comes without the warning. If the warning
    can't be written, `rate` prints no rate and exits with 3.

## Other rules that a user would notice

**The command line and the network file**
- `init` never replaces a file, and `run` never starts one, so a mistyped name can't reorder work.
- An option that's given twice is refused, so a run takes one file of each kind. Only `--json` may
  be given twice.
- A network file that has lost its pairs, its dates or a threshold is refused as damaged, and left
  as it is. So is one that has only one of `set_aside` and `replaced`. One with neither is an old
  file, and gains both at its next run.
- The network file has no checksum, so an edit that leaves a valid network isn't noticed. A pair
  that's deleted can be ordered again, and one whose movement is deleted counts as failed.

**Dates and results**
- Dates may arrive in any order, including ones that are older than the rest. Giving one again
  changes nothing.
- A result is taken for a pair that was never ordered, so that an archive can be loaded. Both of its
  dates have to be known, or given in the same run, and the earlier one has to come first.
- A pair's first row in the results is the one that's recorded, and a repeat changes nothing. So if
  a reprocessed row comes before an old one that isn't on record yet, the old one is refused.
- A result with no quality is refused, even if it has no movement. It may be a row that's yet to be
  filled in, and a pair that has failed is never ordered again.
- Movement is rounded to 0.001 mm, and quality to six places, before they're judged.
- A no-data marker of up to a kilometer counts as a failure for learning too. It's kept as it was
  given, so it may be repeated, and is listed that way once it's replaced. A larger one is refused.
- A carriage return in a quoted cell counts as a line break, even with no line feed after it.

**Corrections, and setting aside**
- A correction may be for a result that's given in the same run, and may go back to a result that
  was replaced. Every replacement is listed, so the same result can be there twice.
- The same correction twice in a file counts once. Two different ones for a pair are refused even if
  one of them equals the current result.
- One run may set a date aside and restore one of its pairs, or the reverse.
- In a file of things to set aside or restore, a tab counts as a space, a comma may have spaces
  around it, and the last line needs no line break.

**Judging and learning**
- A quality that equals the minimum works, and a triangle that's off by just the tolerance closes.
- Changing a threshold judges all earlier results again.
- Loops longer than a triangle aren't tested. So four pairs in a loop that doesn't add up are all
  accepted, and listed as unchecked, if both diagonals failed.
- For learning, a suspect pair counts as having worked, and a pair counts in the season of each of
  its dates. The order in which results were given changes no chance.

**Orders**
- A pair stays pending until it has a result, and doesn't count against a later run's budget. So
  repeating a run orders a further batch.
- Connecting a new date counts as reconnecting. A pending pair counts as joining its dates however
  unlikely it is to work.
- Among likely pairs with equal gaps, and among those below 50% whatever their gaps, the likeliest
  reconnects first. For a check, it's the one that can be expected to check the most pairs.
- An accepted pair gets checks until it's in a triangle of three accepted pairs, and a suspect until
  it's in two triangles. A pending pair gets one only if it's at least 50% likely to work.
- A check is always one new pair, so a pair that would need two more to make a triangle stays
  unchecked, even with budget to spare.
- Pairs are reported as held back even if the budget has run out, or an allowed pair could join the
  same dates. Checks that `--min-chance` rules out aren't counted.

**The rate**
- `--from` and `--to` only choose among the history's dates. Pairs outside the period still shape
  the movements, and the chain that joins two of its dates may leave it. If the two are equal, the
  period is allowed, but holds one date at most, so it has no rate.
- Even one date from another history leaves a period with no rate. So where two histories overlap in
  time, there may be none until a pair joins them or one is set aside.
