# Notes

## Open questions about the spec
- **Should hopeless dates keep their priority?** The spec puts reconnecting first, with no
  exception, and so do we by default. But an image under snow may never connect, and each one takes
  a place in every batch until all its pairs have been tried. After a few winters, that can leave no
  budget for checks: on a made-up snowy site, five years left 92 of 131 accepted pairs unchecked. So
  a team may set `--min-chance`, below which no pair is ordered at all.
- **Should the network file have a checksum?** It has none, so that edit is possible, but an
  accidental one that leaves a valid network isn't noticed. A pair that's deleted is ordered again,
  and one whose movement is deleted counts as failed.
- **Should the shortest gap win where everything works?** A pair gains from each season and month
  that it touches, so one of 60 days can then be chosen over one of 12. Counting a season once for
  each date mostly ends that, but wasted more pairs on made-up sites where long gaps fail.
- **Is a gap still open while a pair across it is pending?** For planning, we take it that a pending
  pair will work. Otherwise one gap would use up every batch until its first result came in. No
  movement is reported across the gap until that pair is accepted.
- **What does the budget count?** We count the pairs that one run orders. Pairs that are still
  pending from earlier runs don't count against it.
- **Does "reconnect" cover a new date, which was never connected?** We take it that it does.

## Rules that must always hold
1. No movement is reported between dates that lack a chain of accepted pairs.
2. A finished or pending pair is never ordered again.
3. No extra check is ordered while a pair that would reconnect separated dates is left unordered
   (unless the team's own `--min-chance` rules that pair out).
4. A batch never exceeds its budget.
5. The movement history never uses all three pairs of a triangle that doesn't add up.
6. No date, order or result is ever forgotten, and a result never changes. A run is saved whole or
   not at all.
7. The history leaves out no accepted pair's dates, and never splits dates that such pairs join.
8. The pairs that a run prints as next are just the ones that it saved as newly pending.
9. Every accepted pair is either in a triangle of three accepted pairs or listed as unchecked, and
   never both.
10. No movement of 9,999 mm or more, either way, is accepted.
11. Whenever `--min-chance` rules out a pair that would join dates that are still separated, the
    report says so.

## Other rules that a user would notice
- `init` never replaces a file, and `run` never starts one, so a mistyped name can't reorder work.
- A network file that has lost its pairs, its dates or a threshold is refused as damaged, and left
  as it is.
- An option that's given twice is refused, so a run takes one file of dates and one of results.
- A date or an identical result may be given again. A different result for a finished pair is
  refused, so a reprocessed pair can't replace the first attempt.
- A result or a date can't be withdrawn, except by editing the network file. So a mistyped date may
  be tried with every other date.
- A result is taken for a pair that was never ordered, so that an archive can be loaded. Both of its
  dates have to be known, or given in the same run, and the earlier one has to come first.
- A result with no quality is refused, even if it has no movement. It may be a row that's yet to be
  filled in, and a failure couldn't be taken back.
- Dates may arrive in any order, including ones that are older than the rest. The order in which
  results were given changes no chance.
- A pending pair stays pending until it has a result. Repeating a run orders a further batch.
- Movement is rounded to 0.001 mm, and quality to six places. A movement of more than a kilometer is
  refused, as a "no data" marker or a mistake in the units.
- A movement that rounds to 9,999 mm or more, up to a kilometer, counts as a failure, for learning
  too. It's kept as it was given, so the same row may be given again.
- A quality that equals the minimum works, and a triangle that's off by just the tolerance closes.
- Changing a threshold judges all earlier results again.
- For learning, a suspect pair counts as having worked. A pair counts in the season of each of its
  dates.
- An accepted pair gets checks until it's in a triangle of three accepted pairs, and a suspect until
  it's in two triangles. A pending pair gets one only if it's at least 50% likely to work.
- A check is always one new pair, so a pair that would need two more to make a triangle stays
  unchecked, even with budget to spare.
- Loops longer than a triangle aren't tested. So four pairs in a loop that doesn't add up are all
  accepted, and listed as unchecked, if both diagonals failed.
- `--min-chance` may stop all orders, and then nothing more is learned until it's lowered or other
  results are given.
- Pairs are reported as held back even if the budget has run out, or an allowed pair could join the
  same dates. Checks that `--min-chance` rules out aren't counted.
