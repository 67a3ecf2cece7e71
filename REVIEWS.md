# Reviews

## 2027-01-09, at 90c32ea

One bug, which is in speed. No wrong figure, lost data or panic was seen.

**Tried,** on the built program:
- 5,000 drawn runs with corrections, things set aside and changing thresholds, against a separate
  model in exact fractions. Suspects, counts, movements and 1,683 rates agreed, and so did each
  "no rate". No pair was ordered twice, and no batch was over its budget.
- Odd CSV (quotes, CRs, byte-order marks, repeated columns, decimal commas), numbers at each limit,
  the years 0000 and 9999, and the edges of every option.
- A network file that's cut at every byte, edited, reached by a link, or replaced during a run. Six
  runs at once, a killed run, a full disk for the report, and piping the program into itself.
- Ten years at a made-up snowy site, and archives of up to 3,650 dates or 180,000 results.

### Bug 1. An archive with long pairs takes minutes, at a size that README.md says takes a second

**Input.** 3,650 daily dates and 36,000 good results. Each date is paired with the next three, and
the other pairs span up to two years, as they may in an archive that a team loads.

```python
import datetime, random
r = random.Random(1)
day = lambda i: datetime.date(2015, 1, 1) + datetime.timedelta(i)
pairs = {(a, a + gap) for gap in (1, 2, 3) for a in range(3650 - gap)}
while len(pairs) < 36000:
    a = r.randrange(3650)
    b = a + r.randint(1, 730)
    if b < 3650: pairs.add((a, b))
open("dates.txt", "w").writelines(f"{day(i)}\n" for i in range(3650))
open("results.csv", "w").writelines(["first,second,quality,movement_mm\n"]
    + [f"{day(a)},{day(b)},0.8,{(a - b) / 10}\n" for a, b in sorted(pairs)])
```

```sh
pairnet init site.json
pairnet run site.json --budget 0 --dates dates.txt --results results.csv
pairnet rate site.json
```

**Right answer.** Seconds at most. README.md says "With 3,650 dates and 36,000 results, a run takes
about 1 s", and that `rate` takes 0.1 s, with no condition on the pairs. A plain least-squares
program in C fits this same file in 1.2 s.

**What it did.** `run` took 136 s, and `rate` took 137 s more. The rate, -36.525, was right.

It needs no random pairs: with gaps of 1, 2, 3, 6, 12, 24, 48, 96, 180 and 365 days from every date
(35,763 results), each command took 40 s. With random pairs of up to a year, ten for each date, a
run took 0.2 s on 600 dates, 5 s on 1,200 and 31 s on 3,650.

### For the owner to decide

These follow the tickets, README.md or NOTES.md, or are left open by them, but could hurt a user.
The likeliest to matter come first.

1. **Should `rate` say when it rests on unchecked pairs?** On a made-up snowy site that sank 36.525
   mm a year, 3% of comparisons were off by 28 mm. With the default `--min-chance` and a budget of 3
   or 8, retrying winter left 203 of 246 accepted pairs unchecked at best. After ten years, six trials
   gave rates from -2.632 to -22.677, with no warning from `rate`. With `--min-chance 10`, they gave
   -34.510 to -36.580. `show` does list the unchecked pairs.
2. **Should a loop of four that doesn't add up stop a rate?** Pairs of -2, 26 and -2 mm, 12 days each,
   with -6 across all three and both diagonals failed, are all accepted, as unchecked. `rate` says
   that the ground rose 66.962 mm a year, and no budget buys a check. (Two errors that cancel in a
   triangle aren't even listed as unchecked.)
3. **Should an outdated file of corrections be refused?** Correct 26 mm to 54, then to -2, and pass
   the first file again. It exits with 0, and the rate goes from -60.875 to 1643.625. The -2 is kept,
   among the replaced results.
4. **Should smaller no-data markers count?** -999 over 12 days is accepted, as unchecked, and gives
   -30407.062 mm a year.
5. **May a growing results file hold a reprocessed row?** With a pair's old and new rows in
   `--results`, and the new one in `--corrections`, the run is refused, and told to "use
   --corrections". The correction has to be made in a run without that row first.
6. **Should a file of things to set aside need its last line break?** If `2026-04-01 2026-04-13` is
   cut to `2026-04-01`, the whole date is set aside. The report lists it, and it can be restored.
7. **Should the network file be guarded against edits and hard links?** Changing -12.500 to -1.500 in
   it changes the rate unnoticed. A run through a hard link parts the two names, and a run on the
   other name then orders the same pair again. A symbolic link is safe.
8. **Do archives with every possible pair matter?** 300 dates took 5 s and 0.7 GB, and 600 dates
   (179,700 results) took 55 s and 5 GB.

Harmless: `--json --json` is taken, though NOTES.md says that an option given twice is refused.
