# Reviews

## 2027-01-09, at 90c32ea

One bug, which is in speed. No wrong figure, lost data or panic was seen.

**Tried,** on the built program:
- 5,000 drawn runs with corrections, things set aside and changing thresholds, against a separate
  model in exact fractions. Suspects, counts, movements and 1,683 rates agreed, and so did each
  "no rate". No pair was ordered twice, and no batch was over its budget.
- Odd CSV (quotes, CRs, byte-order marks, repeated columns, decimal commas), numbers at each limit,
  the years 0000 and 9999, and the edges of every option.
- A network file that's cut at every byte, edited, reached by a link, or replaced during a run. Six
  runs at once, a killed run, a full disk for the report, and piping the program into itself.
- Ten years at a made-up snowy site, and archives of up to 3,650 dates or 180,000 results.

### Bug 1. An archive with long pairs takes minutes, at a size that README.md says takes a second

**Input.** 3,650 daily dates and 36,000 good results. Each date is paired with the next three, and
the other pairs span up to two years, as they may in an archive that a team loads.

```python
import datetime, random
r = random.Random(1)
day = lambda i: datetime.date(2015, 1, 1) + datetime.timedelta(i)
pairs = {(a, a + gap) for gap in (1, 2, 3) for a in range(3650 - gap)}
while len(pairs) < 36000:
    a = r.randrange(3650)
    b = a + r.randint(1, 730)
    if b < 3650: pairs.add((a, b))
open("dates.txt", "w").writelines(f"{day(i)}\n" for i in range(3650))
open("results.csv", "w").writelines(["first,second,quality,movement_mm\n"]
    + [f"{day(a)},{day(b)},0.8,{(a - b) / 10}\n" for a, b in sorted(pairs)])
```

```sh
pairnet init site.json
pairnet run site.json --budget 0 --dates dates.txt --results results.csv
pairnet rate site.json
```

**Right answer.** Seconds at most. README.md says "With 3,650 dates and 36,000 results, a run takes
about 1 s", and that `rate` takes 0.1 s, with no condition on the pairs. A plain least-squares
program in C fits this same file in 1.2 s.

**What it did.** `run` took 136 s, and `rate` took 137 s more. The rate, -36.525, was right.

It needs no random pairs: with gaps of 1, 2, 3, 6, 12, 24, 48, 96, 180 and 365 days from every date
(35,763 results), each command took 40 s. With random pairs of up to a year, ten for each date, a
run took 0.2 s on 600 dates, 5 s on 1,200 and 31 s on 3,650.

### For the owner to decide

These follow the tickets, README.md or NOTES.md, or are left open by them, but could hurt a user.
The likeliest to matter come first.

1. **Should `rate` say when it rests on unchecked pairs?** On a made-up snowy site that sank 36.525
   mm a year, 3% of comparisons were off by 28 mm. With the default `--min-chance` and a budget of 3
   or 8, retrying winter left 203 of 246 accepted pairs unchecked at best. After ten years, six trials
   gave rates from -2.632 to -22.677, with no warning from `rate`. With `--min-chance 10`, they gave
   -34.510 to -36.580. `show` does list the unchecked pairs.
2. **Should a loop of four that doesn't add up stop a rate?** Pairs of -2, 26 and -2 mm, 12 days each,
   with -6 across all three and both diagonals failed, are all accepted, as unchecked. `rate` says
   that the ground rose 66.962 mm a year, and no budget buys a check. (Two errors that cancel in a
   triangle aren't even listed as unchecked.)
3. **Should an outdated file of corrections be refused?** Correct 26 mm to 54, then to -2, and pass
   the first file again. It exits with 0, and the rate goes from -60.875 to 1643.625. The -2 is kept,
   among the replaced results.
4. **Should smaller no-data markers count?** -999 over 12 days is accepted, as unchecked, and gives
   -30407.062 mm a year.
5. **May a growing results file hold a reprocessed row?** With a pair's old and new rows in
   `--results`, and the new one in `--corrections`, the run is refused, and told to "use
   --corrections". The correction has to be made in a run without that row first.
6. **Should a file of things to set aside need its last line break?** If `2026-04-01 2026-04-13` is
   cut to `2026-04-01`, the whole date is set aside. The report lists it, and it can be restored.
7. **Should the network file be guarded against edits and hard links?** Changing -12.500 to -1.500 in
   it changes the rate unnoticed. A run through a hard link parts the two names, and a run on the
   other name then orders the same pair again. A symbolic link is safe.
8. **Do archives with every possible pair matter?** 300 dates took 5 s and 0.7 GB, and 600 dates
   (179,700 results) took 55 s and 5 GB.

Harmless: `--json --json` is taken, though NOTES.md says that an option given twice is refused.

## 2027-01-09, a second look, at 84ac96c

No new bug. The code hasn't changed, so bug 1 above is still open. This review looked at what the
first didn't: which pairs are ordered, what's learned, and the text. Question 9 matters most.

**Tried,** on the built program:
- 8,000 drawn runs against a separate model of the learning and the orders. The chances, the pairs
  held back and the tables by season and gap agreed. Each reconnection was the likeliest one left,
  and no check was needless. The text's orders, movements and held-back figures matched the JSON.
- Made-up sites that process just what's ordered, for two to ten years: with noise, with 5% of pairs
  wrong, with fast sinking, with two satellite tracks, and where only summers or some gaps work.
- Large archives of other shapes, none of which took over 4 s: ten reference dates, newest first,
  no triangles, nearly all suspect, and half a million failures.
- 400 lopsided archives, such as all failed or all good, with no panic or stall in the learning.
- The same dates and results in another order, and README.md's examples.
- Network files from two older builds, which open. Those builds refuse a newer file, and leave it whole.
- Pipes as input, closed output and odd file names. A run keeps the network file's mode and group.

### For the owner to decide

These follow NOTES.md or README.md, but could hurt a user. The numbers go on from the list above.

9. **Should long pairs be ordered where short ones have never failed?** On a site with an image
   every 12 days, where everything works, a quarter of the orders span 48 or 60 days. That does harm
   if long pairs lose a cycle. Say that the ground sinks 109.575 mm a year, and a comparison is off
   by whole cycles of 28 mm once the movement passes 14 mm, so that pairs of up to 36 days are right:

   ```python
   import datetime, json, subprocess
   pairnet = lambda words: subprocess.check_output(["pairnet", *words.split()], text=True)
   pairnet("init site.json")
   rows = []
   for image in range(105):  # 90 images, and then 15 runs to finish the checks
       date = datetime.date(2015, 1, 1) + datetime.timedelta(12 * min(image, 89))
       with open("dates.txt", "w") as file: print(date, file=file)
       with open("results.csv", "w") as file:
           print("first,second,quality,movement_mm", *rows, sep="\n", file=file)
       report = pairnet("run site.json --budget 3 --dates dates.txt --results results.csv --json")
       for order in json.loads(report)["next"]:
           a, b = (datetime.date.fromisoformat(order["pair"][end]) for end in ("first", "second"))
           rows.append(f"{a},{b},0.8,{(14 - 0.3 * (b - a).days) % 28 - 14:.3f}")
   print(pairnet("rate site.json"))
   ```

   `rate` gives **-5.663** mm a year, and **no pair is listed as unchecked**. Of 52 wrong pairs, 45
   are accepted, since their errors cancel in triangles. Of the 25 suspects, 18 are right. A budget
   of 8 gives -2.897, and `--min-chance 10` changes nothing. Given all 90 dates at once and a
   budget of 999, it orders only pairs of 12 and 24 days, and gives the true -109.575. No option
   limits the gap.
10. **Should a run use spare budget on a check that its own orders make possible?** Take four dates,
    12 days apart from 2026-04-01, with 04-01 to 04-13 accepted and 04-01 to 04-25 failed. A budget
    of 99 orders three pairs, and none checks the accepted one. A second run, with nothing new, orders
    04-01 to 05-07, which does. Of the 5,182 drawn runs that had budget to spare, 148 left a check
    that could have been made, and in 11 it was a suspect's.
11. **Should a ditto mark in a column of notes be noticed?** If two rows running end in a bare `,"`,
    CSV makes the second part of the first one's note. The run exits with 0, and that result isn't
    recorded. A spreadsheet would have quoted the mark, so it takes a file that's edited by hand.

Harmless: the same dates and results in another order can change a movement by 0.001 mm (15 of 400
drawn archives). The orders and the suspects didn't change.
