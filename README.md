# pairnet

Chooses which satellite radar dates to compare as new images arrive. Each run takes new dates and
finished comparisons, and prints the next pairs to process, the suspect pairs and the ground's
movement history. One network file, for one site, remembers everything between runs.

Build it with `stet build`, and put tmp/main on your PATH as `pairnet`.

## An example

```sh
printf '%s\n' 2026-04-01 2026-04-13 2026-04-25 2026-05-07 2026-05-19 > dates.txt
pairnet init site.json
pairnet run site.json --budget 6 --dates dates.txt

# That ordered six pairs. Once they've been processed:
cat > results.csv <<'END'
first,second,quality,movement_mm
2026-04-01,2026-04-13,0.82,-2.1
2026-04-13,2026-04-25,0.77,-1.8
2026-04-01,2026-04-25,0.64,-4.2
2026-04-25,2026-05-07,0.71,-2.0
2026-05-07,2026-05-19,0.74,-2.3
2026-04-25,2026-05-19,0.58,23.6
END
pairnet run site.json --budget 3 --results results.csv
```

The second run finds that the last three pairs don't add up, and orders others to reach May:

```text
5 dates. Pairs: 3 accepted (0 unchecked), 3 suspect, 0 failed, 3 pending.

Next pairs to process:
  2026-04-13 2026-05-07  24 days  reconnect  94% likely to work
  2026-04-13 2026-05-19  36 days  reconnect  91% likely to work
  2026-04-01 2026-05-07  36 days  check      91% likely to work

Suspect pairs:
  2026-04-25 2026-05-07  off in 1 of 1 triangle, by up to 27.900 mm
  2026-04-25 2026-05-19  off in 1 of 1 triangle, by up to 27.900 mm
  2026-05-07 2026-05-19  off in 1 of 1 triangle, by up to 27.900 mm

Movement since 2026-04-01, in mm:
  2026-04-01   0.000
  2026-04-13  -2.190
  2026-04-25  -4.085

Dates with no accepted pair, so their movement is unknown:
  2026-05-07
  2026-05-19

Pairs that worked, by season:
  Mar-May  6 of 6

Pairs that worked, by gap:
  8-14 days   4 of 4
  15-30 days  2 of 2
```

`pairnet show site.json` prints the report, with every pending pair, and orders nothing. Both `run`
and `show` take `--json`.

In the results, quality is from 0 to 1, and movement is from the first date to the second. For a
comparison that failed or was lost, leave the movement empty, or write NaN, and give a quality of 0
if it has none. A movement of 9,999 mm or more, either way, is taken as a no-data marker, so that
comparison has failed too, whatever its quality.

Only a correction can change a result. So a results file whose last row has no line break after it is
refused, since it may be cut short. If it's whole, add the line break. This can't catch a cut that
falls just after a line break, or a cut row that was given one afterward, so don't pass a file that's
still being written. A blank file, a header alone and a file of dates need no last line break.

No cell may hold a line break, even in the header or a column that's ignored, since two stray quotes,
such as bare ditto marks, would hide the rows between them. Such a file is refused, with the line
where that row begins. A quoted cell on one line is fine, as in `"clear, dry"`, or `""""` for a ditto.

| Option of `run` | At first | Meaning. Each is remembered until you change it |
|-|-|-|
| `--min-quality` | 0.3 | A comparison below this has failed |
| `--tolerance` | 5 | How many mm a triangle may be from zero |
| `--min-chance` | 0 | No pair is ordered that's less likely to work than this percentage |

**If your site has snow, try `--min-chance 10`.** Without it, dates that can never connect keep
their priority, and retrying them can leave no budget for checks. With it, a long run of failures can
stop all orders. Both `run` and `show` count the untried pairs below it that would join dates which
no accepted or pending pairs join. The best of their chances is rounded down, so lowering
`--min-chance` to that figure allows that pair:

```text
Held back by --min-chance 70:
  2 pairs that would join separated dates, up to 59% likely to work
```

In JSON that's `"held_back":{"pairs":2,"best_chance_percent":59}`, or null if there are none.

It exits with 1 if the network file can't be read or saved, and with 2 for bad input, in which case
nothing changes. 3 means that the report couldn't be printed. The run was saved, so use `show`.

## Overruling a date, a pair or a result

Three options of `run` each name a file. They apply after `--dates` and `--results`, and before any
pair is ordered. To go on with the example:

```sh
# One pair is plainly wrong, and the last image is poor.
printf '%s\n' '2026-04-25 2026-05-19' 2026-05-19 > aside.txt
pairnet run site.json --budget 0 --set-aside aside.txt

# The pair has been reprocessed, and the image will do after all.
printf '%s\n' first,second,quality,movement_mm 2026-04-25,2026-05-19,0.61,-4.1 > fixed.csv
pairnet run site.json --budget 0 --corrections fixed.csv --restore aside.txt
```

The first of those reports has the first of these sections, and the second has the other. In JSON
they're `set_aside` and `replaced`, which are always there.

```text
Set aside:
  2026-05-19
  2026-04-25 2026-05-19

Replaced results:
  2026-04-25 2026-05-19  quality 0.580000, 23.600 mm
```

**`--set-aside` and `--restore`** take a known date on each line, or a pair: two dates, earlier
first, parted by spaces or a comma. A pair is *out of use* while it's set aside, or either of its
dates is. It isn't ordered or counted, is in no triangle and joins no dates, so setting aside a
pending pair frees its gap for another order. It still takes a result or a correction, which counts
for learning and in the tables by season and gap. Restoring brings back what was there. Restoring a
date doesn't restore a pair that was itself set aside, nor the reverse, and giving a date again
doesn't restore it. One run can't both set aside and restore the same thing.

**`--corrections`** has the form and rules of a results file. Each row replaces the result of a
finished pair, for every purpose, and the network file keeps the old one. A file can't have two
different corrections for one pair. `--results` may repeat any result that a pair ever had, or the
same run's correction for it, so you can keep passing one growing file, with reprocessed rows after
the old ones. But don't pass an outdated file of corrections, since it would put its results back.

A network file from before these options opens with nothing set aside or replaced. After its next
run, the older program refuses it.

## The rate of movement

`pairnet rate` fits a straight line through the movement history, just as `show` prints it, by least
squares with every date counting equally. It prints the line's slope in mm for a year of 365.25
days, rounded to 0.001, with a tie going to the even digit. It changes no file, and orders nothing.
After the corrections above:

```console
$ pairnet rate site.json
-61.943 mm a year, from 2026-04-01 to 2026-05-19 (5 dates)
$ pairnet rate site.json --from 2026-04-10 --to 2026-05-10 --json
{"first":"2026-04-13","last":"2026-05-07","dates":3,"mm_per_year":-58.303}
```

`--from` and `--to` leave out the dates before and after them. Either may be given alone, both are
inclusive, and neither has to be an image date. A malformed date, or a `--from` that's later than
`--to`, is refused with exit 2.

If the history that it fits has any unchecked pair, it first prints a line on standard error. Both
counts are of that whole history, whatever the period, and of no other. It still exits with 0.

```text
warning: this history has unchecked pairs (4 of 4 accepted), so the rate may be wrong
```

It exits with 4, and says `no rate` and why on standard error, in two cases:
- The period has fewer than two of the history's dates.
- It has dates that no chain of accepted pairs joins, which `show` lists under separate "Movement
  since" headings. Each of those starts from its own zero, so the movement between them is unknown.
  Choose a period within one of them, or process a pair that reconnects them.

Its other exit codes are as for `show`. If the warning can't be written, it exits with 3, and prints
no rate.

## How it decides

- **Suspects.** In a triangle that doesn't add up, the suspect is the pair that fails the largest
  share of its triangles, along with any that tie. Later results can clear it. A pair that worked,
  is in use and isn't suspect is *accepted*. It's listed as *unchecked* unless it's in a triangle of
  three accepted pairs. An error can go unseen in an unchecked pair, or where two cancel in a
  triangle.
- **History.** Each connected group of dates is fitted by least squares, weighted by quality, and
  starts from zero at its own first date.
- **Learning.** A pair's chance comes from how earlier pairs did that share its seasons, months, gap
  or images. With nothing to go by, shorter gaps come first.
- **Orders.** First come pairs that join separated dates. Then come pairs that complete a triangle
  around a suspect, an unchecked pair or a promising pending one. Any budget that's left isn't spent.
- **Short pairs first.** A long pair can work and yet be off by a whole cycle. So for reconnecting,
  and among the pairs that could check one given pair, those that are at least 50% likely to work,
  before rounding, come first, shortest gap first. The rest follow. **Where short pairs fail, long
  ones are still ordered, and their errors can cancel** in a triangle, so that none of them is
  suspect or unchecked.

## What's proved

The proofs say which dates and pairs are used, ordered and saved. **The movement figures themselves
are only tested,** and the rate is worked out from them. Where a rule says what's listed or printed,
that's proved of the JSON, and only tested of the text.

**The history**
- Two dates are in the same movement history just when a chain of accepted pairs joins them. Every
  accepted pair's dates are there, each once and in order.
- A date is listed as having no accepted pair just when it has none, and isn't set aside.
- A pair is accepted just when it finished with enough quality and a movement of less than 9,999 mm
  either way, is in use, and isn't suspect. It keeps the movement and the quality of its current
  result.
- A pair that's out of use has no say in which pairs are accepted, suspect or unchecked. The history
  is worked out from just the accepted pairs and the dates that aren't set aside.
- No triangle of accepted pairs is off by more than the tolerance, and every suspect is in a
  triangle that is.
- The pairs that are listed as unchecked are just the accepted ones that are in no triangle of three
  accepted pairs.

**The orders**
- A batch has no finished or pending pair, has none twice, and never exceeds `--budget`. It has no
  pair that's out of use, or whose estimated chance is below `--min-chance`.
- Reconnecting comes first. A batch has checks, or spare budget, only if no untried pair that
  `--min-chance` allows would join dates that are still separated.
- Each pair that's marked `reconnect` joins dates that were separated until it was ordered.
- The report says that pairs are held back just when an untried pair below `--min-chance` would join
  dates that are still separated.

Here, dates are *separated* if no chain of accepted or pending pairs joins them, counting the pairs
that were just ordered. A pair that's out of use joins no dates, and doesn't count as untried.

**The rate**
- It's fitted to the movements that `show` prints, for just the dates in the period. It gives the
  first and last of those dates, and how many there are.
- It's their exact least-squares slope for a year of 365.25 days, rounded to 0.001 mm with a tie
  going to the even digit.
- There's a rate just when the period has two or more dates with a known movement, and chains of
  accepted pairs join them all. It's then printed, unless it needs a warning that can't be written.
- A warning has been written to standard error before the rate just when that rate's history has an
  unchecked pair.

**Saving and printing**
- A run prints its report only after its save has succeeded. The report is of the network that it
  saved: its next pairs are just the ones that became pending, and it lists the other pending pairs
  that are in use. It lists just the dates and pairs that are set aside, and just the results that
  were replaced.
- That network has every date, pair and result that the run loaded, replaced results included. It
  has the dates, results and thresholds that the run was given, and no other new date or result.
- Each correction is then its pair's current result, and the pair's earlier results are kept in
  order. No other finished pair's result has changed.
- What the run was told to set aside is set aside, and what it was told to restore isn't. Nothing
  else is set aside or restored.
- When a saved network is read, it's the same network.
- `show` and `rate` change no file, and order nothing.
- The JSON holds the whole report, or the whole rate.

**Where the proofs stop.** They start from the options, dates and results as they were parsed, and
end at the bytes that are handed to Stet's library to save or print. They don't rule out a panic, or
running out of memory.

**Only tested:**
- Reading and parsing the input, the error messages and the exit codes.
- That a run which succeeds has skipped no row of its results or corrections.
- That a run takes good input, and that bad input changes nothing.
- That `show` and `rate` act on the file and the options that you typed, such as `--from` and `--to`,
  and that `--json` is what chooses JSON.
- The counts in the report, how far a suspect is off, and the best chance of those held back.
- The warning's words and counts.
- That a rate of zero has no sign, and which reason is given when there's no rate.
- The order in which the report lists what's set aside or replaced, and how often it lists each.
- The choice of which pair to blame or to order, including whether a check is ordered at all.
- The chances, and comparing one with a `--min-chance` above 0. The proofs take that answer as given.
- That a result which is out of use still counts for learning.
- That a file which was saved is never refused, and that a run is saved whole despite a crash or
  another run at the same time.

**Checked each time the network file is read:** that it has its dates, pairs and thresholds, that
each value is in range, and that each pair is there once, between known dates. What's set aside has
to have known dates, and a replaced result has to be a finished pair's.

## Size

A first run on 600 dates takes 0.1 s. It weighs every possible pair, so 3,650 dates take about 2 s
and 0.6 GB, and 10,000 take 17 s and 5 GB. Setting things aside can separate dates, and then the
pairs between them are weighed as in a first run.

Once the dates are joined, the time depends on how many pairs there are, and little on how long they
are. Correcting every result adds little.

| Archive | `run` | `rate` |
|-|-|-|
| 3,650 dates, 36,000 pairs of up to 10 days | 0.3 s | 0.1 s |
| The same, with pairs of up to one, two or ten years | 0.7 s | 0.3 s |
| 10,000 dates, 100,000 pairs of up to 10 days | 1.5 s | 0.4 s |
| The same, with pairs of any length | 3 s | 1 s |
| 300 dates, with all 44,850 pairs | 2 s | 0.8 s |
| 3,580 dates, each paired with 70 reference dates | 20 s | 0.4 s |

`show` takes no longer than `run`. Dates that have very many pairs cost the most, since every
triangle is tested, and a run also looks at every two pairs that share a date.

With a `--min-chance` above 0, both `run` and `show` also weigh every untried pair between separated
dates, to count those that are held back. If no dates are joined yet, that adds 1.5 s for 3,650 dates
and 11 s for 10,000. If they all are, it adds 0.1 s and 0.8 s. `rate` weighs no untried pairs.
