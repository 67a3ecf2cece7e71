# pairnet

Ground can sink by a few centimeters a year, over a mine or where water is pumped out. A radar
satellite takes an image of the same site every week or two, and comparing the images from two dates
measures how far the ground moved between them. But each comparison is slow, snow or vegetation can
spoil it, and one that seems to have worked can still be wrong.

pairnet is a command for a team that makes such comparisons. It chooses which pairs of dates to
compare next, points out the results that don't agree, and works out how the ground has moved. It
doesn't process images itself. One *network file*, for one site, remembers everything between runs.

## The words that it uses

A *pair* is two image dates. It's *pending* from when pairnet orders it until you give its *result*,
which is a quality from 0 to 1 and the movement from the first date to the second. A pair has
*failed* if its quality is too low, or it has no usable movement.

The three pairs among three dates make a *triangle*. The movements of the two shorter pairs should
add up to that of the longest, and this is how results are tested.

- A pair is *suspect* if it's blamed for a triangle that doesn't add up. Its movement isn't used.
- A pair is *accepted* if it worked, isn't suspect, and you haven't set it aside.
- An accepted pair is *unchecked* until it's in a triangle of three accepted pairs. Its movement is
  used, but an error in it could go unseen.

A *movement history* says how far the ground had moved at each of the dates that chains of accepted
pairs join. No movement is ever reported between dates that have no such chain. So pairnet first
orders pairs that *reconnect* dates, and then *checks*, which are pairs that complete a triangle.

## An example

Build the program with `stet build`, and put tmp/main on your PATH as `pairnet`. Then, in an empty
folder, start a network and give it five image dates. The budget is the most pairs that this run
may order.

```sh
pairnet init site.json
printf '%s\n' 2026-04-01 2026-04-13 2026-04-25 2026-05-07 2026-05-19 > dates.txt
pairnet run site.json --budget 6 --dates dates.txt
```
```text
5 dates. Pairs: 0 accepted (0 unchecked), 0 suspect, 0 failed, 6 pending.

Next pairs to process:
  2026-04-01 2026-04-13  12 days  reconnect  82% likely to work
  2026-04-13 2026-04-25  12 days  reconnect  82% likely to work
  2026-04-25 2026-05-07  12 days  reconnect  82% likely to work
  2026-05-07 2026-05-19  12 days  reconnect  82% likely to work
  2026-04-01 2026-04-25  24 days  check      77% likely to work
  2026-04-25 2026-05-19  24 days  check      77% likely to work

Dates with no accepted pair, so their movement is unknown:
  2026-04-01
  2026-04-13
  2026-04-25
  2026-05-07
  2026-05-19
```

Once you've processed those pairs, give their results to the next run. It finds that the last three
don't add up, and orders other pairs to reach May.

```sh
cat > results.csv <<'END'
first,second,quality,movement_mm
2026-04-01,2026-04-13,0.82,-2.1
2026-04-13,2026-04-25,0.77,-1.8
2026-04-01,2026-04-25,0.64,-4.2
2026-04-25,2026-05-07,0.71,-2.0
2026-05-07,2026-05-19,0.74,-2.3
2026-04-25,2026-05-19,0.58,23.6
END
pairnet run site.json --budget 3 --results results.csv
```
```text
5 dates. Pairs: 3 accepted (0 unchecked), 3 suspect, 0 failed, 3 pending.

Next pairs to process:
  2026-04-13 2026-05-07  24 days  reconnect  94% likely to work
  2026-04-13 2026-05-19  36 days  reconnect  91% likely to work
  2026-04-01 2026-05-07  36 days  check      91% likely to work

Suspect pairs:
  2026-04-25 2026-05-07  off in 1 of 1 triangle, by up to 27.900 mm
  2026-04-25 2026-05-19  off in 1 of 1 triangle, by up to 27.900 mm
  2026-05-07 2026-05-19  off in 1 of 1 triangle, by up to 27.900 mm

Movement since 2026-04-01, in mm:
  2026-04-01   0.000
  2026-04-13  -2.190
  2026-04-25  -4.085

Dates with no accepted pair, so their movement is unknown:
  2026-05-07
  2026-05-19

Pairs that worked, by season:
  Mar-May  6 of 6

Pairs that worked, by gap:
  8-14 days   4 of 4
  15-30 days  2 of 2
```

Give it those results too. They show which of the three suspects was wrong, and clear the others.

```sh
cat > more.csv <<'END'
first,second,quality,movement_mm
2026-04-13,2026-05-07,0.66,-3.9
2026-04-13,2026-05-19,0.52,-6.0
2026-04-01,2026-05-07,0.55,-6.1
END
pairnet run site.json --budget 3 --results more.csv
```
```text
5 dates. Pairs: 8 accepted (0 unchecked), 1 suspect, 0 failed, 0 pending.

Suspect pairs:
  2026-04-25 2026-05-19  off in 2 of 2 triangles, by up to 27.900 mm

Movement since 2026-04-01, in mm:
  2026-04-01   0.000
  2026-04-13  -2.207
  2026-04-25  -4.087
  2026-05-07  -6.072
  2026-05-19  -8.304

Pairs that worked, by season:
  Mar-May  9 of 9

Pairs that worked, by gap:
  8-14 days   4 of 4
  15-30 days  3 of 3
  31-60 days  2 of 2
```

All five dates are now in one history, so you can ask how fast the ground is sinking.

```sh
pairnet rate site.json
```
```text
-62.315 mm a year, from 2026-04-01 to 2026-05-19 (5 dates)
```

From here on, use `run` whenever you have new dates or results. `pairnet show site.json` prints
the report again, with every pending pair, and orders nothing. `run`, `show` and `rate` all take
`--json`.

## Thresholds

These options of `run` are remembered until you change them.

| Option | At first | Meaning |
|-|-|-|
| `--min-quality` | 0.3 | A comparison whose quality is below this has failed. |
| `--tolerance` | 5 | A triangle may be off by this many mm. |
| `--min-chance` | 0 | No pair is ordered that's less likely to work than this percentage. |

**If your site has snow, try `--min-chance 10`.** Without it, dates that can never connect keep
their priority, and retrying them can leave no budget for checks. With it, a long run of failures
can stop all orders. So both `run` and `show` count the untried pairs below it that would join dates
which no accepted or pending pairs join. The best of their chances is rounded down, so lowering
`--min-chance` to that figure allows that pair.

```
Held back by --min-chance 70:
  2 pairs that would join separated dates, up to 59% likely to work
```

In JSON that's `"held_back":{"pairs":2,"best_chance_percent":59}`, or null if there are none.

## The rate of movement

`pairnet rate` fits a straight line through the movement history, just as `show` prints it, by least
squares with every date counting equally. It prints the line's slope in mm for a year of 365.25
days, rounded to 0.001, with a tie going to the even digit. It changes no file, and orders nothing.

`--from` and `--to` leave out the dates before and after them. Either may be given alone, both are
inclusive, and neither has to be an image date. `--from` can't be later than `--to`.

```sh
pairnet rate site.json --from 2026-04-10 --to 2026-05-10 --json
```
```text
{"first":"2026-04-13","last":"2026-05-07","dates":3,"mm_per_year":-58.820}
```

If the history that it fits has any unchecked pair, it first prints a warning on standard error, and
still succeeds. Both counts are of that whole history, whatever the period, and of no other.

```
warning: this history has unchecked pairs (4 of 4 accepted), so the rate may be wrong
```

In two cases there's no rate, and it says `no rate` and why on standard error:
- The period has fewer than two of the history's dates.
- It has dates that no chain of accepted pairs joins, which `show` lists under separate "Movement
  since" headings. Each of those starts from its own zero, so the movement between them is unknown.
  Choose a period within one of them, or process a pair that reconnects them.

## Overruling a date, a pair or a result

You can set a date or a pair aside, restore it, or correct a result. Each of these options of `run`
names a file. They apply after `--dates` and `--results`, and before any pair is ordered. To go on
with the example:

```sh
# One pair is plainly wrong, and the last image is poor.
printf '%s\n' '2026-04-25 2026-05-19' 2026-05-19 > aside.txt
pairnet run site.json --budget 0 --set-aside aside.txt

# The pair has been reprocessed, and the image will do after all.
printf '%s\n' first,second,quality,movement_mm 2026-04-25,2026-05-19,0.61,-4.1 > fixed.csv
pairnet run site.json --budget 0 --corrections fixed.csv --restore aside.txt
```

The first of those reports has the first of these sections, and the second has the other. In JSON
they're `set_aside` and `replaced`, which are always there.

```
Set aside:
  2026-05-19
  2026-04-25 2026-05-19

Replaced results:
  2026-04-25 2026-05-19  quality 0.580000, 23.600 mm
```

**Setting aside.** A pair is *out of use* while it's set aside, or either of its dates is. It isn't
ordered, counted or listed as pending, is in no triangle and joins no dates, so setting aside a
pending pair frees its gap for another order. It still takes a result or a correction, which counts
for learning and in the tables by season and gap. So only a correction takes a wrong result out of
those.

**Restoring** brings back what was there. Restoring a date doesn't restore a pair that was itself
set aside, nor the reverse, and giving a date again doesn't restore it. One run can't both set aside
and restore the same thing.

**A correction** replaces the result of a finished pair, for every purpose, and the network file
keeps the old one. Nothing else can change a result. Don't pass an outdated file of corrections,
since it would put its results back.

## The fine print on files

**`--dates`** takes a date on each line. **`--set-aside` and `--restore`** take a known date on each
line, or a pair: two dates, earlier first, parted by spaces or a comma.

**`--results`** takes CSV with the four columns of the example, in any order, and ignores any
others.
- For a comparison that failed or was lost, leave the movement empty, or write NaN, and give a
  quality of 0 if it has none. A movement of 9,999 mm or more, either way, is taken as a no-data
  marker, so that comparison has failed too, whatever its quality.
- A row may repeat any result that its pair ever had, or the same run's correction for it. So you
  can keep passing one growing file, with reprocessed rows after the old ones. Any other result for
  a finished pair is refused.
- A file whose last row has no line break after it is refused, since it may be cut short. If it's
  whole, add the line break. This can't catch a cut that falls just after a line break, or a cut row
  that was given one afterward, so don't pass a file that's still being written. A blank file, a
  header alone and a file of dates need no last line break.
- No cell may hold a line break, even in the header or a column that's ignored, since two stray
  quotes, such as bare ditto marks, would hide the rows between them. Such a file is refused, with
  the line where that row begins. A quoted cell on one line is fine, as in `"clear, dry"`, or `""""`
  for a ditto.

**`--corrections`** takes a file of the same form, which is read by the same rules. It can't have
two different corrections for one pair.

**A network file** from before anything could be set aside or corrected still opens. After its next
run, the older program refuses it.

## Exit codes

| Code | Meaning |
|-|-|
| 0 | The command succeeded, even if `rate` gave a warning. |
| 1 | The network file couldn't be read or saved, or `init` found that it already exists. |
| 2 | An option or an input file is bad, and nothing has changed. |
| 3 | The output couldn't be printed. If this was a run, it has been saved, so use `show`. If it's the warning of `rate` that can't be written, no rate is printed. |
| 4 | There's no rate for the period. |

## How it decides

- **Suspects.** In a triangle that doesn't add up, the suspect is the pair that fails the largest
  share of its triangles, along with any that tie. Later results can clear it. Two errors that
  cancel in a triangle can go unseen.
- **History.** Each connected group of dates is fitted by least squares, weighted by quality, and
  starts from zero at its own first date.
- **Learning.** A pair's chance comes from how earlier pairs did that share its seasons, months, gap
  or images. With nothing to go by, shorter gaps come first.
- **Orders.** First come pairs that join separated dates. Then come pairs that complete a triangle
  around a suspect, an unchecked pair or a promising pending one. Any budget that's left isn't
  spent.
- **Short pairs first.** Radar measures movement in cycles of its wave, and a long pair can work and
  yet be off by a whole cycle. So for reconnecting, and among the pairs that could check one given
  pair, those that are at least 50% likely to work, before rounding, come first, shortest gap first.
  The rest follow. **Where short pairs fail, long ones are still ordered, and their errors can
  cancel** in a triangle, so that none of them is suspect or unchecked.

## What's proved, and what's only tested

Stet's compiler proves some rules for every input, and tests try the rest on examples and on
generated cases. To run both, use `stet prove` and `stet test --scripts`.

In short, the proofs say which dates and pairs are used, ordered and saved. **The movement figures
themselves are only tested,** and the rate is worked out from them.

The proofs start from the options, dates and results as they were parsed, and end at the bytes that
are handed to Stet's library to save or print. What they say of a report or a rate is proved of its
JSON, and only tested of its text. They don't rule out a panic, or running out of memory.

### The history
It's proved that:
- Two dates are in the same history just when a chain of accepted pairs joins them. Every accepted
  pair's dates are there, each once and in order. The other dates that aren't set aside are just
  those listed as having no accepted pair.
- A pair is accepted just when it has enough quality and a movement of less than 9,999 mm either
  way, is in use, and isn't suspect. It keeps the figures of its current result.
- No triangle of accepted pairs is off by more than the tolerance, and every suspect is in a
  triangle that is.
- The pairs listed as unchecked are just the accepted ones in no triangle of three accepted pairs.
- A pair that's out of use has no say in the history, or in which pairs are accepted, suspect or
  unchecked.

The movements, the choice of which pair to blame, how far a suspect is off and the report's counts
are only tested.

### The orders
Here, dates are *separated* if no chain of accepted or pending pairs in use joins them, counting the
pairs that were just ordered. A pair is *untried* if it's in use, and neither finished nor pending.

It's proved that:
- A run orders only untried pairs that `--min-chance` allows, none twice, and no more than
  `--budget`.
- Each pair that's marked `reconnect` joins dates that were separated until it was ordered.
- A run orders checks, or leaves budget unspent, only if no untried pair that `--min-chance` allows
  would join separated dates.
- The report says that pairs are held back just when an untried pair below `--min-chance` would join
  separated dates.

The chances are only tested, and so is comparing one with a `--min-chance` above 0. The proofs take
that answer as given. Also only tested are which pairs are chosen, whether any check is ordered, the
figures for what's held back, and that a result which is out of use still counts for learning.

### The rate
It's proved that:
- There's a rate just when the period has two or more dates with a known movement, and chains of
  accepted pairs join them all. `rate` then tries to print it, unless its warning can't be written.
- It's the exact least-squares slope of the movements that `show` prints for those dates, rounded as
  described above. It comes with the first and last of the dates, and how many there are.
- A warning has been written before the rate just when that rate's history has an unchecked pair.

The warning's words and counts, the reason that's given for having no rate, and that a rate of zero
has no sign are only tested.

### Saving and printing
It's proved that:
- A run prints its report only after its save has succeeded, and the report is of the network that
  it saved. Its next pairs are just the ones that became pending. It lists just the other pending
  pairs in use, what's set aside, and the results that were replaced.
- That network has every date, pair and result that the run loaded, replaced results included. It
  has the dates, results and thresholds that the run was given, and no other new date or result.
- Each correction is then its pair's current result, and the results that were loaded are kept in
  order. No other finished pair's result has changed.
- Just what the run was told to set aside or restore has been set aside or restored.
- If a saved network is read, it's the same network. `show` and `rate` change no file.
- The JSON holds the whole report, or the whole rate.

These are only tested:
- Good input is read correctly and taken, and bad input changes nothing. A run that succeeds has
  skipped no row of its results or corrections.
- The error messages and the exit codes are as described.
- `show` and `rate` act on the file and the options that you typed, and `--json` is what chooses
  JSON.
- What's set aside or replaced is listed in order, and the right number of times.
- A file that was saved is never refused, and a run is saved whole despite a crash or another run at
  the same time.

Each time that the network file is read, it's checked to have its dates, pairs and thresholds, with
each value in range and each pair there once, between known dates. What's set aside has to have
known dates, and a replaced result has to be a finished pair's.

## Size

A first run on 600 dates takes 0.1 s. It weighs every possible pair, so 3,650 dates take about 2 s
and 0.6 GB, and 10,000 take 17 s and 5 GB. Setting things aside can separate dates, and then the
pairs between them are weighed as in a first run.

Once the dates are joined, the time depends on how many pairs there are, and little on how long they
are. Correcting every result adds little.

| Archive | `run` | `rate` |
|-|-|-|
| 3,650 dates, 36,000 pairs of up to 10 days | 0.3 s | 0.1 s |
| The same, with pairs of up to one, two or ten years | 0.7 s | 0.3 s |
| 10,000 dates, 100,000 pairs of up to 10 days | 1.5 s | 0.4 s |
| The same, with pairs of any length | 3 s | 1 s |
| 300 dates, with all 44,850 pairs | 2 s | 0.8 s |
| 3,580 dates, each paired with 70 reference dates | 20 s | 0.4 s |

`show` takes no longer than `run`. Dates that have very many pairs cost the most, since every
triangle is tested, and a run also looks at every two pairs that share a date.

With a `--min-chance` above 0, both `run` and `show` also weigh every untried pair between separated
dates, to count those that are held back. If no dates are joined yet, that adds 1.5 s for 3,650
dates and 11 s for 10,000. If they all are, it adds 0.1 s and 0.8 s. `rate` weighs no untried pairs.
