#!/usr/bin/env python3
"""Tries the built program in scenes that are too long or too real for the simulated machine.

Made-up sites process just what's ordered, for years. Large archives of many shapes are loaded
whole, some of them against the clock. One rate is asked for with no way to write its warning.
"""
import datetime
import json
import math
import os
import random
import subprocess
from fractions import Fraction

START = datetime.date(2020, 4, 1)
SINKING_MM_A_DAY = 0.1
CYCLE_MM = 28
QUICK_SECONDS = 10


def images(count, days_apart=1, start=START):
    return [start + datetime.timedelta(days_apart * image) for image in range(count)]


TEN_YEARS = images(3650)


# Running the program


def write_lines(name, lines):
    with open(name, "w") as file:
        file.writelines(f"{line}\n" for line in lines)


def write_results(name, rows):
    header = "first,second,quality,movement_mm"
    write_lines(name, [header] + [",".join(map(str, row)) for row in rows])


def pairnet(*arguments, timeout=None):
    return subprocess.check_output([os.environ["PROGRAM"], *arguments], timeout=timeout)


def ask(*arguments, timeout=None):
    return json.loads(pairnet(*arguments, "--json", timeout=timeout))


def run(network, budget, dates, results, *options, timeout=None):
    write_lines("dates", dates)
    write_results("results", results)
    arguments = ["--budget", str(budget), "--dates", "dates", "--results", "results"]
    report = ask("run", network, *arguments, *options, timeout=timeout)
    assert len(report["next"]) <= budget
    return report


def load_quickly(network, dates, results):
    """Returns the history and the rate. Each command has a time limit."""
    pairnet("init", network)
    [segment] = run(network, 9, dates, results, timeout=QUICK_SECONDS)["history"]
    assert len(segment["points"]) == len(dates)
    assert ask("show", network, timeout=QUICK_SECONDS)["history"] == [segment]
    return segment, ask("rate", network, timeout=QUICK_SECONDS)["mm_per_year"]


# Judging its answers


def pairs_in(entries):
    parse = datetime.date.fromisoformat
    return [(parse(entry["pair"]["first"]), parse(entry["pair"]["second"])) for entry in entries]


def worst_error(segment):
    days = [datetime.date.fromisoformat(point["date"]).toordinal() for point in segment["points"]]
    return max(
        abs(point["movement_mm"] + SINKING_MM_A_DAY * (day - days[0]))
        for day, point in zip(days, segment["points"])
    )


def check_rate(network, start="0001-01-01", end="9999-12-31"):
    """Fits a line through the figures that `show` prints, in exact fractions."""
    [segment] = json.loads(pairnet("show", network, "--json"), parse_float=Fraction)["history"]
    points = [point for point in segment["points"] if start <= point["date"] <= end]
    days = [datetime.date.fromisoformat(point["date"]).toordinal() for point in points]
    middle = Fraction(sum(days), len(days))
    years = [(day - middle) / Fraction("365.25") for day in days]
    rise = sum(year * point["movement_mm"] for year, point in zip(years, points))
    printed = pairnet("rate", network, "--from", start, "--to", end, "--json")
    assert json.loads(printed, parse_float=Fraction) == {
        "first": points[0]["date"],
        "last": points[-1]["date"],
        "dates": len(points),
        "mm_per_year": round(rise / sum(year * year for year in years), 3),
    }


def check_best_fit(segment, results):
    """At each date the weighted errors cancel, but for the rounding of two figures in each."""
    moved = {point["date"]: point["movement_mm"] for point in segment["points"]}
    errors = {date: [] for date in moved}
    for first, second, quality, movement in results:
        error = moved[str(second)] - moved[str(first)] - movement
        errors[str(first)].append((quality, -error))
        errors[str(second)].append((quality, error))
    for at_date in errors.values():
        mean = sum(quality * error for quality, error in at_date) / sum(q for q, _ in at_date)
        assert abs(mean) <= 0.001


# Making up results


def is_snowy(date):
    return date.month in (12, 1, 2)


def compare(first, second, is_wrong, rng):
    """Snow spoils every pair, and July's vegetation spoils the longer ones."""
    gap = (second - first).days
    quality = 0.85 * math.exp(-gap / (50 if 7 in (first.month, second.month) else 300))
    if is_snowy(first) or is_snowy(second):
        return first, second, 0.1, "NaN"
    movement = -SINKING_MM_A_DAY * gap + rng.uniform(-1, 1) + (CYCLE_MM if is_wrong else 0)
    return first, second, quality, movement


def spans_with(gaps):
    return {(day, day + gap) for gap in gaps for day in range(len(TEN_YEARS) - gap)}


def filled_with_long_spans(spans, longest, rng):
    spans = set(spans)
    while len(spans) < 36000:
        first = rng.randrange(len(TEN_YEARS))
        second = first + rng.randint(1, longest)
        if second < len(TEN_YEARS):
            spans.add((first, second))
    return spans


# Sites


def five_years_of_images():
    """One image arrives every 12 days, and every 25th comparison is off by a cycle."""
    rng = random.Random(1)
    dates = images(150, days_apart=12)
    pairnet("init", "site")
    ordered, wrong, results = [], set(), []
    for date in dates:
        report = run("site", 6, [date], results, "--min-chance", "10")
        results = []
        for pair in pairs_in(report["next"]):
            assert pair not in ordered, f"{pair} was ordered twice"
            ordered.append(pair)
            results.append(compare(*pair, len(ordered) % 25 == 0, rng))
            if len(ordered) % 25 == 0 and results[-1][2] >= 0.3:
                wrong.add(pair)

    [segment] = report["history"]
    assert report["unconnected"] == [str(date) for date in dates if is_snowy(date)]
    assert wrong and wrong <= set(pairs_in(report["suspects"]))
    assert worst_error(segment) < CYCLE_MM / 2
    late_winter_orders = [pair for pair in ordered if is_snowy(pair[1]) and pair[1].year >= 2023]
    assert len(late_winter_orders) < 10, "it should have learned that winter doesn't work"
    check_rate("site")
    for year in range(2020, 2025):
        check_rate("site", f"{year}-01-01", f"{year}-12-31")


def five_years_with_winter_set_aside():
    """With no lowest chance, the snowy dates would take most of the orders."""
    rng = random.Random(1)
    dates = images(150, days_apart=12)
    pairnet("init", "snowy")
    results = []
    for date in dates:
        write_lines("aside", [date] if is_snowy(date) else [])
        report = run("snowy", 6, [date], results, "--set-aside", "aside")
        pairs = pairs_in(report["next"])
        assert not any(is_snowy(end) for pair in pairs for end in pair)
        results = [compare(*pair, False, rng) for pair in pairs]

    report = run("snowy", 0, [], results)
    [segment] = report["history"]
    assert [point["date"] for point in segment["points"]] == [
        str(date) for date in dates if not is_snowy(date)
    ]
    assert report["set_aside"]["dates"] == [str(date) for date in dates if is_snowy(date)]


def site_whose_long_pairs_lose_a_cycle():
    """It sinks 0.3 mm a day. Every comparison works, but those over 36 days are wrong."""
    dates = images(90, days_apart=12, start=datetime.date(2015, 1, 1))
    pairnet("init", "fast")
    results = []
    for arrivals in [[date] for date in dates] + [[]] * 15:
        pairs = pairs_in(run("fast", 3, arrivals, results)["next"])
        results = [(a, b, 0.8, (14 - 0.3 * (b - a).days) % CYCLE_MM - 14) for a, b in pairs]

    assert ask("rate", "fast")["mm_per_year"] == -109.575


def rate_whose_warning_cannot_be_written():
    dates = images(2, days_apart=12)
    pairnet("init", "unwarned")
    run("unwarned", 0, dates, [(*dates, 0.8, -2)])
    with open(os.devnull) as read_only:
        command = [os.environ["PROGRAM"], "rate", "unwarned"]
        ended = subprocess.run(command, stdout=subprocess.PIPE, stderr=read_only)
    assert (ended.returncode, ended.stdout) == (3, b"")


# Archives


def ten_years_of_daily_images():
    dates = TEN_YEARS
    pairnet("init", "archive")
    pairs = pairs_in(run("archive", 1_000_000, dates, [])["next"])
    pairs += [(first, second) for gap in (6, 12, 24) for first, second in zip(dates, dates[gap:])]
    results = [(a, b, 0.8, -SINKING_MM_A_DAY * (b - a).days) for a, b in pairs]
    [segment] = run("archive", 100, [], results)["history"]
    assert len(segment["points"]) == len(dates) and worst_error(segment) < 0.001
    check_rate("archive")


def archives_with_long_pairs():
    dates = TEN_YEARS
    regular = spans_with([1, 2, 3, 6, 12, 24, 48, 96, 180, 365])
    scattered = filled_with_long_spans(spans_with([1, 2, 3]), 730, random.Random(1))
    for network, spans in [("regular", regular), ("scattered", scattered)]:
        results = [(dates[a], dates[b], 0.8, -SINKING_MM_A_DAY * (b - a)) for a, b in sorted(spans)]
        segment, rate = load_quickly(network, dates, results)
        assert worst_error(segment) < 0.0005 and rate == -36.525


def archives_of_drawn_shapes():
    """Whichever 36,000 pairs a team has, and in whatever order, they're fitted well and quickly."""
    rng = random.Random(1)
    dates = TEN_YEARS
    days = range(len(dates))
    for longest in (15, 45, 120, 365, 1200, 3649):
        gaps = [1] + rng.sample(range(2, longest), rng.randrange(8))
        references = rng.sample(days, rng.randrange(3))
        stars = {(min(a, b), max(a, b)) for a in references for b in days if a != b}
        results = []
        for a, b in filled_with_long_spans(spans_with(gaps) | stars, longest, rng):
            movement = -SINKING_MM_A_DAY * (b - a) + rng.randint(-99, 99) / 100
            results.append((dates[a], dates[b], rng.randint(30, 100) / 100, movement))
        segment, _ = load_quickly(f"drawn-{longest}", rng.sample(dates, len(dates)), results)
        check_best_fit(segment, results)


def archive_that_is_overruled_whole():
    """Every result is corrected, and then everything is set aside and restored."""
    dates = TEN_YEARS
    pairs = [pair for gap in range(1, 11) for pair in zip(dates, dates[gap:])]
    results = [(a, b, 0.8, 0) for a, b in pairs]
    write_results("fixed", [(a, b, 0.8, -SINKING_MM_A_DAY * (b - a).days) for a, b in pairs])
    write_lines("all", dates + [f"{a} {b}" for a, b in pairs])
    pairnet("init", "overruled")
    corrected = run("overruled", 100, dates, results, "--corrections", "fixed")
    [segment] = corrected["history"]
    assert pairs_in(corrected["replaced"]) == sorted(pairs) and worst_error(segment) < 0.001

    report = run("overruled", 100, dates, results, "--set-aside", "all")
    assert not any(report["counts"].values()) and len(report["set_aside"]["pairs"]) == len(pairs)
    assert run("overruled", 100, dates, results, "--restore", "all") == corrected


def archive_with_one_reference_date():
    """Every pair needs a check, and any other pair could support it."""
    dates = images(2001)
    pairnet("init", "star")
    report = run("star", 1_000_000, dates, [(START, date, 0.8, 0) for date in dates[1:]])
    checked = [date for pair in pairs_in(report["next"]) for date in pair]
    assert sorted(checked) == dates[1:]


def archive_that_sinks_as_fast_as_can_be_accepted():
    """The sums behind its rate are far too large for 64 bits."""
    dates = TEN_YEARS
    pairnet("init", "steep")
    run("steep", 0, dates, [(a, b, 0.8, -9998.999) for a, b in zip(dates, dates[1:])])
    check_rate("steep")


def archive_with_every_pair_held_back():
    dates = TEN_YEARS
    pairnet("init", "held")
    report = run("held", 100, dates, [], "--min-chance", "90")
    assert report["next"] == []
    assert report["held_back"] == {"pairs": math.comb(len(dates), 2), "best_chance_percent": 87}


five_years_of_images()
five_years_with_winter_set_aside()
site_whose_long_pairs_lose_a_cycle()
rate_whose_warning_cannot_be_written()
ten_years_of_daily_images()
archives_with_long_pairs()
archives_of_drawn_shapes()
archive_that_is_overruled_whole()
archive_with_one_reference_date()
archive_that_sinks_as_fast_as_can_be_accepted()
archive_with_every_pair_held_back()
