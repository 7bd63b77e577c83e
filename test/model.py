#!/usr/bin/env python3
"""Compares the built program's visits and reports with a slow, plain model of README.md's rules.

The taps are random and untidy: they cross midnights, a clock change and changes of layout, and
several clients upload them at once, out of order and more than once.
"""
import random
import sys
from collections import Counter, defaultdict
from concurrent.futures import ThreadPoolExecutor
from datetime import date, datetime, timedelta, timezone
from fractions import Fraction
from math import floor

sys.dont_write_bytecode = True
from service import add_table, call, running, show

START = datetime(2025, 3, 27, tzinfo=timezone.utc)
CLOCKS_CHANGE = 3 * 86400 + 3600  # Paris went from UTC+1 to UTC+2.
SECONDS = 6 * 86400
IDLE = 60
HOLIDAY = date(2025, 3, 28)
LENGTHS = {1: 10, 2: 30, 3: 60, 4: 120, 5: 20, 6: 45}
APPEAL = [8, 1, 8, 3, 2, 0.05]
KINDS = ["weekday", "weekend", "holiday"]


def moment(second):
    return START + timedelta(seconds=second)


def day_of(visit):
    second = visit[0]["second"]
    return (moment(second) + timedelta(hours=2 if second >= CLOCKS_CHANGE else 1)).date()


def kind_of(day):
    return "holiday" if day == HOLIDAY else "weekend" if day.weekday() >= 5 else "weekday"


def random_taps(rng, seats):
    taps = []
    for seat in range(1, seats + 1):
        second, story = 0, 1
        while second < SECONDS:
            action = rng.choice(["open", "open", "progress", "progress", "progress", "touch", "close"])
            if taps and taps[-1]["action"] == "open" and story == 5:
                action = "progress"  # This story is seldom opened, but its readers finish it.
            tap = {"number": len(taps), "seat": seat, "second": second, "action": action}
            if action == "open" or rng.random() < 0.05:
                story = rng.choices(list(LENGTHS), APPEAL)[0]
            if action in ("open", "progress"):
                tap["story_id"] = story
            if action == "progress":
                tap["percent"] = rng.choice([100] if story in (2, 5) else [0, 30, 99, 100])
            taps.append(tap)
            second += rng.choice([0, 1, 5, 10, 20, 30, 40, IDLE - 1, IDLE - 1, IDLE, 900])
    return taps


def random_layouts(rng):
    layouts = {}
    for second in rng.sample(range(3600, SECONDS), 150):
        positions = rng.sample(["center", "left", "right", "corner"], rng.choice([0, 3, 4, 4, 4]))
        layouts[second] = dict(zip(positions, rng.sample(list(LENGTHS), len(positions))))
    return layouts


def visits_of(taps):
    visits = []
    for tap in sorted(taps, key=lambda tap: (tap["seat"], tap["second"], tap["number"])):
        before = visits[-1][-1] if visits else None
        if before and before["seat"] == tap["seat"] and tap["second"] - before["second"] < IDLE:
            visits[-1].append(tap)
        else:
            visits.append([tap])
    return visits


def readings_of(visit):
    """Yields each opening's story, time, length and furthest point."""
    for i, opening in enumerate(visit):
        if opening["action"] != "open":
            continue
        story, end, percent = opening["story_id"], opening["second"], 0
        for tap in visit[i + 1:]:
            end = tap["second"]
            if tap["action"] in ("open", "close") or tap.get("story_id", story) != story:
                break
            percent = max(percent, tap.get("percent", 0))
        yield story, opening["second"], end - opening["second"], percent


def positions_at(layouts, second):
    begun = [start for start in layouts if start <= second]
    return {story: position for position, story in layouts[max(begun)].items()} if begun else {}


def facts_of(visit, layouts):
    """Returns the visit's day, its openings off display, and a row for each story on display."""
    first, last = visit[0]["second"], visit[-1]["second"]
    rows, off_display = {}, 0
    for second in [first] + sorted(start for start in layouts if first < start <= last):
        for story, position in positions_at(layouts, second).items():
            rows.setdefault(story, dict(story=story, position=position, opened=False, seconds=0, percent=0))
    for story, second, seconds, percent in readings_of(visit):
        position = positions_at(layouts, second).get(story)
        if position is None:
            off_display += 1
            continue
        row = rows[story]
        if not row["opened"]:
            row.update(opened=True, position=position)
        row.update(seconds=row["seconds"] + seconds, percent=max(row["percent"], percent))
    day = day_of(visit)
    return day, off_display, [dict(row, day=day, kind=kind_of(day)) for row in rows.values()]


def reading_figures(readers, length):
    if not readers:
        return None
    count = len(readers)
    completion = 100 * sum(row["percent"] == 100 for row in readers) // count
    stay = 100 * sum(min(row["seconds"], length) for row in readers) // (length * count)
    return dict(
        mean_seconds=float(round(Fraction(sum(row["seconds"] for row in readers), count), 2)),
        mean_progress_percent=sum(row["percent"] for row in readers) // count,
        completion_percent=completion,
        stay_percent=stay,
        hold_percent=(completion + stay) // 2,
    )


def story_figures(story, own, baseline):
    by_slot = defaultdict(list)
    for row in own:
        by_slot[row["position"], KINDS.index(row["kind"])].append(row["opened"])
    tiles, compared, expected = [], [], 0
    for (position, kind), opened in sorted(by_slot.items()):
        others = [row["opened"] for row in baseline
                  if row["story"] != story and (row["position"], row["kind"]) == (position, KINDS[kind])]
        usual = Fraction(len(opened) * sum(others), len(others)) if len(others) >= 30 else None
        if usual is not None:
            compared += opened
            expected += usual
        tiles.append(dict(position=position, day_kind=KINDS[kind], visits=len(opened), openings=sum(opened),
                          expected_openings=None if usual is None else float(round(usual, 2))))

    readers = [row for row in own if row["opened"]]
    reading = reading_figures(readers, LENGTHS[story])
    pull = floor(Fraction(100 * sum(compared)) / max(expected, 1)) if len(compared) >= 30 else None
    attention = None
    if len(own) < 30:
        verdict = "too_few_visits"
    elif pull is None:
        verdict = "no_baseline"
    elif len(readers) < 10:
        verdict = "too_few_readers"
    else:
        hold = reading["hold_percent"]
        attention = pull * hold // 100
        verdict = ("overlooked" if pull <= 80 and hold >= 60
                   else "loses_readers" if pull >= 120 and hold <= 40 else "unremarkable")
    return dict(story_id=story, title=f"story {story}", verdict=verdict, attention=attention,
                pull_percent=pull, visits=len(own), openings=len(readers), reading=reading, tiles=tiles)


def check_report(facts, first, last, kind):
    """Returns the verdicts. Every tap is within the baseline's 90 days."""
    facts = [fact for fact in facts if fact[0] <= last and kind in ("", kind_of(fact[0]))]
    baseline = [row for _, _, rows in facts for row in rows]
    stories = [story_figures(story, own, baseline) for story in LENGTHS
               if (own := [row for row in baseline if row["story"] == story and row["day"] >= first])]
    scores = [story["attention"] for story in stories if story["attention"] is not None]
    for story in stories:
        score = story["attention"]
        story["rank"] = None if score is None else 1 + sum(other > score for other in scores)
    stories.sort(key=lambda story: (story["rank"] or 999, story["story_id"]))

    report = call("GET", f"/galleries/1/report?from={first}&to={last}&day_kind={kind}")
    assert report["stories"] == stories, (first, last, kind, report["stories"], stories)
    assert report["visits"] == sum(day >= first for day, _, _ in facts)
    assert report["off_display_openings"] == sum(count for day, count, _ in facts if day >= first)
    for verdict in ("overlooked", "loses_readers"):
        assert report[verdict] == [story["title"] for story in stories if story["verdict"] == verdict]
    return [story["verdict"] for story in stories]


def check_visits(table_id, visits, day):
    expected = [
        (visit[0]["second"], visit[0]["seat"], visit[-1]["second"], len(visit),
         [dict(story_id=story, seconds=seconds, percent=percent)
          for story, _, seconds, percent in readings_of(visit)])
        for visit in visits if day_of(visit) == day
    ]

    def second(text):
        return (datetime.fromisoformat(text.replace("Z", "+00:00")) - START).total_seconds()

    found = [(second(visit["started_at"]), visit["seat"], second(visit["ended_at"]), visit["taps"], visit["readings"])
             for visit in call("GET", f"/tables/{table_id}/visits?day={day}")["visits"]]
    assert found == sorted(expected), (table_id, day)
    return sum(visit[3] for visit in found)


def upload(rng, token, taps):
    sent = [{key: value for key, value in dict(tap, at=moment(tap["second"]).isoformat()).items() if key != "second"}
            for tap in taps + rng.sample(taps, 500)]
    rng.shuffle(sent)
    batches = [sent[i:i + 700] for i in range(0, len(sent), 700)]
    with ThreadPoolExecutor(3) as pool:
        receipts = list(pool.map(lambda batch: call("POST", "/taps", {"taps": batch}, token), batches))
    assert sum(receipt["added"] for receipt in receipts) == len(taps)


with running():
    rng = random.Random(1)
    days = [START.date() + timedelta(days=n) for n in range(7)]
    call("POST", "/galleries", {"name": "Oceans", "time_zone": "Europe/Paris", "idle_seconds": IDLE})
    call("PUT", f"/holidays/{HOLIDAY}")
    for story, length in LENGTHS.items():
        call("POST", "/stories", {"title": f"story {story}", "length_seconds": length})

    facts = []
    for name, seats in [("North", 2), ("South", 1)]:
        table_id, token = add_table(1, name, seats)
        taps, layouts = random_taps(rng, seats), random_layouts(rng)
        upload(rng, token, taps)
        for second, tiles in layouts.items():
            show(table_id, moment(second), tiles)
        visits = visits_of(taps)
        assert sum(check_visits(table_id, visits, day) for day in days) == len(taps)
        facts += [facts_of(visit, layouts) for visit in visits]

    verdicts = Counter()
    for first, last in [(days[0], days[-1]), (days[2], days[4])] + [(day, day) for day in days]:
        for kind in [""] + KINDS:
            verdicts.update(check_report(facts, first, last, kind))
    print(dict(verdicts))
    assert {"overlooked", "loses_readers", "unremarkable", "too_few_readers"} <= set(verdicts)
