#!/usr/bin/env python3
"""Sends the built program its largest requests, and reports on a busy gallery's season.

Set DAYS for a longer one. Each day has 8,000 taps.
"""
import os
import sys
import time
from concurrent.futures import ThreadPoolExecutor
from datetime import datetime, timedelta, timezone

sys.dont_write_bytecode = True
from service import add_gallery, add_story, call, event, running

START = datetime(2024, 1, 1, tzinfo=timezone.utc)
DAYS = int(os.environ.get("DAYS", 45))


def visit(number, seat, at, story):
    """Returns the four taps of a visit that reads a story to its end in 30 seconds."""
    steps = [
        {"action": "open", "story_id": story},
        {"action": "progress", "story_id": story, "percent": 50},
        {"action": "progress", "story_id": story, "percent": 100},
        {"action": "close"},
    ]
    return [dict(step, number=number * 4 + i, seat=seat, at=(at + timedelta(seconds=10 * i)).isoformat())
            for i, step in enumerate(steps)]


def run_table(table, seats, tiles, days):
    """The tiles move along by one each day, and each day's 500 visits fill one upload."""
    for day in range(days):
        midnight = START + timedelta(days=day)
        table.show(midnight, {f"{position:🐋>200}": (position + day) % tiles + 1 for position in range(tiles)})
        taps = [tap for i in range(500)
                for tap in visit(day * 500 + i, i % seats + 1, midnight + timedelta(seconds=170 * i), i % tiles + 1)]
        assert table.post_taps(taps) == {"added": 2000, "repeated": 0}
    assert table.post_taps(taps) == {"added": 0, "repeated": 2000}


def report(gallery):
    began = time.monotonic()
    found = gallery.report("2024-01-01")
    print(f"{found['gallery']}: {found['visits']} visits in {time.monotonic() - began:.1f} s")
    return found


def seconds_for_year(gallery):
    """Returns the least of a few tries, since other scripts share the machine."""
    def once():
        began = time.monotonic()
        gallery.report("2024-01-01", "2024-12-31")
        return time.monotonic() - began

    return min(once() for _ in range(3))


def check_many_exclusions(gallery, table_ids):
    """They fall in the gaps between visits, and the gallery never closes, so the report is spared no work."""
    def add(i):
        start = START + timedelta(days=i % DAYS, seconds=170 * (i // DAYS % 500) + 60, microseconds=i)
        place = (table_ids[i % len(table_ids)], i % 5 + 1)[:i % 3]
        gallery.exclude(start, start + timedelta(seconds=30), *place)

    expected, before = report(gallery), seconds_for_year(gallery)
    for i in range(10_000):
        add(i)
    for day in (START + timedelta(days=n) for n in range(366)):
        on = f"{day:%A}".lower()
        gallery.put_hours(day.date(), [(on, "23:59", "24:00")] * 49 + [(on, "00:00", "24:00")])
    after = seconds_for_year(gallery)
    print(f"A year took {before:.2f} s, and {after:.2f} s with 10,000 exclusions and a full schedule for each day")
    assert report(gallery) == expected and after < before + 1
    for listed in ("hours", "exclusions"):
        assert len(call("GET", f"{gallery.path}/{listed}")["items"]) == 100


with running():
    for story in range(100):
        add_story(f"{story:0200}", 30)

    busy = add_gallery("Busy")
    tables = [busy.add_table(f"table {i}", seats=6) for i in range(4)]
    with ThreadPoolExecutor(4) as pool:
        list(pool.map(lambda table: run_table(table, seats=6, tiles=20, days=DAYS), tables))
        reports = list(pool.map(report, [busy] * 4))
    for found in reports:
        assert found["visits"] == DAYS * 2000 and len(found["stories"]) == 20
        assert all(story["rank"] == 1 and story["attention"] == 100 for story in found["stories"])
    check_many_exclusions(busy, [table.id for table in tables])

    widest = add_gallery("Most seats and tiles")
    table = widest.add_table(seats=64)
    run_table(table, seats=64, tiles=100, days=10)
    assert len(report(widest)["stories"]) == 100
    assert len(table.visits("2024-01-01")) == 500

    # A tap each second for more than a day makes the longest visit that isn't stuck.
    longest = add_gallery("Longest visit")
    table = longest.add_table(seats=1)
    table.show(START, {"center": 1})
    table.upload(event(1, START + timedelta(seconds=i), "open", story_id=1) for i in range(100_000))
    assert report(longest)["stories"][0]["openings"] == 1
    assert table.visits("2024-01-01")[0]["taps"] == 100_000

    # Its tiles were shuffled thousands of times during that visit.
    def shuffle(turn):
        table.show(START + timedelta(seconds=turn * 2), {"center": turn % 2 + 1, "corner": 2 - turn % 2})

    with ThreadPoolExecutor(4) as pool:
        list(pool.map(shuffle, range(5000)))
    found = report(longest)
    assert [(story["visits"], story["openings"]) for story in found["stories"]] == [(1, 1), (1, 0)]
    assert found["off_display_openings"] == 0
