#!/usr/bin/env python3
"""Reports on four equal stories that rotate through four positions, from January to March."""
import sys
from datetime import datetime, timedelta, timezone

sys.dont_write_bytecode = True
from service import add_table, call, running, show

STORIES = [1, 2, 3, 4]


def at(month, day, hour=0):
    return datetime(2025, month, day, hour, tzinfo=timezone.utc)


def event(seat, start, seconds, action, **fields):
    return dict(fields, seat=seat, at=(start + timedelta(seconds=seconds)).isoformat(), action=action)


def upload(token, events, first_number=0):
    numbered = [dict(each, number=number) for number, each in enumerate(events, first_number)]
    for first in range(0, len(numbered), 2000):
        call("POST", "/taps", {"taps": numbered[first:first + 2000]}, token)


def add_gallery(name):
    return call("POST", "/galleries", {"name": name, "time_zone": "UTC"})["id"]


class Rotation:
    """Each day ten groups take seat 1. A group is four readers, 70 seconds apart, one for each story."""

    def __init__(self, name, resets_from):
        self.gallery_id = add_gallery(name)
        self.north, self.token = add_table(self.gallery_id, "North", 2)
        events = []
        for day in range(90):
            midnight = at(1, 1) + timedelta(days=day)
            show(self.north, midnight, {f"position {(story + day) % 4}": story for story in STORIES})
            for group in range(10):
                for turn, story in enumerate(STORIES):
                    start = midnight + timedelta(hours=10, minutes=30 * group, seconds=70 * turn)
                    events += [event(1, start, 0, "open", story_id=story),
                               event(1, start, 44, "progress", story_id=story, percent=100),
                               event(1, start, 45, "close")]
                    if midnight >= resets_from:
                        events.append(event(1, start, 50, "reset"))
        upload(self.token, events)

    def report(self, first, last):
        return call("GET", f"/galleries/{self.gallery_id}/report?from=2025-{first}&to=2025-{last}")

    def check(self, first, last, baseline_from, visits, pull=100):
        report = self.report(first, last)
        found = [(story["pull_percent"], story["verdict"]) for story in report["stories"]]
        assert found == [(pull, "unremarkable")] * 4, found
        assert (report["baseline_from"], report["visits"]) == (baseline_from, visits)


def check_turning_resets_on():
    rotation = Rotation("Resets from March", resets_from=at(3, 2))
    rotation.check("03-02", "03-31", "2025-03-02", 1200)
    rotation.check("03-17", "03-31", "2025-03-02", 600)
    rotation.check("02-15", "03-16", "2025-02-15", 750, pull=99)
    rotation.check("01-31", "03-01", "2024-12-02", 300)

    # A second table sends only a reset, first in another gallery and then in this one.
    for gallery_id, baseline_from in [(add_gallery("Another"), "2025-03-02"), (rotation.gallery_id, "2025-03-10")]:
        upload(add_table(gallery_id, "South", 2)[1], [event(1, at(3, 10, 12), 0, "reset")])
        rotation.check("03-17", "03-31", baseline_from, 600)
        rotation.check("03-05", "03-09", "2025-03-02", 200)


def check_a_fault_among_resets():
    """Its resets keep seat 2 from being stuck, so its visits count."""
    rotation, start = Rotation("Faulty seat", resets_from=at(1, 1)), at(3, 20, 10)
    openings = [event(2, start, n / 10, "open", story_id=1) for n in range(100_001)]
    resets = [event(2, start, n / 10 + 0.05, "reset") for n in range(99, 100_001, 100)]
    for events, first_number, visits, seats in [
        (openings[:-1] + resets, 100_000, 2200, []),
        (openings[-1:], -1, 2201, [dict(table_id=rotation.north, seat=2, days=1)]),
    ]:
        upload(rotation.token, events, first_number)
        report = rotation.report("03-02", "03-31")
        assert (report["visits"], report["left_out"]) == (visits, dict(stuck=0, excluded=0, out_of_hours=0))
        assert report["seats_to_check"] == seats


with running():
    for story in STORIES:
        call("POST", "/stories", {"title": f"story {story}", "length_seconds": 60})

    check_turning_resets_on()
    check_a_fault_among_resets()
