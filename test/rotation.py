#!/usr/bin/env python3
"""Reports on four equal stories that rotate through four positions, from January to March."""
import sys
from datetime import datetime, timedelta, timezone

sys.dont_write_bytecode = True
from service import add_gallery, add_story, event, running

STORIES = [1, 2, 3, 4]
SECOND = timedelta(seconds=1)


def at(month, day, hour=0):
    return datetime(2025, month, day, hour, tzinfo=timezone.utc)


class Rotation:
    """Each day ten groups take seat 1. A group is four readers, 70 seconds apart, one for each story."""

    def __init__(self, name, resets_from):
        self.gallery = add_gallery(name)
        self.north = self.gallery.add_table()
        events = []
        for day in range(90):
            midnight = at(1, 1) + timedelta(days=day)
            self.north.show(midnight, {f"position {(story + day) % 4}": story for story in STORIES})
            for group in range(10):
                for turn, story in enumerate(STORIES):
                    start = midnight + timedelta(hours=10, minutes=30 * group, seconds=70 * turn)
                    events += [event(1, start, "open", story_id=story),
                               event(1, start + 44 * SECOND, "progress", story_id=story, percent=100),
                               event(1, start + 45 * SECOND, "close")]
                    if midnight >= resets_from:
                        events.append(event(1, start + 50 * SECOND, "reset"))
        self.north.upload(events)

    def check(self, first, last, baseline_from, visits, pull=100):
        report = self.gallery.report(f"2025-{first}", f"2025-{last}")
        found = [(story["pull_percent"], story["verdict"]) for story in report["stories"]]
        assert found == [(pull, "unremarkable")] * 4, found
        assert (report["baseline_from"], report["visits"]) == (baseline_from, visits)


def check_turning_resets_on():
    rotation = Rotation("Resets from March", resets_from=at(3, 2))
    rotation.check("03-02", "03-31", "2025-03-02", 1200)
    rotation.check("03-17", "03-31", "2025-03-02", 600)
    rotation.check("02-15", "03-16", "2025-02-15", 750, pull=99)
    rotation.check("01-31", "03-01", "2024-12-02", 300)

    # A second table sends only a reset, first in another gallery and then in this one.
    for gallery, baseline_from in [(add_gallery("Another"), "2025-03-02"), (rotation.gallery, "2025-03-10")]:
        gallery.add_table("South").upload([event(1, at(3, 10, 12), "reset")])
        rotation.check("03-17", "03-31", baseline_from, 600)
        rotation.check("03-05", "03-09", "2025-03-02", 200)


def check_a_fault_among_resets():
    """Its resets keep seat 2 from being stuck, so its visits count."""
    rotation, start = Rotation("Faulty seat", resets_from=at(1, 1)), at(3, 20, 10)
    openings = [event(2, start + n / 10 * SECOND, "open", story_id=1) for n in range(100_001)]
    resets = [event(2, start + (n / 10 + 0.05) * SECOND, "reset") for n in range(99, 100_001, 100)]
    for events, visits, seats in [
        (openings[:-1] + resets, 2200, []),
        (openings[-1:], 2201, [dict(table_id=rotation.north.id, seat=2, days=1)]),
    ]:
        rotation.north.upload(events)
        report = rotation.gallery.report("2025-03-02", "2025-03-31")
        assert (report["visits"], report["left_out"]) == (visits, dict(stuck=0, excluded=0, out_of_hours=0))
        assert report["seats_to_check"] == seats


with running():
    for story in STORIES:
        add_story(f"story {story}", 60)

    check_turning_resets_on()
    check_a_fault_among_resets()
