#!/usr/bin/env python3
"""Checks the reports and visit lists of a table whose first seat is stuck, for hours or for a month."""
import sys
import time
from concurrent.futures import ThreadPoolExecutor
from datetime import datetime, timedelta, timezone

sys.dont_write_bytecode = True
from service import Refused, add_table, call, exclude, put_hours, running, show

MONDAY = datetime(2025, 6, 2, tzinfo=timezone.utc)
WHALES = 1
NONE_LEFT_OUT = dict(stuck=0, excluded=0, out_of_hours=0)
READER = dict(seat=2, started_at="2025-06-02T10:00:00.000Z", ended_at="2025-06-02T10:00:45.000Z", taps=2,
              reset=False, stuck=False, left_out=None, readings=[dict(story_id=WHALES, seconds=45, percent=100)])


class Table:
    """The only table of a new gallery. It shows Whales, which seat 2 reads once on Monday."""

    def __init__(self, gallery):
        self.gallery_id = call("POST", "/galleries", {"name": gallery, "time_zone": "UTC"})["id"]
        self.id, self.token = add_table(self.gallery_id, "North", 2)
        show(self.id, MONDAY, {"center": WHALES})
        self.upload([dict(number=-1, seat=2, at=READER["started_at"], action="open", story_id=WHALES),
                     dict(number=-2, seat=2, at=READER["ended_at"], action="progress", story_id=WHALES, percent=100)])

    def upload(self, taps):
        assert call("POST", "/taps", {"taps": taps}, self.token) == {"added": len(taps), "repeated": 0}

    def keep_opening(self, numbers, step):
        """Seat 1 opens Whales at each of these numbers of steps from Monday's midnight."""
        def send(first):
            self.upload([dict(number=n, seat=1, at=(MONDAY + n * step).isoformat(), action="open", story_id=WHALES)
                         for n in numbers[first:first + 2000]])

        with ThreadPoolExecutor(4) as pool:
            list(pool.map(send, range(0, len(numbers), 2000)))

    def report(self, day="2025-06-02", day_kind=""):
        return call("GET", f"/galleries/{self.gallery_id}/report?from={day}&to={day}&day_kind={day_kind}")

    def visits(self, day="2025-06-02"):
        return call("GET", f"/tables/{self.id}/visits?day={day}")["visits"]


def check_stuck(table, ended_at, taps):
    """Seat 1's visit is pointed out, and only seat 2's is counted."""
    report = table.report()
    [whales] = report["stories"]
    assert (report["visits"], whales["visits"], whales["openings"]) == (1, 1, 1), report
    assert (whales["reading"]["completion_percent"], whales["reading"]["stay_percent"]) == (100, 75)

    stuck = dict(seat=1, started_at="2025-06-02T00:00:00.000Z", ended_at=ended_at, taps=taps)
    assert report["stuck_visits"] == [dict(stuck, table_id=table.id)]
    assert report["left_out"] == dict(NONE_LEFT_OUT, stuck=1)
    weekends = table.report(day_kind="weekend")
    assert (weekends["stuck_visits"], weekends["left_out"]) == ([], NONE_LEFT_OUT)
    assert table.visits() == [dict(stuck, reset=False, stuck=True, left_out="stuck", readings=[]), READER]
    assert table.visits("2025-06-03") == []

    # The baseline for 1 September begins on 4 June.
    for day, stuck_visits in [("2025-08-01", report["stuck_visits"]), ("2025-09-01", [])]:
        later = table.report(day)
        assert (later["visits"], later["stuck_visits"], later["left_out"]) == (0, stuck_visits, NONE_LEFT_OUT)


def check_the_limit():
    table, step = Table("Stuck for hours"), timedelta(milliseconds=100)
    table.keep_opening(range(100_000), step)
    report = table.report()
    assert (report["visits"], report["stories"][0]["openings"], report["stuck_visits"]) == (2, 2, [])
    assert [(visit["stuck"], len(visit["readings"])) for visit in table.visits()] == [(False, 100_000), (False, 1)]

    table.keep_opening([100_000], step)
    check_stuck(table, "2025-06-02T02:46:40.000Z", 100_001)


def check_the_first_reason():
    """A stuck visit that's also excluded and out of hours is left out as stuck, and still pointed out."""
    gallery_id = call("POST", "/galleries", {"name": "Stuck while shut", "time_zone": "Europe/London"})["id"]
    table_id, token = add_table(gallery_id, "North", 2)
    show(table_id, datetime(2025, 1, 1, tzinfo=timezone.utc), {"center": WHALES})
    midnight = MONDAY - timedelta(hours=1)

    def tap(seat, second, action, **fields):
        return dict(fields, seat=seat, at=(midnight + timedelta(seconds=second)).isoformat(), action=action)

    taps = [tap(1, 8 * 3600, "open", story_id=WHALES), tap(1, 8 * 3600 + 2, "close"),
            tap(1, 11 * 3600, "open", story_id=WHALES), tap(1, 11 * 3600 + 45, "progress", story_id=WHALES, percent=100)]
    taps += [tap(2, n / 10, "touch") for n in range(100_001)]
    for first in range(0, len(taps), 2000):
        batch = [dict(each, number=n) for n, each in enumerate(taps[first:first + 2000], first)]
        call("POST", "/taps", {"taps": batch}, token)
    put_hours(gallery_id, "2025-06-01", [("monday", "10:00", "17:00")])
    exclude(gallery_id, midnight, midnight + timedelta(days=1))

    report = call("GET", f"/galleries/{gallery_id}/report?from=2025-06-02&to=2025-06-02")
    assert (report["visits"], report["stories"]) == (0, [])
    assert report["left_out"] == dict(stuck=1, excluded=2, out_of_hours=0)
    assert [visit["seat"] for visit in report["stuck_visits"]] == [2]
    listed = call("GET", f"/tables/{table_id}/visits?day=2025-06-02")["visits"]
    assert [visit["left_out"] for visit in listed] == ["stuck", "excluded", "excluded"]


def report_and_list(name, events):
    """Uploads (seat, second of Monday, action) to a new gallery in London, numbered in that order."""
    gallery_id = call("POST", "/galleries", {"name": name, "time_zone": "Europe/London"})["id"]
    table_id, token = add_table(gallery_id, "North", 2)
    show(table_id, datetime(2025, 1, 1, tzinfo=timezone.utc), {"center": WHALES})
    sent = [dict(number=n, seat=seat, at=(MONDAY + timedelta(hours=-1, seconds=second)).isoformat(), action=action)
            for n, (seat, second, action) in enumerate(events)]
    for first in range(0, len(sent), 2000):
        call("POST", "/taps", {"taps": sent[first:first + 2000]}, token)
    return (call("GET", f"/galleries/{gallery_id}/report?from=2025-06-02&to=2025-06-02"),
            call("GET", f"/tables/{table_id}/visits?day=2025-06-02")["visits"])


def check_the_order_at_one_moment():
    """A stuck visit is listed in its turn among others that began on its seat at the same moment."""
    sizes = [2, 100_001, 1]
    events = [(1, 0, action) for size in sizes for action in ["touch"] * size + ["reset"]]
    _, listed = report_and_list("Stuck for a moment", events)
    assert [visit["taps"] for visit in listed] == sizes


def check_resets_at_the_limit():
    """A reset before the 100,001st tap keeps a seat from being stuck, and one after it ends the stuck visit."""
    touches = [(seat, n / 10, "touch") for seat in (1, 2) for n in range(100_001)]
    report, listed = report_and_list("Stuck until a reset", touches + [(1, 9999.95, "reset"), (2, 10_020, "reset")])
    assert [(visit["seat"], visit["taps"], visit["stuck"], visit["reset"]) for visit in listed] == [
        (1, 100_000, False, True), (2, 100_001, True, True), (1, 1, False, False)]
    [stuck] = report["stuck_visits"]
    assert (stuck["seat"], stuck["taps"]) == (2, 100_001)
    assert stuck["ended_at"] == listed[1]["ended_at"] == "2025-06-02T01:47:00.000Z"
    assert (report["visits"], report["left_out"]) == (2, dict(NONE_LEFT_OUT, stuck=1))


def check_a_slow_fault():
    """A touch each minute from January to April is one visit, which began before April's baseline."""
    gallery_id = call("POST", "/galleries", {"name": "Stuck for months", "time_zone": "UTC"})["id"]
    table_id, token = add_table(gallery_id, "North", 2)
    january, april, may = (datetime(2025, month, 1, tzinfo=timezone.utc) for month in (1, 4, 5))
    for day in range(120):
        taps = [dict(number=n, seat=1, at=(january + timedelta(minutes=n)).isoformat(), action="touch")
                for n in range(day * 1440, (day + 1) * 1440)]
        call("POST", "/taps", {"taps": taps}, token)

    def check_april():
        for day_kind, days in [("", 30), ("weekend", 8)]:
            report = call("GET", f"/galleries/{gallery_id}/report?from=2025-04-01&to=2025-04-30&day_kind={day_kind}")
            assert (report["visits"], report["stuck_visits"]) == (0, [])
            assert report["seats_to_check"] == [dict(table_id=table_id, seat=1, days=days)]

    check_april()
    exclude(gallery_id, april, may, table_id, 1)
    check_april()


def check_a_shorter_baseline():
    """A first reset takes an earlier stuck visit out of a report, even if that reset was excluded."""
    gallery_id = call("POST", "/galleries", {"name": "Stuck before resets", "time_zone": "UTC"})["id"]
    table_id, token = add_table(gallery_id, "North", 2)
    show(table_id, datetime(2025, 1, 1, tzinfo=timezone.utc), {"center": WHALES})
    taps = [dict(number=n, seat=1, at=(MONDAY + timedelta(seconds=n / 10)).isoformat(), action="touch")
            for n in range(100_001)]
    for first in range(0, len(taps), 2000):
        call("POST", "/taps", {"taps": taps[first:first + 2000]}, token)

    def reset_at_noon(day):
        at = MONDAY.replace(day=day, hour=12).isoformat()
        call("POST", "/taps", {"taps": [dict(number=-day, seat=2, at=at, action="reset")]}, token)

    def check(baseline_from, stuck_taps):
        report = call("GET", f"/galleries/{gallery_id}/report?from=2025-06-10&to=2025-06-10")
        assert (report["baseline_from"], report["left_out"]) == (baseline_from, NONE_LEFT_OUT)
        assert [visit["taps"] for visit in report["stuck_visits"]] == stuck_taps

    check("2025-03-13", [100_001])
    exclude(gallery_id, MONDAY.replace(day=5), MONDAY.replace(day=6))
    reset_at_noon(5)
    check("2025-06-05", [])
    reset_at_noon(1)
    check("2025-06-01", [100_001])


def check_a_crowd(table):
    """Asks for 32 lists at once, and uploads a tap meanwhile."""
    expected = table.visits()

    def status_of_list():
        try:
            assert table.visits() == expected
            return 200
        except Refused as refused:
            return refused.status

    with ThreadPoolExecutor(32) as pool:
        lists = [pool.submit(status_of_list) for _ in range(32)]
        time.sleep(0.2)
        table.upload([dict(number=-3, seat=2, at="2025-01-01T00:00:00Z", action="touch")])
        finished_first = sum(each.done() for each in lists)
    statuses = [each.result() for each in lists]
    assert set(statuses) - {503} == {200}, statuses

    # An upload that had queued behind the lists would come after at least 16, on 16 connections.
    assert finished_first < 8, f"the upload waited for {finished_first} lists"


with running():
    call("POST", "/stories", {"title": "Whales", "length_seconds": 60})

    month = Table("Stuck for a month")
    month.keep_opening(range(2_600_000), timedelta(seconds=1))
    check_stuck(month, "2025-07-02T02:13:19.000Z", 2_600_000)
    check_a_crowd(month)
    check_the_limit()
    check_the_first_reason()
    check_the_order_at_one_moment()
    check_resets_at_the_limit()
    check_a_slow_fault()
    check_a_shorter_baseline()
