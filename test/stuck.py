#!/usr/bin/env python3
"""Checks the reports and visit lists of a table whose first seat is stuck, for hours or for a month."""
import sys
import time
from concurrent.futures import ThreadPoolExecutor
from datetime import datetime, timedelta, timezone

sys.dont_write_bytecode = True
from service import Refused, add_gallery, add_story, event, running

MONDAY = datetime(2025, 6, 2, tzinfo=timezone.utc)
MONDAY_IN_LONDON = MONDAY - timedelta(hours=1)
TENTH = timedelta(milliseconds=100)
WHALES = 1
NONE_LEFT_OUT = dict(stuck=0, excluded=0, out_of_hours=0)
READER = dict(seat=2, started_at="2025-06-02T10:00:00.000Z", ended_at="2025-06-02T10:00:45.000Z", taps=2,
              reset=False, stuck=False, left_out=None, readings=[dict(story_id=WHALES, seconds=45, percent=100)])


def showing_whales(gallery_name, time_zone="UTC"):
    """Returns the only table of a new gallery."""
    table = add_gallery(gallery_name, time_zone).add_table()
    table.show(MONDAY.replace(month=1, day=1), {"center": WHALES})
    return table


def reader(seat, start):
    return [event(seat, start, "open", story_id=WHALES),
            event(seat, start + timedelta(seconds=45), "progress", story_id=WHALES, percent=100)]


def openings(turns, step):
    """Seat 1 opens Whales at each of these numbers of steps from Monday's midnight."""
    return (event(1, MONDAY + n * step, "open", story_id=WHALES) for n in turns)


def touches(seat, start, count=100_001, step=TENTH):
    return [event(seat, start + n * step, "touch") for n in range(count)]


def day_report(table, day="2025-06-02", day_kind=""):
    return table.gallery.report(day, day, day_kind)


def check_stuck(table, ended_at, taps):
    """Seat 1's visit is pointed out, and only seat 2's is counted."""
    report = day_report(table)
    [whales] = report["stories"]
    assert (report["visits"], whales["visits"], whales["openings"]) == (1, 1, 1), report
    assert (whales["reading"]["completion_percent"], whales["reading"]["stay_percent"]) == (100, 75)

    stuck = dict(seat=1, started_at="2025-06-02T00:00:00.000Z", ended_at=ended_at, taps=taps)
    assert report["stuck_visits"] == [dict(stuck, table_id=table.id)]
    assert report["left_out"] == dict(NONE_LEFT_OUT, stuck=1)
    weekends = day_report(table, day_kind="weekend")
    assert (weekends["stuck_visits"], weekends["left_out"]) == ([], NONE_LEFT_OUT)
    assert table.visits("2025-06-02") == [dict(stuck, reset=False, stuck=True, left_out="stuck", readings=[]), READER]
    assert table.visits("2025-06-03") == []

    # The baseline for 1 September begins on 4 June.
    for day, stuck_visits in [("2025-08-01", report["stuck_visits"]), ("2025-09-01", [])]:
        later = day_report(table, day)
        assert (later["visits"], later["stuck_visits"], later["left_out"]) == (0, stuck_visits, NONE_LEFT_OUT)


def check_the_limit():
    table = showing_whales("Stuck for hours")
    table.upload(reader(2, MONDAY.replace(hour=10)))
    table.upload(openings(range(100_000), TENTH))
    report = day_report(table)
    assert (report["visits"], report["stories"][0]["openings"], report["stuck_visits"]) == (2, 2, [])
    listed = table.visits("2025-06-02")
    assert [(visit["stuck"], len(visit["readings"])) for visit in listed] == [(False, 100_000), (False, 1)]

    table.upload(openings([100_000], TENTH))
    check_stuck(table, "2025-06-02T02:46:40.000Z", 100_001)


def check_the_first_reason():
    """A stuck visit that's also excluded and out of hours is left out as stuck, and still pointed out."""
    table, midnight = showing_whales("Stuck while shut", "Europe/London"), MONDAY_IN_LONDON
    eight = midnight + timedelta(hours=8)
    staff_check = [event(1, eight, "open", story_id=WHALES), event(1, eight + timedelta(seconds=2), "close")]
    table.upload(staff_check + reader(1, midnight + timedelta(hours=11)) + touches(2, midnight))
    table.gallery.put_hours("2025-06-01", [("monday", "10:00", "17:00")])
    table.gallery.exclude(midnight, midnight + timedelta(days=1))

    report = day_report(table)
    assert (report["visits"], report["stories"]) == (0, [])
    assert report["left_out"] == dict(stuck=1, excluded=2, out_of_hours=0)
    assert [visit["seat"] for visit in report["stuck_visits"]] == [2]
    assert [visit["left_out"] for visit in table.visits("2025-06-02")] == ["stuck", "excluded", "excluded"]


def check_the_order_at_one_moment():
    """A stuck visit is listed in its turn among others that began on its seat at the same moment."""
    table, sizes = showing_whales("Stuck for a moment", "Europe/London"), [2, 100_001, 1]
    table.upload(event(1, MONDAY_IN_LONDON, action) for size in sizes for action in ["touch"] * size + ["reset"])
    assert [visit["taps"] for visit in table.visits("2025-06-02")] == sizes


def check_resets_at_the_limit():
    """A reset before the 100,001st tap keeps a seat from being stuck, and one after it ends the stuck visit."""
    table, midnight = showing_whales("Stuck until a reset", "Europe/London"), MONDAY_IN_LONDON
    for seat, seconds in [(1, 9999.95), (2, 10_020)]:
        table.upload(touches(seat, midnight) + [event(seat, midnight + timedelta(seconds=seconds), "reset")])

    report, listed = day_report(table), table.visits("2025-06-02")
    assert [(visit["seat"], visit["taps"], visit["stuck"], visit["reset"]) for visit in listed] == [
        (1, 100_000, False, True), (2, 100_001, True, True), (1, 1, False, False)]
    [stuck] = report["stuck_visits"]
    assert (stuck["seat"], stuck["taps"]) == (2, 100_001)
    assert stuck["ended_at"] == listed[1]["ended_at"] == "2025-06-02T01:47:00.000Z"
    assert (report["visits"], report["left_out"]) == (2, dict(NONE_LEFT_OUT, stuck=1))


def check_a_slow_fault():
    """A touch each minute from January to April is one visit, which began before April's baseline."""
    table = showing_whales("Stuck for months")
    january, april, may = (datetime(2025, month, 1, tzinfo=timezone.utc) for month in (1, 4, 5))
    table.upload(touches(1, january, count=120 * 1440, step=timedelta(minutes=1)))

    def check_april():
        for day_kind, days in [("", 30), ("weekend", 8)]:
            report = table.gallery.report("2025-04-01", "2025-04-30", day_kind)
            assert (report["visits"], report["stuck_visits"]) == (0, [])
            assert report["seats_to_check"] == [dict(table_id=table.id, seat=1, days=days)]

    check_april()
    table.gallery.exclude(april, may, table.id, 1)
    check_april()


def check_a_shorter_baseline():
    """A first reset takes an earlier stuck visit out of a report, even if that reset was excluded."""
    table = showing_whales("Stuck before resets")
    table.upload(touches(1, MONDAY))

    def check(baseline_from, stuck_taps):
        report = day_report(table, "2025-06-10")
        assert (report["baseline_from"], report["left_out"]) == (baseline_from, NONE_LEFT_OUT)
        assert [visit["taps"] for visit in report["stuck_visits"]] == stuck_taps

    check("2025-03-13", [100_001])
    table.gallery.exclude(MONDAY.replace(day=5), MONDAY.replace(day=6))
    table.upload([event(2, MONDAY.replace(day=5, hour=12), "reset")])
    check("2025-06-05", [])
    table.upload([event(2, MONDAY.replace(day=1, hour=12), "reset")])
    check("2025-06-01", [100_001])


def check_a_crowd(table):
    """Asks for 32 lists at once, and uploads a tap meanwhile."""
    expected = table.visits("2025-06-02")

    def status_of_list():
        try:
            assert table.visits("2025-06-02") == expected
            return 200
        except Refused as refused:
            return refused.status

    with ThreadPoolExecutor(32) as pool:
        lists = [pool.submit(status_of_list) for _ in range(32)]
        time.sleep(0.2)
        table.upload([event(2, MONDAY.replace(month=1, day=1), "touch")])
        finished_first = sum(each.done() for each in lists)
    statuses = [each.result() for each in lists]
    assert set(statuses) - {503} == {200}, statuses

    # An upload that had queued behind the lists would come after at least 16, on 16 connections.
    assert finished_first < 8, f"the upload waited for {finished_first} lists"


with running():
    add_story("Whales", 60)

    month = showing_whales("Stuck for a month")
    month.upload(reader(2, MONDAY.replace(hour=10)))
    month.upload(openings(range(2_600_000), timedelta(seconds=1)))
    check_stuck(month, "2025-07-02T02:13:19.000Z", 2_600_000)
    check_a_crowd(month)
    check_the_limit()
    check_the_first_reason()
    check_the_order_at_one_moment()
    check_resets_at_the_limit()
    check_a_slow_fault()
    check_a_shorter_baseline()
