#!/usr/bin/env python3
"""Compares the built program's visits and reports with a slow, plain model of README.md's rules.

The taps are random and untidy: they cross midnights, clock changes and changes of layout, and
several clients upload them at once, out of order and more than once. Times are in microseconds.
Each gallery is checked twice, the second time with random opening hours and exclusions, and with
resets from its first table.

Set SEEDS to try others, as in SEEDS="7 8 9".
"""
import os
import random
import sys
from collections import Counter, defaultdict
from concurrent.futures import ThreadPoolExecutor
from dataclasses import dataclass
from datetime import date, datetime, timedelta, timezone
from fractions import Fraction
from math import floor

sys.dont_write_bytecode = True
from service import add_gallery, add_story, call, running

SEEDS = os.environ.get("SEEDS", "1 2").split()
SECOND = 1_000_000
HOUR = 3600 * SECOND
DAY = 24 * HOUR
EPOCH = datetime(1970, 1, 1, tzinfo=timezone.utc)
HOLIDAYS = [date(2025, 3, 28), date(2010, 11, 7), date(2010, 9, 6), date(2018, 11, 2)]
LENGTHS = {1: 10, 2: 30, 3: 60, 4: 120, 5: 20, 6: 45}
APPEAL = [8, 1, 8, 3, 2, 0.05]
MAX_TAPS = 100_000
KINDS = ["weekday", "weekend", "holiday"]
WEEK = ["monday", "tuesday", "wednesday", "thursday", "friday", "saturday", "sunday"]
REASONS = ["stuck", "excluded", "out_of_hours"]


def micros(text):
    return (datetime.fromisoformat(text.replace("Z", "+00:00")) - EPOCH) // timedelta(microseconds=1)


def moment(at):
    return EPOCH + timedelta(microseconds=at)


@dataclass
class Gallery:
    zone: str
    clocks_change: str
    hours_ahead: tuple  # of UTC, before and after the change
    start: str
    days: int
    idle_seconds: int
    pauses: list  # between taps, besides those at the edge of the idle gap
    seats: list  # of each table
    has_bursts: bool = False
    sticks: bool = False

    def clock_at(self, at):
        return moment(at) + timedelta(hours=self.hours_ahead[at >= micros(self.clocks_change)])

    def day_of(self, at):
        # A day that has begun goes on, even if the clocks go back over midnight.
        return max(self.clock_at(at), self.clock_at(min(at, micros(self.clocks_change) - 1))).date()


GALLERIES = [
    # A busy week, with enough visits for every verdict.
    Gallery("Europe/Paris", "2025-03-30T01:00Z", (1, 2), "2025-03-27T00:00Z", 6, 60,
            [n * SECOND for n in (0, 1, 5, 10, 20, 30, 40, 900)], [2, 1]),
    # The longest idle gap, over more days than a baseline has. The clocks go back over midnight.
    Gallery("America/St_Johns", "2010-11-07T02:31Z", (-2.5, -3.5), "2010-07-20T00:00Z", 120, 3600,
            [0, 1, 7_654_321, HOUR // 3, HOUR // 2, 9 * HOUR], [3, 1]),
    # The shortest, with several pages of taps around each midnight. The clocks skip one of those.
    Gallery("America/Sao_Paulo", "2018-11-04T03:00Z", (-3, -2), "2018-11-02T12:00Z", 3, 1,
            [0, 0, 1, 999, 333_333, HOUR // 2], [2], has_bursts=True),
    # Each seat is stuck once, for a moment or for weeks.
    Gallery("Europe/Rome", "2025-03-30T01:00Z", (1, 2), "2024-12-25T00:00Z", 100, 90,
            [SECOND, 20 * SECOND, 9 * HOUR], [2, 1], sticks=True),
    # On many days a seat only just fails to rest for an hour. The clocks go back over midnight.
    Gallery("America/Goose_Bay", "2010-11-07T03:01Z", (-3, -4), "2010-10-26T00:00Z", 16, 3600,
            [HOUR // 2] * 15 + [HOUR - 1] * 25, [2, 2]),
]


def kind_of(day):
    return "holiday" if day in HOLIDAYS else "weekend" if day.weekday() >= 5 else "weekday"


def random_times(rng, gallery, seat):
    """Returns one seat's times, in order. Some are at the very edges of a day."""
    start, idle = micros(gallery.start), gallery.idle_seconds * SECOND
    end = start + gallery.days * DAY
    times = [start]
    while times[-1] < end:
        times.append(times[-1] + rng.choice(gallery.pauses + [idle - 1, idle - 1, idle]))
    for midnight in range(start, end, HOUR // 2):
        if gallery.day_of(midnight - 1) == gallery.day_of(midnight):
            continue
        times += [midnight + offset for offset in rng.sample([-idle, 1 - idle, -1, 0, 1], 2)]
        if gallery.has_bursts and seat == 1:
            # Many share a moment, so a page of 2,000 ends among those.
            times += [midnight + rng.randrange(-30, 30) * idle // 2 for _ in range(4500)]
    if gallery.sticks:
        # Seats often stick at the same moment, on a day that the last days' baselines may not reach.
        stuck_at = start + rng.choice([3 * DAY, 3 * DAY, rng.randrange(gallery.days - 25) * DAY + 23 * HOUR - 1])
        step = rng.choice([0, SECOND // 10, 20 * SECOND])
        times += [stuck_at + i * step for i in range(MAX_TAPS + rng.choice([1, rng.randrange(2, 4000)]))]
    return sorted(times)


def random_taps(rng, gallery, seats):
    taps = []
    for seat in range(1, seats + 1):
        story = 1
        for at in random_times(rng, gallery, seat):
            action = rng.choice(["open", "open", "progress", "progress", "progress", "touch", "close"])
            if taps and taps[-1]["action"] == "open" and story == 5:
                action = "progress"  # This story is seldom opened, but its readers finish it.
            tap = {"seat": seat, "at": at, "action": action}
            if action == "open" or rng.random() < 0.05:
                story = rng.choices(list(LENGTHS), APPEAL)[0]
            if action in ("open", "progress"):
                tap["story_id"] = story
            if action == "progress":
                tap["percent"] = rng.choice([100] if story in (2, 5) else [0, 30, 99, 100])
            taps.append(tap)

    # Numbers only have to differ, so they don't follow the times. The odd ones are left for resets.
    return [dict(tap, number=2 * number) for tap, number in zip(taps, rng.sample(range(-99, len(taps)), len(taps)))]


def random_resets(rng, gallery, taps, visits):
    """Each comes near a tap, often a visit's last. Some share its moment, or are at the edge of its idle gap."""
    idle = gallery.idle_seconds * SECOND
    near = [rng.choice([visit[-1], rng.choice(visit[:50])]) for visit in rng.choices(visits, k=500)]
    near += [tap for visit in visits for tap in visit[-2:]
             if is_stuck(visit) or gallery.day_of(visit[0]["at"]) != gallery.day_of(tap["at"] + idle)]
    return [dict(number=number, seat=tap["seat"], action="reset",
                 at=tap["at"] + rng.choice([-1, 0, 0, 1, rng.randrange(idle), idle - 1, idle]))
            for tap, number in zip(near, rng.sample(range(-99, 2 * len(taps), 2), len(near)))]


def random_layouts(rng, gallery, taps):
    """Half of them start within a microsecond of a tap."""
    start = micros(gallery.start)
    starts = rng.sample(range(start + HOUR, start + gallery.days * DAY), 75)
    starts += [tap["at"] + rng.choice([-1, 0, 1]) for tap in rng.sample(taps, 75)]
    layouts = {}
    for at in starts:
        positions = rng.sample(["center", "left", "right", "corner"], rng.choice([0, 3, 4, 4, 4]))
        layouts[at] = dict(zip(positions, rng.sample(list(LENGTHS), len(positions))))
    return layouts


def random_schedules(rng, gallery, days, visits):
    """Returns each first day's periods. Many open or close in the minute that a visit began, or the next."""
    def edge():
        at = rng.choice(visits)[0]["at"] + rng.choice([0, 60 * SECOND, rng.randrange(DAY)])
        return rng.choice([f"{gallery.clock_at(at):%H:%M}"] * 4 + ["00:00", "24:00"])

    def periods():
        names = WEEK + rng.choice([[], ["holiday"]])
        drawn = [(rng.choice(names), *sorted([edge(), edge()])) for _ in range(rng.choice([0, 12, 12, 25, 25, 50]))]
        return [(on, opens, closes) for on, opens, closes in drawn if opens < closes]

    return {day: periods() for day in rng.sample(days, 3 + len(days) // 20)}


def random_exclusions(rng, gallery, tables):
    """Each begins or ends within a microsecond of a visit's first or last tap."""
    exclusions = []
    for _ in range(100):
        table_id, visits = rng.choice(list(tables.items()))
        visit = rng.choice(visits)
        edge = visit[rng.choice([0, -1])]["at"] + rng.choice([-1, 0, 1])
        other = edge + rng.choice([-1, 1]) * rng.choice([1, SECOND, HOUR // 10, gallery.days * DAY // 50])
        place = rng.choice([(None, None), (table_id, None), (table_id, visit[0]["seat"])])
        exclusions.append((min(edge, other), max(edge, other), *place))
    return list(dict.fromkeys(exclusions))


class Visit(list):
    """Its taps."""
    reset_at = None

    def ended_at(self):
        return self[-1]["at"] if self.reset_at is None else self.reset_at


def visits_of(events, idle):
    visits, before = [], None
    for event in sorted(events, key=lambda event: (event["seat"], event["at"], event["number"])):
        is_going_on = (before and before["action"] != "reset" and before["seat"] == event["seat"]
                       and event["at"] - before["at"] < idle)
        if event["action"] == "reset":
            if is_going_on:
                visits[-1].reset_at = event["at"]
        elif is_going_on:
            visits[-1].append(event)
        else:
            visits.append(Visit([event]))
        before = event
    return visits


def is_stuck(visit):
    return len(visit) > MAX_TAPS


def days_to_check(gallery, table_id, taps):
    """Yields a table, a seat and a day for each day on which that seat looks faulty."""
    times = defaultdict(list)
    for tap in sorted(taps, key=lambda tap: tap["at"]):
        times[tap["seat"], gallery.day_of(tap["at"])].append(tap["at"])
    for (seat, day), own in times.items():
        rested = (gallery.day_of(own[0] - HOUR) == day or gallery.day_of(own[-1] + HOUR - 1) == day
                  or any(after - before >= HOUR for before, after in zip(own, own[1:])))
        if len(own) > MAX_TAPS or not rested:
            yield table_id, seat, day


def is_excluded(table_id, visit, exclusions):
    return any(table in (None, table_id) and seat in (None, visit[0]["seat"])
               and visit[0]["at"] < until and visit[-1]["at"] >= start
               for start, until, table, seat in exclusions)


def is_in_hours(gallery, visit, schedules):
    day, clock = gallery.day_of(visit[0]["at"]), f"{gallery.clock_at(visit[0]['at']):%H:%M}"
    begun = [starts_on for starts_on in schedules if starts_on <= day]
    if not begun:
        return True
    periods = schedules[max(begun)]
    name = "holiday" if day in HOLIDAYS and any(on == "holiday" for on, _, _ in periods) else WEEK[day.weekday()]
    return any(on == name and opens <= clock < closes for on, opens, closes in periods)


def reason_for(gallery, table_id, visit, schedules, exclusions):
    return ("stuck" if is_stuck(visit)
            else "excluded" if is_excluded(table_id, visit, exclusions)
            else None if is_in_hours(gallery, visit, schedules) else "out_of_hours")


def readings_of(visit):
    """Yields each opening's story, time, length and furthest point."""
    for i, opening in enumerate(visit):
        if opening["action"] != "open":
            continue
        story, end, percent = opening["story_id"], opening["at"], 0
        for tap in visit[i + 1:]:
            end = tap["at"]
            if tap["action"] in ("open", "close") or tap.get("story_id", story) != story:
                break
            percent = max(percent, tap.get("percent", 0))
        yield story, opening["at"], end - opening["at"], percent


def positions_at(layouts, at):
    begun = [start for start in layouts if start <= at]
    return {story: position for position, story in layouts[max(begun)].items()} if begun else {}


def facts_of(gallery, visit, layouts):
    """Returns the visit's day, its openings off display, and a row for each story on display."""
    first, last = visit[0]["at"], visit[-1]["at"]
    rows, off_display = {}, 0
    for at in [first] + sorted(start for start in layouts if first < start <= last):
        for story, position in positions_at(layouts, at).items():
            rows.setdefault(story, dict(story=story, position=position, opened=False, time=0, percent=0))
    for story, at, time, percent in readings_of(visit):
        position = positions_at(layouts, at).get(story)
        if position is None:
            off_display += 1
            continue
        row = rows[story]
        if not row["opened"]:
            row.update(opened=True, position=position)
        row.update(time=row["time"] + time, percent=max(row["percent"], percent))
    day = gallery.day_of(first)
    return day, off_display, [dict(row, day=day, kind=kind_of(day)) for row in rows.values()]


def reading_figures(readers, length):
    if not readers:
        return None
    count = len(readers)
    completion = 100 * sum(row["percent"] == 100 for row in readers) // count
    stay = 100 * sum(min(row["time"], length * SECOND) for row in readers) // (length * SECOND * count)
    return dict(
        mean_seconds=float(round(Fraction(sum(row["time"] for row in readers), count * SECOND), 2)),
        mean_progress_percent=sum(row["percent"] for row in readers) // count,
        completion_percent=completion,
        stay_percent=stay,
        hold_percent=(completion + stay) // 2,
    )


def story_figures(story, own, baseline):
    by_slot = defaultdict(list)
    for row in own:
        by_slot[row["position"], KINDS.index(row["kind"])].append(row["opened"])
    tiles, compared, expected = [], [], 0
    for (position, kind), opened in sorted(by_slot.items()):
        others = [row["opened"] for row in baseline
                  if row["story"] != story and (row["position"], row["kind"]) == (position, KINDS[kind])]
        usual = Fraction(10**6 * len(opened) * sum(others) // len(others), 10**6) if len(others) >= 30 else None
        if usual is not None:
            compared += opened
            expected += usual
        tiles.append(dict(position=position, day_kind=KINDS[kind], visits=len(opened), openings=sum(opened),
                          expected_openings=None if usual is None else float(round(usual, 2))))

    readers = [row for row in own if row["opened"]]
    reading = reading_figures(readers, LENGTHS[story])
    pull = floor(Fraction(100 * sum(compared)) / max(expected, 1)) if len(compared) >= 30 else None
    if pull == 0 and expected < 1:
        pull = 100
    attention = None
    if len(own) < 30:
        verdict = "too_few_visits"
    elif pull is None:
        verdict = "no_baseline"
    elif len(readers) < 10:
        verdict = "too_few_readers"
    elif sum(compared) < 10 and expected < 10:
        verdict, pull = "no_baseline", None
    else:
        hold = reading["hold_percent"]
        attention = pull * hold // 100
        verdict = ("overlooked" if pull <= 80 and hold >= 60
                   else "loses_readers" if pull >= 120 and hold <= 40 else "unremarkable")
    return dict(story_id=story, title=f"story {story}", verdict=verdict, attention=attention,
                pull_percent=pull, visits=len(own), openings=len(readers), reading=reading, tiles=tiles)


def check_report(real_gallery, facts, stuck, left_out, faulty, first_reset_days, first, last, kind):
    """Returns the verdicts."""
    baseline_from = min(first, max([last - timedelta(days=89)] + [day for day in first_reset_days if day <= last]))

    def is_wanted(day):
        return baseline_from <= day <= last and kind in ("", kind_of(day))

    facts = [fact for fact in facts if is_wanted(fact[0])]
    baseline = [row for _, _, rows in facts for row in rows]
    stories = [story_figures(story, own, baseline) for story in LENGTHS
               if (own := [row for row in baseline if row["story"] == story and row["day"] >= first])]
    scores = [story["attention"] for story in stories if story["attention"] is not None]
    for story in stories:
        score = story["attention"]
        story["rank"] = None if score is None else 1 + sum(other > score for other in scores)
    stories.sort(key=lambda story: (story["rank"] or 999, story["story_id"]))

    report = real_gallery.report(first, last, kind)
    assert report["stories"] == stories, (first, last, kind, report["stories"], stories)
    assert report["baseline_from"] == str(baseline_from)
    assert report["visits"] == sum(day >= first for day, _, _ in facts)
    assert report["left_out"] == {reason: sum(is_wanted(day) and day >= first for day in left_out[reason])
                                  for reason in REASONS}
    assert report["off_display_openings"] == sum(count for day, count, _ in facts if day >= first)
    assert [(micros(visit["started_at"]), visit["table_id"], visit["seat"], micros(visit["ended_at"]), visit["taps"])
            for visit in report["stuck_visits"]] == sorted(visit for day, visit in stuck if is_wanted(day))
    to_check = Counter((table_id, seat) for table_id, seat, day in faulty if is_wanted(day) and day >= first)
    assert report["seats_to_check"] == [dict(table_id=table_id, seat=seat, days=days)
                                        for (table_id, seat), days in sorted(to_check.items())]
    for verdict in ("overlooked", "loses_readers"):
        assert report[verdict] == [story["title"] for story in stories if story["verdict"] == verdict]
    return [story["verdict"] for story in stories]


def check_visits(table, visits, day):
    """Takes each of the day's visits with why it's left out, and returns how many taps they have."""
    expected = [
        (visit[0]["at"], visit[0]["seat"], visit.ended_at(), len(visit), visit.reset_at is not None, is_stuck(visit), reason,
         [dict(story_id=story, seconds=time / SECOND, percent=percent)
          for story, _, time, percent in ([] if is_stuck(visit) else readings_of(visit))])
        for visit, reason in visits
    ]
    expected.sort(key=lambda visit: visit[:2])  # A seat's that began together stay as they happened.
    found = [(micros(visit["started_at"]), visit["seat"], micros(visit["ended_at"]), visit["taps"],
              visit["reset"], visit["stuck"], visit["left_out"], visit["readings"])
             for visit in table.visits(day)]
    assert found == expected, (table.id, day, [pair for pair in zip(found, expected) if pair[0] != pair[1]][:1])
    return sum(visit[3] for visit in found)


def upload_untidily(rng, table, taps):
    sent = [dict(tap, at=moment(tap["at"]).isoformat()) for tap in taps + rng.sample(taps, 500)]
    rng.shuffle(sent)
    batches = [sent[i:i + 700] for i in range(0, len(sent), 700)]
    with ThreadPoolExecutor(3) as pool:
        receipts = list(pool.map(table.post_taps, batches))
    assert sum(receipt["added"] for receipt in receipts) == len(taps)


def check_gallery(seed, gallery):
    """Fills a new gallery, beside those that are there already. Returns the verdicts in its reports."""
    name = f"{gallery.zone} with seed {seed}"
    print(name)
    rng = random.Random(name)
    real_gallery = add_gallery(name, gallery.zone, idle_seconds=gallery.idle_seconds)
    days = [moment(micros(gallery.start)).date() + timedelta(days=n) for n in range(-1, gallery.days + 2)]

    tables, layouts, real_tables, sent = {}, {}, {}, {}
    for number, seats in enumerate(gallery.seats):
        table = real_gallery.add_table(f"table {number}", seats)
        taps = random_taps(rng, gallery, seats)
        layouts[table.id] = random_layouts(rng, gallery, taps)
        upload_untidily(rng, table, taps)
        for at, tiles in layouts[table.id].items():
            table.show(moment(at), tiles)
        tables[table.id] = visits_of(taps, gallery.idle_seconds * SECOND)
        real_tables[table.id], sent[table.id] = table, taps

    faulty = [found for table_id, taps in sent.items() for found in days_to_check(gallery, table_id, taps)]
    print(f"  Seats look faulty on {len(faulty)} days in all")

    # The last days include the clock change. In a long gallery, their baselines leave out the first.
    runs = [(days[0], days[-1])] + [sorted(rng.sample(days, 2)) for _ in range(3)]
    step = 4 if gallery.sticks else 1  # Each report on stuck seats reads 300,000 taps.
    runs += [(day, day) for day in days[-13::step]]

    def check(runs, schedules, exclusions, first_reset_days):
        facts, stuck, left_out = [], [], defaultdict(list)
        for table_id, visits in tables.items():
            by_day = defaultdict(list)
            for visit in visits:
                day = gallery.day_of(visit[0]["at"])
                reason = reason_for(gallery, table_id, visit, schedules, exclusions)
                by_day[day].append((visit, reason))
                if is_stuck(visit):
                    stuck.append((day, (visit[0]["at"], table_id, visit[0]["seat"], visit.ended_at(), len(visit))))
                if reason:
                    left_out[reason].append(day)
                else:
                    facts.append(facts_of(gallery, visit, layouts[table_id]))
            assert sum(check_visits(real_tables[table_id], by_day[day], day) for day in days) == len(sent[table_id])
        print(f"  {len(facts)} visits count, and these are left out:", {reason: len(left_out[reason]) for reason in REASONS})
        with ThreadPoolExecutor(3) as pool:
            reports = [pool.submit(check_report, real_gallery, facts, stuck, left_out, faulty, first_reset_days, first, last, kind)
                       for first, last in runs for kind in [""] + KINDS]
        return [verdict for report in reports for verdict in report.result()]

    verdicts = check(runs, {}, [], [])

    first_table = min(tables)
    resets = random_resets(rng, gallery, sent[first_table], tables[first_table])
    upload_untidily(rng, real_tables[first_table], resets)
    tables[first_table] = visits_of(sent[first_table] + resets, gallery.idle_seconds * SECOND)

    schedules = random_schedules(rng, gallery, days, [visit for visits in tables.values() for visit in visits])
    exclusions = random_exclusions(rng, gallery, tables)
    for starts_on, periods in schedules.items():
        real_gallery.put_hours(starts_on, periods)
    for start, until, table_id, seat in exclusions:
        real_gallery.exclude(moment(start), moment(until), table_id, seat)
    return verdicts + check(runs[::4], schedules, exclusions, [gallery.day_of(min(reset["at"] for reset in resets))])


with running():
    for holiday in HOLIDAYS:
        call("PUT", f"/holidays/{holiday}")
    for story, length in LENGTHS.items():
        add_story(f"story {story}", length)

    verdicts = Counter(verdict for seed in SEEDS for gallery in GALLERIES for verdict in check_gallery(seed, gallery))
    print(dict(verdicts))
    assert len(verdicts) == 6, "some verdict was never given"
