"""Asks for the largest lists and reports that README.md allows, while a table uploads.

slow/run.sh runs it. The rows go in by psql, since there are millions.
"""
import itertools
import json
import time
import zlib
from collections import Counter
from concurrent.futures import ThreadPoolExecutor

from service import Refused, add_gallery, psql, running, send

MONDAY = "timestamptz '2025-06-02T00:00Z'"


def longest_upload(is_over):
    """Has another gallery's table send single taps, none of which may fail."""
    table = add_gallery(str(time.time())).add_table(seats=1)
    longest = 0
    for number in itertools.takewhile(lambda _: not is_over(), itertools.count()):
        began = time.monotonic()
        table.post_taps([dict(number=number, seat=1, at="2025-06-02T10:00:00Z", action="touch")])
        longest = max(longest, time.monotonic() - began)
        time.sleep(0.05)
    return longest


def ask(path, crowd):
    """Asks several times alone, and then in a crowd. Returns the answer, which has to be the same each time."""
    psql("analyze tap, layout, tile")
    began = time.monotonic()
    body = send("GET", path)
    print(f"{path}: {len(body) // 1_000_000} MB in {time.monotonic() - began:.1f} s")
    expected = zlib.crc32(body)

    def status():
        try:
            assert zlib.crc32(send("GET", path)) == expected
            return 200
        except Refused as refused:
            return refused.status

    alone = Counter(status() for _ in range(4))
    with ThreadPoolExecutor(crowd) as pool:
        asked = [pool.submit(status) for _ in range(crowd)]
        waited = longest_upload(lambda: all(each.done() for each in asked))
    together = Counter(each.result() for each in asked)
    print(f"  alone: {dict(alone)}, together: {dict(together)}, longest upload: {waited:.2f} s")
    assert set(alone) == {200} and set(together) - ({503} if "/visits" in path else set()) == {200}
    assert waited < 3
    return json.loads(body)


def check_most_readings():
    table = add_gallery("Most readings").add_table(seats=32)
    psql(f"""
        insert into tap (table_id, number, seat, at, action, story_id)
          select {table.id}, seat * 100000 + n, seat, {MONDAY} + n * interval '100ms', 'open', 1
          from generate_series(1, 32) seat, generate_series(0, 99999) n
        """)
    visits = ask(table.visits_path("2025-06-02"), crowd=32)["visits"]
    assert [len(visit["readings"]) for visit in visits] == [100_000] * 32


def check_most_visits():
    table = add_gallery("Most visits").add_table(seats=10)
    psql(f"""
        insert into tap (table_id, number, seat, at, action, story_id)
          select {table.id}, n, n / 2 % 10 + 1, {MONDAY} + n * interval '50ms',
            case when n % 2 = 0 then 'open' else 'reset' end, case when n % 2 = 0 then 1 end
          from generate_series(0, 2 * 864000 - 1) n
        """)
    visits = ask(table.visits_path("2025-06-02"), crowd=32)["visits"]
    assert [visit["seat"] for visit in visits] == list(range(1, 11)) * 86_400


def check_most_visits_and_readings():
    """The visits have three or four readings each, and the longest times and reason that a list can show."""
    table = add_gallery("Most visits and readings").add_table(seats=10)
    table.gallery.put_hours("2025-01-01", [])
    psql(f"""
        insert into tap (table_id, number, seat, at, action, story_id)
          select {table.id}, n, n / 5 % 10 + 1, {MONDAY} + n * interval '19999 microseconds',
            case when n % 5 < 4 then 'open' else 'reset' end, case when n % 5 < 4 then 3000 end
          from generate_series(0, 5 * 864000 - 1) n where n % 5 > 0 or n / 5 < 3200000 - 3 * 864000
        """)
    visits = ask(table.visits_path("2025-06-02"), crowd=8)["visits"]
    assert (len(visits), sum(len(visit["readings"]) for visit in visits)) == (864_000, 3_200_000)


def check_most_stories():
    """It draws 100 of the stories every 5 minutes from 10:00 to 16:55, and one of them is then opened."""
    table = add_gallery("Most stories").add_table(seats=2)
    psql(f"""
        insert into layout (table_id, starts_at)
          select {table.id}, timestamptz '2025-01-01T10:00Z' + day * interval '24h' + draw * interval '5m'
          from generate_series(0, 364) day, generate_series(0, 83) draw;
        insert into tile (layout_id, position, story_id)
          select layout.id, 'position ' || place, story_id
          from layout, unnest(array(select id from story order by hashint8(layout.id * 3000 + story.id) limit 100))
            with ordinality drawn (story_id, place)
          where table_id = {table.id};
        insert into tap (table_id, number, seat, at, action, story_id)
          select {table.id}, id, 1, starts_at + interval '5s', 'open', story_id
          from layout join tile on layout_id = id and position = 'position ' || id % 100 + 1 where table_id = {table.id}
        """)
    report = ask(table.gallery.report_path("2025-01-01", "2025-12-31"), crowd=12)
    assert (report["visits"], len(report["stories"])) == (30_660, 3000)


def check_most_of_the_rest():
    """One report has the longest visit, the most layouts in it, the most rules, and a very large collection."""
    gallery = add_gallery("Most of the rest")
    table = gallery.add_table(seats=64)
    periods = json.dumps([dict(on="monday", opens="00:00", closes="24:00")] * 50)
    psql(f"""
        insert into tap (table_id, number, seat, at, action, story_id)
          select {table.id}, n, 1, {MONDAY} + n * interval '1s', 'open', n % 100 + 1 from generate_series(0, 99999) n;
        insert into layout (table_id, starts_at)
          select {table.id}, {MONDAY} + n * interval '5s' from generate_series(0, 19999) n;
        insert into tile (layout_id, position, story_id)
          select id, 'position ' || place, (id + place) % 100 + 1
          from layout, generate_series(1, 100) place where table_id = {table.id} order by id;
        insert into exclusion (gallery_id, starts_at, ends_at, reason, table_id, seat)
          select {gallery.id}, {MONDAY} + n * interval '1s', {MONDAY} + (n + 1) * interval '1s', 'Cleaning', {table.id}, 2
          from generate_series(1, 1000000) n;
        insert into schedule select {gallery.id}, date '2025-12-31' - n, '{periods}' from generate_series(0, 36599) n;
        insert into holiday select date '2025-12-31' - n from generate_series(0, 3659) n;
        insert into story (title, length_seconds) select 'in store ' || n, 60 from generate_series(1, 500000) n
        """)
    report = ask(gallery.report_path("1925-01-01", "2025-12-31"), crowd=12)
    assert [(story["visits"], story["openings"]) for story in report["stories"]] == [(1, 1)] * 100


with running():
    psql("insert into story (title, length_seconds) select 'story ' || n, 60 from generate_series(1, 3000) n")
    failures = 0
    for check in [check_most_readings, check_most_visits, check_most_visits_and_readings, check_most_stories,
                  check_most_of_the_rest]:
        try:
            check()
        except AssertionError as error:
            print(f"{check.__name__}: FAILED {error}")
            failures += 1
    assert failures == 0
