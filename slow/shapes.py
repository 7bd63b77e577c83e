"""Reports on tables with every mix of how often they're tapped and how often their tiles move.

slow/run.sh runs it. The rows go in by psql, since there are millions.
"""
import itertools
import time

from service import add_gallery, add_story, psql, running

DAYS = 14
SECONDS = DAYS * 86_400
START = "timestamptz '2025-01-02T00:00Z'"

# With taps under 90 seconds apart, all of the days are one visit. At under 13, it's stuck.
SECONDS_BETWEEN_TAPS = [1, 13, 80, 90, 3600]
SECONDS_BETWEEN_LAYOUTS = [60, 3600, SECONDS]
TILES = [2, 100]


def fill(table_id, tap_step, layout_step, tiles):
    """Each tap opens story 1, and each layout moves the stories along by one."""
    psql(f"""
        insert into tap (table_id, number, seat, at, action, story_id)
          select {table_id}, s, 1, {START} + s * interval '1s', 'open', 1
          from generate_series(0, {SECONDS - 1}, {tap_step}) s;
        insert into layout (table_id, starts_at)
          select {table_id}, {START} + s * interval '1s' from generate_series(0, {SECONDS - 1}, {layout_step}) s;
        insert into tile (layout_id, position, story_id)
          select id, 'position ' || p, (id + p) % {tiles} + 1
          from layout, generate_series(1, {tiles}) p where table_id = {table_id} order by id;
        analyze tap, layout, tile
        """)


def check(name, tap_step, layout_step, tiles):
    gallery = add_gallery(name)
    fill(gallery.add_table(seats=1).id, tap_step, layout_step, tiles)

    began = time.monotonic()
    report = gallery.report("2025-01-01")
    print(f"{name}: {time.monotonic() - began:.1f} s")

    if tap_step == 1:
        assert [visit["taps"] for visit in report["stuck_visits"]] == [SECONDS]
        assert (report["visits"], report["off_display_openings"], report["stories"]) == (0, 0, [])
        return

    visits = 1 if tap_step < 90 else SECONDS // tap_step
    assert (report["visits"], report["off_display_openings"]) == (visits, 0)
    found = {story["story_id"]: (story["visits"], story["openings"]) for story in report["stories"]}
    assert found == {story: (visits, visits if story == 1 else 0) for story in range(1, tiles + 1)}


def check_a_new_table():
    """A report is about as fast before Postgres has analyzed a table's taps as it is afterward."""
    def add_touches(name, count):
        gallery = add_gallery(name)
        psql(f"""
            insert into tap (table_id, number, seat, at, action)
              select {gallery.add_table(seats=1).id}, s, 1, {START} + s * interval '1s', 'touch'
              from generate_series(1, {count}) s
            """)
        return gallery

    def seconds_for_report(gallery):
        began = time.monotonic()
        assert len(gallery.report("2025-01-01")["stuck_visits"]) == 1
        return time.monotonic() - began

    # At this size the index by seat is a level deeper than the primary key's, and so seems to cost more.
    psql("alter table tap set (autovacuum_enabled = false)")
    add_touches("old", 6_500_000)
    psql("analyze tap")
    new = add_touches("new", 400_000)
    before = seconds_for_report(new)
    psql("analyze tap; alter table tap reset (autovacuum_enabled)")
    after = seconds_for_report(new)
    print(f"a new table: {before:.1f} s, and {after:.1f} s once it's analyzed")
    assert before < 3 * after + 1


with running():
    check_a_new_table()
    for story in range(max(TILES)):
        add_story(f"story {story}", 30)

    failures = 0
    for shape in itertools.product(SECONDS_BETWEEN_TAPS, SECONDS_BETWEEN_LAYOUTS, TILES):
        name = "a tap every {} s, and a layout every {} s with {} tiles".format(*shape)
        try:
            check(name, *shape)
        except AssertionError as error:
            print(f"{name}: FAILED {error}")
            failures += 1
    assert failures == 0
