import keys
import tasks
import server/scenarios
import ./scenes {
  add_gallery, add_story, add_table, admin, listed_visits, open, progress, touch, visit_list,
  with_server,
}
import ./taps

with scenarios
with Keys, KeyChecks = scenes.test_keys()

const day = 86_400

fn tap_counts(date: Str, table_id: Int = 1) -> List<Int> {
  listed_visits(date, table_id).map(visit => visit.taps)
}

test "a visit shows its seat, its times and its readings" {
  with_server(() => {
    (north, whales) = (add_table(add_gallery("Oceans"), "North"), add_story("Whales"))
    _ = north.upload([open(1, 10, whales, seat: 3), progress(2, 40, whales, 80, seat: 3)])
    expect visit_list("2027-02-01").json_at("visits.0")
      == `{"seat":3,"started_at":"2027-02-01T00:00:10.000Z","ended_at":"2027-02-01T00:00:40.000Z",`
        + `"reset":false,"taps":2,"stuck":false,"left_out":null,`
        + `"readings":[{"story_id":1,"seconds":30,"percent":80}]}`
    expect visit_list("2027-02-01", 9).status() == 404
    expect visit_list("9999-12-31").status() == 400
  })
}

test "seats and tables that are tapped in turn have their own visits" {
  with_server(() => {
    gallery = add_gallery("Oceans")
    _ = add_table(gallery, "North").upload([touch(1, 0), touch(2, 1, seat: 4), touch(3, 2)])
    _ = add_table(gallery, "South").upload([touch(1, 1)])
    expect tap_counts("2027-02-01") == [2, 1] and tap_counts("2027-02-01", 2) == [1]
  })
}

test "a late tap joins two visits, and a shorter idle gap parts them again" {
  with_server(() => {
    north = add_table(add_gallery("Oceans"), "North")
    _ = north.upload([touch(3, 120), touch(1, 0)])
    expect tap_counts("2027-02-01") == [1, 1]
    _ = north.upload([touch(2, 50)])
    expect tap_counts("2027-02-01") == [3]
    _ = admin().put("/galleries/1", `{"name":"Oceans","time_zone":"UTC","idle_seconds":70}`)
    expect tap_counts("2027-02-01") == [2, 1]
  })
}

test "taps at the same moment are in the order of their numbers" {
  with_server(() => {
    (north, whales) = (add_table(add_gallery("Oceans"), "North"), add_story("Whales"))
    _ = north.upload([progress(2, 0, whales, 100)])
    _ = north.upload([open(1, 0, whales)])
    expect visit_list("2027-02-01").int_at("visits.0.readings.0.percent") == 100
  })
}

test "a visit belongs whole to the local day on which it began" {
  with_server(() => {
    (north, midnight) =
      (add_table(add_gallery("Oceans", "America/New_York"), "North"), day + 5 * 3600)

    // This one goes on for two hours, and another seat's begins just at midnight.
    _ = north.upload(List.filled_by(100, i => touch(i, midnight - 1 + i * 80)))
    _ = north.upload([touch(100, midnight, seat: 2), touch(101, midnight + 99 * 80 + 89)])
    expect tap_counts("2027-02-01") == [100] and tap_counts("2027-02-02") == [1, 1]
  })
}

test "a visit isn't cut where a page of taps ends, even among taps at one moment" {
  set_time_limit(120s)
  with_server(() => {
    north = add_table(add_gallery("Oceans"), "North")
    _ = north.upload(List.filled_by(taps.page_size - 2, i => touch(i, 0)))
    _ = north.upload(List.filled_by(5, i => touch(taps.page_size + i, 500)))
    expect tap_counts("2027-02-01") == [taps.page_size - 2, 5]
  })
}

// Lists and reports read their gallery first, and uploads never do. So this makes just those slow.
fn lock_galleries(duration: Duration) { scenes.hold_locks("lock table gallery", duration) }

fn statuses_of_crowd(delay: Duration, size: Int, path: Str) -> List<Int> {
  scenarios.wait(delay)
  tasks.map_index(size, _ => admin().get(path).status()).sorted()
}

test "slow lists and reports don't hold up an upload, and a list that gets no turn is refused" {
  set_time_limit(120s)

  // The reports come either before the lists or after them.
  (reports_delay, answered) = each((1s, 2), (3s, 6))
  with_server(() => {
    north = add_table(add_gallery("Oceans"), "North")
    (_, reports, lists, _) = tasks.all(
      () => lock_galleries(50s),
      () => statuses_of_crowd(reports_delay, 8, "/galleries/1/report"),
      () => statuses_of_crowd(2s, 32, "/tables/1/visits?day=2027-02-01"),
      () => {
        scenarios.wait(4s)
        began = Clock.monotonic()
        expect north.upload([touch(1, 0)]).status() == 200
        expect Clock.monotonic() - began < 100ms
      },
    )

    expect reports == List.filled(8, 200)
    expect lists == List.filled(answered, 200) + List.filled(32 - answered, 503)
  })
}
