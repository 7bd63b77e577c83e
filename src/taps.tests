import keys
import tasks
import time
import server/db
import server/scenarios
import server/test_db
import ./oceans
import ./scenes {
  TestTable, add_gallery, add_story, add_table, admin, open, report, reset, touch, visit_list,
  with_server,
}

with scenarios
with Keys, KeyChecks = scenes.test_keys()

fn north() -> TestTable { add_table(add_gallery("Oceans"), "North") }
fn saved_taps() -> Int { test_db.rows("select number from tap").size }

test "a tap that's sent again is counted once" {
  with_server(() => {
    north = north()
    expect north.upload([touch(1, 0), touch(2, 5), touch(2, 5)]).body == `{"added":2,"repeated":1}`
    expect north.upload([touch(3, 9), touch(2, 5)]).body == `{"added":1,"repeated":1}`
    expect north.upload([]).body == `{"added":0,"repeated":0}`
    expect saved_taps() == 3
  })
}

test "a number that's used for a different tap is refused, unless the table differs" {
  with_server(() => {
    north = north()
    _ = north.upload([touch(1, 0)])
    expect north.upload([touch(2, 5), touch(1, 6)]).text_at("code") == "number_reused"
    expect north.upload([touch(2, 5), touch(2, 5, seat: 2)]).status() == 409
    expect saved_taps() == 1
    expect add_table(1, "South").upload([touch(1, 6)]).int_at("added") == 1
  })
}

test "one bad tap refuses its whole upload" {
  with_server(() => {
    (north, story) = (north(), add_story("Whales"))
    for (tap, code) in [
      (touch(2, 0, seat: 0), "bad_seat"),
      (touch(2, 0, seat: 5), "bad_seat"),
      (touch(2, 0).replace("touch", "open"), "bad_action"),
      (open(2, 0, story).replace("open", "progress"), "bad_action"),
      (open(2, 0, story).replace("open", "close"), "bad_action"),
      (open(2, 0, story + 1), "unknown_story"),
      (touch(2, 365 * 86_400), "in_the_future"),
      (touch(2, 0).replace("2027-02-01", "0001-01-01"), "too_early"),
      (open(2, 0, story).replace("open", "reset"), "bad_action"),
      (reset(2, 0).replace(`"reset"`, `"reset","percent":50`), "bad_action"),
      (reset(2, 365 * 86_400), "in_the_future"),
    ] {
      reply = north.upload([touch(1, 0), tap])
      expect reply.status() == 400 and reply.text_at("code") == code
    }

    expect saved_taps() == 0
  })
}

test "an upload can have 2,000 taps, and no more" {
  set_time_limit(120s)
  with_server(() => {
    north = oceans.set_up("UTC")
    sent = List.filled_by(2001, i => touch(i, oceans.utc("10:00:00")))
    expect north.upload(sent).status() == 400
    expect visit_list(oceans.monday).json_at("visits") == "[]"
    expect north.upload(sent[..2000]).int_at("added") == 2000
  })
}

test "a table's clock may be up to an hour ahead of the server's" {
  with_server(() => {
    north = oceans.set_up("UTC")
    now = (Clock.now() - scenes.moment(0)).seconds()
    expect north.upload([touch(1, now + 61 * 60)]).status() == 400
    expect north.upload([touch(1, now + 59 * 60)]).status() == 200
  })
}

test "a reset on a seat that the table lacks, or with a touch's number, refuses its upload" {
  with_server(() => {
    north = add_table(add_gallery("Oceans"), "North", seats: 2)
    _ = north.upload([touch(1, 0)])
    expect north.upload([touch(2, 5), reset(3, 6, seat: 3)]).status() == 400
    expect north.upload([touch(2, 5), reset(1, 0)]).status() == 409
    expect saved_taps() == 1
  })
}

test "a tap with an odd time is the same when it's sent again" {
  with_server(() => {
    north = north()
    for number, at in ["1900-01-02T00:00:00Z", "1970-01-01T00:00:00.123456789+01:00"] {
      tap = json.object()
        .put("number", number)
        .put("seat", 1)
        .put("at", at)
        .put("action", "touch")
        .finish()
      expect north.upload([tap]).int_at("added") == 1
      expect north.upload([tap]).int_at("repeated") == 1
    }
  })
}

type HoursFromEdge = Int where -30 <= it <= 30

test "a tap is in a reported visit just if it was accepted, whatever its time and zone" (
  drawn: [HoursFromEdge; 3],
) {
  set_time_limit(120s)
  with_server(() => {
    north = north()
    var accepted = 0
    for year in ["0001", "1899", "1900", "1970", "2027", "9999"] {
      edge = time.parse("{year}-01-01T00:00:00Z") else panic("it's a time")
      for i, hours in drawn {
        second = (edge + 1h * hours - scenes.moment(0)).seconds()
        if north.upload([touch(accepted, second, seat: i + 1)]).status() == 200 { accepted += 1 }
      }
    }

    for zone in ["Etc/GMT+12", "UTC", "Etc/GMT-14"] {
      body = json.object().put("name", "Oceans").put("time_zone", zone).finish()
      expect admin().put("/galleries/1", body).status() == 200
      expect report("from=1900-01-01&to=9998-12-31").int_at("visits") == accepted
    }

    // Those around 1970 and 2027 are all accepted, as are any from 2 January 1900.
    expect accepted == 2 * drawn.size + drawn.count(hours => hours >= 24)
  })
}

test "only a table uploads" {
  with_server(() => { expect admin().post("/taps", `{"taps":[]}`).status() == 403 })
}

test "uploads that overlap at the same moment save each tap once" {
  with_server(() => {
    north = north()
    added = tasks.map_index(3, i => {
      north.upload([touch(i + 1, i + 1), touch(i, i), touch(9, 9)]).int_at("added")
    })

    expect added.sum() == 5 and saved_taps() == 5
  })
}

test "an upload is saved whole or not at all, whatever fails, and is safe to retry" {
  set_time_limit(120s)
  with_server(() => {
    (north, batch) = (north(), [touch(1, 0), touch(2, 5)])
    first = simulate(() => north.upload(batch))
    saved = saved_taps()
    expect saved == 2 or (saved == 0 and first.end is not :status(200))
    expect scenarios.becomes_true(1m, () => north.upload(batch).end is :status(200))
    expect saved_taps() == 2
  })
}

test "the database itself refuses to change or delete a tap" {
  with_server(() => {
    _ = north().upload([touch(1, 0)])
    with db.Pool = db.new_pool(), db.Db = test_db.of_scene() {
      db.transaction(tx => tx.execute("update touch_table set name = 'Renamed'"))
      expect db.transaction(tx => tx.execute("update tap set seat = 2")) fails error.Error {
        status: 500,
        ..,
      }

      expect db.transaction(tx => tx.execute("delete from tap")) fails error.Error {
        status: 500,
        ..,
      }

      expect db.transaction(tx => tx.execute("truncate tap")) fails error.Error { status: 500, .. }
    }

    expect test_db.rows("select seat from tap") == [["1"]]
  })
}
