// Steps for the tests that run the real server beside an empty database.
import json
import keys { FakeKeys }
import sql
import tasks
import server/db { Schema }
import server/scenarios { Reply, TestClient, as_user }
import server/test_db
import ./database
import ./left_out { Reason }
import ./main

const admin_token: Str = "the admin's token for tests"

// The test database accepts any client, so its password is empty.
pub fn test_keys() -> FakeKeys {
  FakeKeys.with_keys([("DATABASE_URL", "".bytes), ("ADMIN_TOKEN", admin_token.bytes)])
}

pub fn with_server(scene: fn()) { test_db.run(main.main, database.Migrations.steps, scene) }

pub fn with_token(name: Str, token: Str) -> TestClient {
  as_user(name).with_header("authorization", "Bearer {token}")
}

pub fn admin() -> TestClient { with_token("admin", admin_token) }

pub fn add_gallery(name: Str, time_zone: Str = "UTC") -> Int {
  body = json.object().put("name", name).put("time_zone", time_zone).finish()
  admin().post("/galleries", body).int_at("id")
}

pub fn add_person(name: Str, role: Str) -> TestClient {
  body = json.object().put("name", name).put("role", role).finish()
  id = admin().post("/accounts", body).int_at("id")
  with_token(name, admin().post("/accounts/{id}/token", "").text_at("token"))
}

// Sends a request's headers, and runs `meanwhile` before the last of its body arrives.
pub fn call_slowly(
  client: TestClient,
  method: Str,
  path: Str,
  body: Str,
  meanwhile: concurrent fn(),
) -> Reply {
  (reply, _) = tasks.all(
    () => client.with_slow_body(1s).call(method, path, body),
    () => {
      scenarios.wait(200ms)
      meanwhile()
    },
  )

  reply
}

// Keeps the requests that need these locks waiting in the database.
pub fn hold_locks(locking: sql.Statement, duration: Duration) {
  var connected = test_db.of_scene()
  connected.idle_transaction_timeout = none
  with db.Pool = db.new_pool(), db.Db = connected {
    db.bulk_transaction(tx => {
      tx.execute(locking)
      _ = tx.one<Int>("select 1")
      _ = tasks.sleep(duration)
    })
  }
}

pub data TestTable { id: Int, client: TestClient }

pub fn add_table(gallery_id: Int, name: Str, seats: Int = 4) -> TestTable {
  body = json.object().put("name", name).put("seats", seats).finish()
  id = admin().post("/galleries/{gallery_id}/tables", body).int_at("id")
  token = admin().post("/tables/{id}/token", "").text_at("token")
  TestTable { id, client: with_token(name, token) }
}

pub fn add_story(title: Str, length_seconds: Int = 60) -> Int {
  body = json.object().put("title", title).put("length_seconds", length_seconds).finish()
  admin().post("/stories", body).int_at("id")
}

// Tests count seconds from the start of Monday 2027-02-01 in UTC, a month before a scene begins.
pub fn moment(second: Int) -> Moment { Moment.from_seconds(1_801_440_000 + second) }

data SentTap is json.Json {
  number: Int,
  seat: Int,
  at: Moment,
  action: Text,
  story_id: Int? = none,
  percent: Int? = none,
}

pub fn touch(number: Int, second: Int, seat: Int = 1) -> Text {
  json.encode(SentTap { number, seat, at: moment(second), action: "touch" })
}

pub fn open(number: Int, second: Int, story_id: Int, seat: Int = 1) -> Text {
  json.encode(SentTap { number, seat, at: moment(second), action: "open", story_id })
}

pub fn progress(number: Int, second: Int, story_id: Int, percent: Int, seat: Int = 1) -> Text {
  json.encode(SentTap { number, seat, at: moment(second), action: "progress", story_id, percent })
}

pub fn close(number: Int, second: Int, seat: Int = 1) -> Text {
  json.encode(SentTap { number, seat, at: moment(second), action: "close" })
}

pub fn reset(number: Int, second: Int, seat: Int = 1) -> Text {
  json.encode(SentTap { number, seat, at: moment(second), action: "reset" })
}

pub fn TestTable.upload(self, taps: [Text]) -> Reply {
  @client.post("/taps", `{"taps":[` + taps.join(",") + "]}")
}

// How long after opening a story a visitor last taps it, and how far they've got by then.
pub data Progress { seconds: Int, percent: Int }

// Uploads a run of visits to seat 1. The first `openings` of them open the story, and the others
// are one touch each. A tap's number is its second.
pub fn TestTable.crowd(
  self,
  start: Int,
  story_id: Int,
  openings: Int,
  then: Progress? = none,
  visits: Int = 40,
  seconds_apart: Int = 600,
) {
  var sent = List<Text>()
  for i in 0..visits {
    second = start + i * seconds_apart
    sent.push(if i < openings { open(second, second, story_id) } else { touch(second, second) })
    if i < openings and then is some(Progress { seconds, percent }) {
      sent.push(progress(second + seconds, second + seconds, story_id, percent))
    }
  }

  expect @upload(sent).status() == 200
}

// Records a layout of (position, story) pairs.
pub fn TestTable.show(self, second: Int, tiles: [(Str, Int)]) -> Reply {
  items = tiles.map(
    ((position, id)) => json.object().put("position", position).put("story_id", id).finish()
  )
  admin().put("/tables/{@id}/layouts/{moment(second)}", `{"tiles":[` + items.join(",") + "]}")
}

pub fn period(on: Str, opens: Str, closes: Str) -> Text {
  json.object().put("on", on).put("opens", opens).put("closes", closes).finish()
}

pub fn put_hours(starts_on: Str, periods: [Text], gallery_id: Int = 1) -> Reply {
  admin()
    .put("/galleries/{gallery_id}/hours/{starts_on}", `{"periods":[` + periods.join(",") + "]}")
}

data SentExclusion is json.Json {
  from: Moment,
  until: Moment,
  reason: Text,
  table_id: Int?,
  seat: Int?,
}

pub fn exclude(
  from: Int,
  until: Int,
  table_id: Int? = none,
  seat: Int? = none,
  gallery_id: Int = 1,
  reason: Str = "Cleaning",
) -> Reply {
  sent = SentExclusion { from: moment(from), until: moment(until), reason, table_id, seat }
  admin().post("/galleries/{gallery_id}/exclusions", json.encode(sent))
}

pub fn report(query: Str = "", gallery_id: Int = 1) -> Reply {
  admin().get("/galleries/{gallery_id}/report?{query}")
}

pub fn visit_list(day: Str, table_id: Int = 1) -> Reply {
  admin().get("/tables/{table_id}/visits?day={day}")
}

pub data ListedVisit is json.Json { taps: Int, reset: Bool, ended_at: Moment, left_out: Reason? }

pub fn listed_visits(day: Str, table_id: Int = 1) -> List<ListedVisit> {
  json.decode<List<ListedVisit>>(visit_list(day, table_id).json_at("visits"))
}
