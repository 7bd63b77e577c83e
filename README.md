# Touch Table Attention Report

This service tells a museum's curators which stories on their touch tables hold people's interest. Tables upload
anonymous taps, and designers record which story's tile was displayed where. The service rebuilds visits from the
taps, and ranks the stories by attention, allowing for the advantage of a prominent position on the screen.
It has an HTTP API, and keeps its data in Postgres.

## Try it
You need Stet, Postgres 14 or later, curl 7.82 or later, jq and openssl. Paste these blocks into a shell, in the
project's folder. The first builds the service, starts it on a new, empty database, and waits until it answers.

```sh
stet build
export ADMIN_TOKEN=$(openssl rand -hex 16)
DATABASE_URL= DATA=$(mktemp -d) kit/bin/with-database tmp/main > server.log 2>&1 &
curl -s -o /dev/null --retry 60 --retry-delay 1 --retry-connrefused 127.0.0.1:8080/healthz || cat server.log
```

Next, set up a gallery with one table and two stories. Their tiles swap places after a day.

```sh
api() {
  route=$1; shift
  curl -sS --fail-with-body -w '\n' "127.0.0.1:8080$route" -H "Authorization: Bearer ${TOKEN:-$ADMIN_TOKEN}" "$@"
}
api /galleries --json '{"name": "Oceans", "time_zone": "Europe/London"}'
api /galleries/1/tables --json '{"name": "North", "seats": 2}'
api /stories --json '{"title": "Whales", "length_seconds": 60}'
api /stories --json '{"title": "Kelp", "length_seconds": 60}'
api /tables/1/layouts/2025-06-02T00:00:00Z -X PUT \
  --json '{"tiles": [{"position": "center", "story_id": 1}, {"position": "corner", "story_id": 2}]}'
api /tables/1/layouts/2025-06-03T00:00:00Z -X PUT \
  --json '{"tiles": [{"position": "center", "story_id": 2}, {"position": "corner", "story_id": 1}]}'
table_token=$(api /tables/1/token -X POST | jq -r .token)
```

Now play the table's part, with 40 visitors on each day. `visitors` uploads the same taps for a number of people,
five minutes apart. Those who open Whales soon give up, those who open Kelp finish it, and the rest open nothing.

```sh
visitors() {
  jq -n --arg start "$1" --argjson count "$2" --argjson taps "$3" '{taps: [
    range($count) as $visitor | $taps[] | (($start | fromdate) + 300 * $visitor + .second) as $time
    | del(.second) + {number: $time, seat: 1, at: ($time | todate)}]}' |
    (TOKEN=$table_token; api /taps --json @-)
}
skim_whales='[{"second": 0, "action": "open", "story_id": 1},
  {"second": 6, "action": "progress", "story_id": 1, "percent": 10}]'
read_kelp='[{"second": 0, "action": "open", "story_id": 2},
  {"second": 45, "action": "progress", "story_id": 2, "percent": 100}]'
pass_by='[{"second": 0, "action": "touch"}]'
visitors 2025-06-02T09:00:00Z 24 "$skim_whales"
visitors 2025-06-02T12:00:00Z 4 "$read_kelp"
visitors 2025-06-02T14:00:00Z 12 "$pass_by"
visitors 2025-06-03T09:00:00Z 8 "$skim_whales"
visitors 2025-06-03T12:00:00Z 12 "$read_kelp"
visitors 2025-06-03T14:00:00Z 20 "$pass_by"
```

Last, ask for the report, and pick out the part that a curator reads first.

```sh
api '/galleries/1/report?from=2025-06-02&to=2025-06-03' | jq -c '.stories[]
  | {rank, title, verdict, openings, pull_percent, hold_percent: .reading.hold_percent, attention}'
```
```json
{"rank":1,"title":"Kelp","verdict":"overlooked","openings":16,"pull_percent":50,"hold_percent":87,"attention":43}
{"rank":2,"title":"Whales","verdict":"loses_readers","openings":32,"pull_percent":200,"hold_percent":5,"attention":10}
```

- **Pull** compares a story's openings with what other stories got in the same positions, and 100 is usual.
  Whales was opened twice as often as Kelp, both in the center and in the corner.
- **Hold** says how well a story keeps those who open it, from 0 to 100. All of Kelp's readers finished it, and they
  stayed for 75 percent of its length. Nobody finished Whales, and its readers stayed for 10 percent.
- **Attention** is pull times hold, over 100, and decides the rank.

So Kelp is `overlooked`: few people open it, but it holds those who do. Whales `loses_readers`: its tile draws
people in, and then they leave. When you've finished, `kill $!` stops the server.

In production, set DATABASE_URL and ADMIN_TOKEN, and run the program directly. HOST and PORT say where it listens,
and HOSTS lists the names that it answers to. Several copies can share a database.

## What's proved, and what's only tested
Each step from taps to ranks is proved by itself, for every input. No proof sees what a SQL statement does, how one
step's answer is passed to the next, or how a reply is written as JSON. Some proofs take it that the database gives
them taps and layouts in order of time. All of that is only tested, as are local times, days and kinds of day.

- **Uploads.** It's proved that only an upload saves taps, and that it hands the database just those that were sent,
  as its own table's and in seats that the table has. Spotting repeats and other bad taps is only tested.
- **Visits.** It's proved that each tap goes in exactly one visit, and that no visit has two seats or tables in it.
  A seat's taps are split at every idle gap and reset, and nowhere else, and a reset changes no other seat's visits.
  Reading the taps a page at a time finds just the visits that began in the time asked for, each whole and once.
- **Visit lists.** It's proved that a listed visit has the right `taps`, `reset`, `ended_at` and `left_out`.
  Its other fields and the list's order are only tested.
- **Leaving visits out.** It's proved that a visit is stuck, excluded, out of hours or kept just as the reference
  says. None is kept if it has a tap during an exclusion of its seat, and none is lost to another seat's exclusions.
  A report keeps just the visits with no reason to be left out, and counts each of its others once, under its reason.
  Which visits fall on a report's days or in its baseline is only tested, as is the list `stuck_visits`.
- **Faulty seats.** It's proved that a seat's taps on a day look faulty just when the reference says so.
  Sorting taps into seats and days, and listing them in `seats_to_check`, are only tested.
- **Reading time.** It's proved that each opening has one reading, with the right end and furthest point. No reading
  goes on after its visit's last tap, and no moment counts for two stories.
- **Tiles on display.** It's proved that a visit counts once for each story that was on display during it, in the
  right position, and for no other story. It's that story's reader just if it opened the story while the tile was on
  display, and every other opening counts as off display. A visit that's only in the baseline adds no reader.
- **The baseline.** It's proved to include the report's own days, and that only those take it back before a first
  reset that came by `to`. Finding first resets, and that it otherwise has 90 days, are only tested.
- **Pull.** It's proved that pull follows its formula, and that only other stories set what's expected. It's 100 if the
  story matched their rate wherever it was compared, no more if it never beat them, and no less if it never fell
  short. The figures shown in `tiles` are only tested.
- **Ranks.** It's proved that each story that was on display is listed once, with its own readers' completion and
  stay. Verdicts, ranks, the order, and a ranked story's hold and attention follow the reference. No story is ranked
  if both the openings and the expected openings behind its pull are under 10. Titles, `mean_seconds`, an unranked
  story's hold, and the lists `overlooked` and `loses_readers` are only tested.

Who may call what is only tested, by trying each route with each kind of caller. So are ending tokens, uploads under
races and crashes, and that reports and lists don't hold up uploads. Two things are checked at run time: the
database refuses to change or delete a tap, and arithmetic that overflows fails its request. The proofs are about
the requests that don't fail in that way.

`stet prove` runs the proofs, and `stet test --scripts` runs the tests. Those include test/model.py, which compares
the built program with a plain model on random taps. `slow/run.sh` runs that on more seeds, and tries the limits on size.

## Limits that curators should know
- **Tiles have to move before any story is ranked, and one reshuffle can mislead.** A position's usual rate is just that
  of the other stories that sat there, on the same gallery's tables. In a simulated gallery, a story with 55 percent
  of the usual appeal got pull 116 after one reshuffle, and 44 with weekly rotation.
- **Tiles that move the same way in every visit aren't compared fairly.** A tile that moves in mid-visit counts
  where it was first opened, or else where it first was. That flatters a story that always moves to a better position.
- **Pull is inflated where other stories were never opened.** Less than one expected opening counts as one, so a
  story's pull there grows with the crowd.
- **Reading without a touch for a whole idle gap isn't seen.** The reader is taken to have left at their last tap,
  so a long story that needs no touches seems to lose its readers. Give its gallery a longer `idle_seconds`.
- **Staff and a table's own demonstrations count as visitors,** unless opening hours or an exclusion leave them out.
  A visitor who takes the seat within the idle gap is then left out with them, so staff should press Finish as they leave.
- **A table's wrong date isn't noticed.** Its taps count on the days that it gives, and can't be corrected. Only those
  before 2 January 1900, or over an hour in the future, are refused.
- **A mildly faulty seat isn't noticed.** Only the worst reach `stuck_visits` or `seats_to_check`.
- **A first reset that shortens the baseline also drops earlier visits from `stuck_visits`.**
- **A misspelt query name, such as `daykind`, is ignored.** The report's `from`, `to` and `day_kind` show what it used.

## Reference
### Routes
Each takes a bearer token, apart from `GET /healthz`. An admin may do all that a curator or a designer may.

| Route | Who | Body or query |
|-|-|-|
| `GET`, `POST /accounts`, `DELETE /accounts/:id` | admin | `name`, `role` (curator, designer or admin) |
| `POST /accounts/:id/token`, `POST /tables/:id/token` | admin | None. It shows a new token once, and ends the last one |
| `POST /galleries`, `PUT /galleries/:id` | admin | `name`, `time_zone`, `idle_seconds` (1 to 3600). If that's left out, a new gallery gets 90, and a `PUT` keeps the saved gap |
| `POST /galleries/:id/tables` | admin | `name`, `seats` (1 to 64) |
| `POST /stories`, `PUT /stories/:id` | designer | `title`, `length_seconds` (the time to read all of it) |
| `PUT`, `DELETE /tables/:id/layouts/:starts_at` | designer | `tiles`: up to 100 of `position` and `story_id`. A layout lasts until the table's next |
| `PUT`, `DELETE /holidays/:day` | curator | None |
| `PUT`, `DELETE /galleries/:id/hours/:starts_on` | curator | `periods`: up to 50 of `on`, `opens` and `closes` |
| `POST /galleries/:id/exclusions`, `DELETE /galleries/:id/exclusions/:exclusion_id` | curator | `from`, a later `until`, `reason` (1 to 200 characters), and optionally `table_id` and `seat` |
| `POST /taps` | a table | `taps`: up to 2,000 of `number`, `seat`, `at` and `action` |
| `GET /galleries`, `/galleries/:id/tables`, `/galleries/:id/hours`, `/galleries/:id/exclusions`, `/stories`, `/tables/:id/layouts`, `/holidays` | any person | `limit`, and `after` from the last page's `next` |
| `GET /tables/:id/visits` | any person | `day` |
| `GET /galleries/:id/report` | any person | `from`, `to` (the last 30 days if left out), `day_kind` (weekday, weekend or holiday) |

### What a table sends
A tap's `action` is `open` with a `story_id`, `progress` with a `story_id` and the `percent` reached,
`close`, or `touch` for anything else. A table gives each of its taps a different `number`, so it can
send taps late, in any order, and again if it's unsure that they arrived.

When a seat goes back to its welcome page, its table sends the action `reset`, with no `story_id` or `percent`.
That's numbered and sent as a tap is. If a visitor pressed Finish, send a `close` first, so that their reading lasts
until then. If the screen timed out, don't, since a `close` would count as the visitor's own tap.

### Visits
A **visit** is one seat's taps with no reset between them, and no pause of `idle_seconds` or more. It belongs to the
gallery's local day on which it began. A list is in order of start, then seat, then as the visits happened.

A **reset** ends any visit that's still going on at its seat, so the next tap begins a new one however soon it comes.
That visit has `reset` true, and its `ended_at` is the reset's time. Any other visit ends at its last tap.

Readings, tiles, hours and exclusions go by taps alone. A visit's tiles are those on display from its first tap to its
last. A **reading** lasts from an opening until the next close, the next opening or progress in another story, or else
until the visit's last tap.

### The report
Percentages are rounded down, and a figure that's unknown is null.

| A story's figure | What it is |
|-|-|
| `visits`, `openings` | The visits during which its tile was on display, and how many of them opened it (its readers) |
| `tiles` | The same for each position and kind of day, with the `expected_openings` at the rate that other stories got there. That needs 30 visits of theirs since `baseline_from` |
| `pull_percent` | Its openings over its expected openings, in the tiles that have an expectation |
| `completion_percent` | The share of its readers who reached 100 percent |
| `stay_percent` | Their mean time as a share of its length, with nobody counted for more than all of it |
| `hold_percent` | The mean of completion and stay |
| `attention`, `rank` | Pull times hold, over 100. The most comes first, and a tie shares its rank |

| `verdict` | When |
|-|-|
| `overlooked` | Pull is at most 80, and hold at least 60 |
| `loses_readers` | Pull is at least 120, and hold at most 40 |
| `unremarkable` | Any other ranked story |
| `too_few_visits`, `no_baseline`, `too_few_readers` | It's listed last, with no rank: it had under 30 visits, under 30 in tiles that have an expectation, or under 10 readers |

A story that passes those three tests also needs 10 openings, or 10 expected openings before they're rounded for show,
in its tiles that have an expectation taken together. With neither it gets `no_baseline`, and has no pull, attention or rank.

The **baseline** is the days from `baseline_from` to `to`. It always includes the report's own days, and otherwise
reaches back to make 90. But it stops at the latest local day, up to `to`, on which one of the gallery's tables had its
first reset ever, even one that ended no visit. Before that, one visit could be several people's. It makes no difference
whether the table later stops sending resets, or starts again.

`off_display_openings` counts openings of tiles that no layout had on display then. They count for no
story, and usually mean that a layout is missing or wrong.

### Visits that are left out
A visit is left out whole, for the first of these reasons that applies. It then counts in none of a report's figures,
nor in the baseline, though its taps stay saved.

| Reason | When |
|-|-|
| `stuck` | It has more than 100,000 taps, on whatever days those fall |
| `excluded` | An exclusion covers its seat, its first tap is before `until`, and its last tap is at or after `from` |
| `out_of_hours` | At its first tap, the gallery's clock wasn't in any of its day's periods |

A report's `left_out` counts these for the days from `from` to `to`, of the kind asked for. A table's list still
has every visit, with its reason or null in `left_out`. A stuck one has `stuck` true, and no readings.

Curators can set hours and exclusions beforehand or afterward, and past reports change to match.

    api /galleries/1/hours/2025-06-01 -X PUT --json '{"periods": [{"on": "monday", "opens": "10:00", "closes": "17:00"}]}'
    api /galleries/1/exclusions --json '{"from": "2025-06-02T10:00:00Z", "until": "2025-06-02T10:30:00Z",
      "reason": "Demonstration", "table_id": 1}'

A **schedule** lasts from its local day until the gallery's next, and before the first the gallery is always open.
A period is `on` a day of the week or `holiday`, with times as HH:MM from 00:00 to 24:00. It includes `opens` but
not `closes`, and may overlap others. A holiday uses just the schedule's `holiday` periods if it has any, and
otherwise those for its day of the week. A day with no periods is closed. So closing for a holiday takes an exclusion.

An **exclusion** covers the whole gallery, one of its tables, or one of that table's seats. One with the same
moments, table and seat as another in its gallery gets 409, whatever its reason.

### Faulty seats
`stuck_visits` says which seats to repair. It has each stuck visit that began from `baseline_from` to `to`, on the kind
of day asked for, with its `table_id`, `seat`, `started_at`, `ended_at` and `taps`, in order of start, table and seat.

`seats_to_check` names the seats that curators may want to exclude, and changes no figure. On one of the days from `from`
to `to`, of the kind asked for, each had over 100,000 taps, or never went an hour without one from that local day's start
to its end. Every tap counts on the day that it happened, even if its visit is left out, and resets don't count.
An entry has the `table_id`, the `seat` and how many such `days` it had, in order of table and seat.

### Under load
Each copy of the service works on up to 4 reports and 6 visit lists at once, which leaves the rest of its 16
database connections for uploads. A list that has waited 30 seconds for its turn gets 503, and can be asked
for again. A flood of uploads can hold up lists, even a lone one.

Replacing a token or deleting an account takes under 5 seconds, however busy the token is. Each write in progress is
saved whole before the reply, or refused. Other callers' writes wait for that moment, as they do when a table or an
account is added, and don't fail. Upgrade every copy before you rely on that, and before tables send resets, which
an older build can't read.

### Limits on size
Reports and lists are worked out from the taps each time, at about a million taps a second, and one that takes over
five minutes gets 504. That includes all the taps of a stuck visit that began in its days or baseline. Tiles that often
move slow a report: with 20 that moved each minute, 86,400 taps and resets took up to 16 seconds.

A report gets 507 if it needs more than 256 MiB, and a list if it needs more than 512, which no stuck visit can cause.
One that's within the following sizes is always answered, apart from a list's 503 in a crowd.

| What it holds | What fits |
|-|-|
| A list's visits and readings | 3.2 million readings in 864,000 visits |
| The layouts shown during one visit in a report | 20,000 of 100 tiles each |
| The entries in a report's `tiles` | Those of 3,000 stories in 100 positions for a year, if the positions have short names |
| The gallery's exclusions that end after the first day or baseline begins | A million, but not three million |
| The schedules for a report's days | 36,600 of 50 periods each |
