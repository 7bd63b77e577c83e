# Touch Table Attention Report

An HTTP service on Postgres that rebuilds anonymous visits from a museum's touch table taps, and ranks
stories by attention, allowing for the advantage of a prominent screen position.

## Running it
It needs Postgres 14 or later. `stet build` writes the program to tmp/main.

    export ADMIN_TOKEN=$(openssl rand -hex 16)
    kit/bin/with-database tmp/main &    # serves http://127.0.0.1:8080, on a development database

In production, set DATABASE_URL and run the program directly. HOST and PORT say where it listens, and
HOSTS lists the names that it answers to. Several copies can share a database.

Set up a gallery, upload a visit, and read the report:

    api() { path=$1; shift; curl -s "127.0.0.1:8080$path" -H "Authorization: Bearer ${TOKEN:-$ADMIN_TOKEN}" "$@"; }
    api /galleries --json '{"name": "Oceans", "time_zone": "Europe/London"}'
    api /galleries/1/tables --json '{"name": "North", "seats": 4}'
    api /stories --json '{"title": "Whales", "length_seconds": 60}'
    api /tables/1/layouts/2025-06-01T00:00:00Z -X PUT --json '{"tiles": [{"position": "center", "story_id": 1}]}'
    table_token=$(api /tables/1/token -X POST | cut -d'"' -f4)
    (TOKEN=$table_token; api /taps --json '{"taps": [
      {"number": 1, "seat": 2, "at": "2025-06-02T10:00:00Z", "action": "open", "story_id": 1},
      {"number": 2, "seat": 2, "at": "2025-06-02T10:00:45Z", "action": "progress", "story_id": 1, "percent": 100}]}')
    api '/tables/1/visits?day=2025-06-02'
    api '/galleries/1/report?from=2025-06-01&to=2025-06-30&day_kind=weekday'

## Routes
Each takes a bearer token, apart from `GET /healthz`. An admin may do all that a curator or a designer may.

| Route | Who | Body or query |
|-|-|-|
| `GET`, `POST /accounts`, `DELETE /accounts/:id` | admin | `name`, `role` (curator, designer or admin) |
| `POST /accounts/:id/token`, `POST /tables/:id/token` | admin | None. It shows a new token once, and ends the last one |
| `POST /galleries`, `PUT /galleries/:id` | admin | `name`, `time_zone`, `idle_seconds` (1 to 3600, or 90 if left out) |
| `POST /galleries/:id/tables` | admin | `name`, `seats` (1 to 64) |
| `POST /stories`, `PUT /stories/:id` | designer | `title`, `length_seconds` (the time to read all of it) |
| `PUT`, `DELETE /tables/:id/layouts/:starts_at` | designer | `tiles`: up to 100 of `position` and `story_id`. A layout lasts until the table's next |
| `PUT`, `DELETE /holidays/:day` | curator | None |
| `POST /taps` | a table | `taps`: up to 2,000 of `number`, `seat`, `at` and `action` |
| `GET /galleries`, `/galleries/:id/tables`, `/stories`, `/tables/:id/layouts`, `/holidays` | any person | `limit`, and `after` from the last page's `next` |
| `GET /tables/:id/visits` | any person | `day` |
| `GET /galleries/:id/report` | any person | `from`, `to` (the last 30 days if left out), `day_kind` (weekday, weekend or holiday) |

A tap's `action` is `open` with a `story_id`, `progress` with a `story_id` and the `percent` reached,
`close`, or `touch` for anything else. A table gives each of its taps a different `number`, so it can
send taps late, in any order, and again if it's unsure that they arrived.

## Reading the report
A **visit** is one seat's taps with no pause of `idle_seconds` or more. It belongs to the gallery's local
day on which it began. A **reading** lasts from an opening until the story is closed or another is tapped,
or else until the visit's last tap. Percentages are rounded down, and a figure that's unknown is null.

| A story's figure | What it is |
|-|-|
| `visits`, `openings` | The visits during which its tile was on display, and how many of them opened it (its readers) |
| `tiles` | The same for each position and kind of day, with the `expected_openings` at the rate that other stories got there. That needs 30 visits of theirs since `baseline_from`, which makes the baseline at least 90 days long |
| `pull_percent` | Its openings over its expected openings, in the tiles that have an expectation. 100 is usual for its positions |
| `completion_percent` | The share of its readers who reached 100 percent |
| `stay_percent` | Their mean time as a share of its length, with nobody counted for more than all of it |
| `hold_percent` | The mean of completion and stay |
| `attention`, `rank` | Pull times hold, over 100. The most comes first, and a tie shares its rank |

| `verdict` | When |
|-|-|
| `overlooked` | Pull is at most 80, and hold at least 60 |
| `loses_readers` | Pull is at least 120, and hold at most 40 |
| `unremarkable` | Any other ranked story |
| `too_few_visits`, `no_baseline`, `too_few_readers` | It's listed last, with no rank: it had under 30 visits, under 30 in tiles that have an expectation, or under 10 readers |

`off_display_openings` counts openings of tiles that no layout had on display then. They count for no
story, and usually mean that a layout is missing or wrong.

## What's proved, and what's tested
Proved:
- Splitting puts each tap that it's given in exactly one visit, and splits only at an idle gap, a change
  of seat or a tap that's out of order. No visit has two seats or two tables in it, or an idle gap.
- Each reading lies between its visit's first and last taps, and no two readings of a visit overlap.
- Of the layouts that it's given, a visit is matched with just the tiles that its table displayed during
  it, and adding that visit to a report changes no other story's counts.
- Given the counts, a story that was opened, and at just the others' rate in each position, has a pull of 100.
- The function that gives verdicts ranks or singles out nothing with under 30 visits or 10 readers.

Only tested: saving taps and finding the right taps and layouts in the database, days and time zones,
the report's totals, baselines and order, and who may call what. test/model.py compares the built program
with a plain model on random taps. Uploads are also tested under races, crashes and lost replies.
Arithmetic overflow is checked at run time.

Reports are worked out from the taps each time, at about a million taps a second in a trial with nine
million. One that takes over five minutes fails, as does one that meets a single unbroken visit of a
few million taps.
