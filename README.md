# Touch Table Attention Report

An HTTP service on Postgres that rebuilds anonymous visits from a museum's touch table taps, and ranks
stories by attention, allowing for the advantage of a prominent screen position.

## Running it
It needs Postgres 14 or later. `stet build` writes the program to tmp/main.

    export ADMIN_TOKEN=$(openssl rand -hex 16)
    kit/bin/with-database tmp/main &    # serves http://127.0.0.1:8080, on a development database

In production, set DATABASE_URL and run the program directly. HOST and PORT say where it listens, and
HOSTS lists the names that it answers to. Several copies can share a database.

Set up a gallery, upload a visit, and read the report:

    api() { path=$1; shift; curl -s "127.0.0.1:8080$path" -H "Authorization: Bearer ${TOKEN:-$ADMIN_TOKEN}" "$@"; }
    api /galleries --json '{"name": "Oceans", "time_zone": "Europe/London"}'
    api /galleries/1/tables --json '{"name": "North", "seats": 4}'
    api /stories --json '{"title": "Whales", "length_seconds": 60}'
    api /tables/1/layouts/2025-06-01T00:00:00Z -X PUT --json '{"tiles": [{"position": "center", "story_id": 1}]}'
    table_token=$(api /tables/1/token -X POST | cut -d'"' -f4)
    (TOKEN=$table_token; api /taps --json '{"taps": [
      {"number": 1, "seat": 2, "at": "2025-06-02T10:00:00Z", "action": "open", "story_id": 1},
      {"number": 2, "seat": 2, "at": "2025-06-02T10:00:45Z", "action": "progress", "story_id": 1, "percent": 100}]}')
    api '/tables/1/visits?day=2025-06-02'
    api '/galleries/1/report?from=2025-06-01&to=2025-06-30&day_kind=weekday'

## Routes
Each takes a bearer token, apart from `GET /healthz`. An admin may do all that a curator or a designer may.

| Route | Who | Body or query |
|-|-|-|
| `GET`, `POST /accounts`, `DELETE /accounts/:id` | admin | `name`, `role` (curator, designer or admin) |
| `POST /accounts/:id/token`, `POST /tables/:id/token` | admin | None. It shows a new token once, and ends the last one |
| `POST /galleries`, `PUT /galleries/:id` | admin | `name`, `time_zone`, `idle_seconds` (1 to 3600). If that's left out, a new gallery gets 90, and a `PUT` keeps the saved gap |
| `POST /galleries/:id/tables` | admin | `name`, `seats` (1 to 64) |
| `POST /stories`, `PUT /stories/:id` | designer | `title`, `length_seconds` (the time to read all of it) |
| `PUT`, `DELETE /tables/:id/layouts/:starts_at` | designer | `tiles`: up to 100 of `position` and `story_id`. A layout lasts until the table's next |
| `PUT`, `DELETE /holidays/:day` | curator | None |
| `PUT`, `DELETE /galleries/:id/hours/:starts_on` | curator | `periods`: up to 50 of `on`, `opens` and `closes` |
| `POST /galleries/:id/exclusions`, `DELETE /galleries/:id/exclusions/:exclusion_id` | curator | `from`, a later `until`, `reason` (1 to 200 characters), and optionally `table_id` and `seat` |
| `POST /taps` | a table | `taps`: up to 2,000 of `number`, `seat`, `at` and `action` |
| `GET /galleries`, `/galleries/:id/tables`, `/galleries/:id/hours`, `/galleries/:id/exclusions`, `/stories`, `/tables/:id/layouts`, `/holidays` | any person | `limit`, and `after` from the last page's `next` |
| `GET /tables/:id/visits` | any person | `day` |
| `GET /galleries/:id/report` | any person | `from`, `to` (the last 30 days if left out), `day_kind` (weekday, weekend or holiday) |

A tap's `action` is `open` with a `story_id`, `progress` with a `story_id` and the `percent` reached,
`close`, or `touch` for anything else. A table gives each of its taps a different `number`, so it can
send taps late, in any order, and again if it's unsure that they arrived.

When a seat goes back to its welcome page, because a visitor pressed Finish or the screen timed out, its table sends
the action `reset`, with no `story_id` or `percent`. That's numbered and sent as a tap is. When a visitor presses
Finish, send a `close` before the reset, so that their reading lasts until then. A timeout shouldn't send a `close`,
which would count as the visitor's own tap. Upgrade every copy of the service before tables send resets, since an
older build can't read them.

Replacing a token or deleting an account takes under 5 seconds, however busy the token is. Each write in progress is
saved whole before the reply, or refused. Other callers' writes wait for that moment, as they do when a table or an
account is added, and don't fail. That needs every copy of the service to be upgraded.

Each copy of the service works on up to 4 reports and 6 visit lists at once, which leaves the rest of its 16
database connections for uploads. A list that has waited 30 seconds for its turn gets 503, and can be asked
for again. A flood of uploads can hold up lists, even a lone one.

## Reading the report
A **visit** is one seat's taps with no reset between them, and no pause of `idle_seconds` or more. It belongs to the
gallery's local day on which it began. A **reading** lasts from an opening until the story is closed or another is
tapped, or else until the visit's last tap. Percentages are rounded down, and a figure that's unknown is null.

A **reset** ends its seat's visit, so the next tap begins a new one however soon it comes. It changes nothing if the seat
has had no tap, or its visit has already ended at an idle gap or another reset. It never makes a visit, and doesn't count
in `taps` or toward being stuck. If a reset ended a visit, a list shows it with `reset` true, and its `ended_at` is
the reset's time, in `stuck_visits` too. Otherwise `reset` is false, and it ends at its last tap. Readings, tiles on
display, hours and exclusions all go by taps alone. A list is in order of start, then seat, then as the visits happened.

| A story's figure | What it is |
|-|-|
| `visits`, `openings` | The visits during which its tile was on display, and how many of them opened it (its readers) |
| `tiles` | The same for each position and kind of day, with the `expected_openings` at the rate that other stories got there. That needs 30 visits of theirs since `baseline_from` |
| `pull_percent` | Its openings over its expected openings, in the tiles that have an expectation. 100 is usual for its positions |
| `completion_percent` | The share of its readers who reached 100 percent |
| `stay_percent` | Their mean time as a share of its length, with nobody counted for more than all of it |
| `hold_percent` | The mean of completion and stay |
| `attention`, `rank` | Pull times hold, over 100. The most comes first, and a tie shares its rank |

| `verdict` | When |
|-|-|
| `overlooked` | Pull is at most 80, and hold at least 60 |
| `loses_readers` | Pull is at least 120, and hold at most 40 |
| `unremarkable` | Any other ranked story |
| `too_few_visits`, `no_baseline`, `too_few_readers` | It's listed last, with no rank: it had under 30 visits, under 30 in tiles that have an expectation, or under 10 readers |

A story that passes those three tests also needs 10 openings or 10 expected openings, in its tiles that have an
expectation taken together. That goes by the expected openings that its pull uses, and not the rounded ones
shown. With neither it gets `no_baseline`, and has no pull, attention or rank.

The **baseline** is the days from `baseline_from` to `to`. It always includes the report's own days, and otherwise
reaches back to make 90. But it stops at the latest local day, up to `to`, on which one of the gallery's tables had its
first reset ever, even one that ended no visit. Before that, one visit could be several people's. So a baseline can be
under 90 days. Only a table's first reset is noticed, and not whether it later stops sending them or starts again.

`off_display_openings` counts openings of tiles that no layout had on display then. They count for no
story, and usually mean that a layout is missing or wrong.

A visit of more than 100,000 taps is **stuck**, on whatever days those fall. Its taps stay saved, but it counts
in none of a report's figures, nor in the baseline. `stuck_visits` says which seats to repair. It has each
that began from `baseline_from` to `to`, on the kind of day asked for, with its `table_id`, `seat`, `started_at`,
`ended_at` and `taps`. The order is by start, then table, then seat. A table's visit list has it on the day
that it began, with `stuck` true and no readings.

`seats_to_check` names the seats that look faulty, so that curators can exclude them. On one of the days from `from` to
`to`, of the kind asked for, each had over 100,000 taps, or never went an hour without one from that local day's start to
its end. Every tap counts, on the day that it happened, whenever its visit began and even if that's left out. Resets don't
count. An entry has the `table_id`, the `seat` and how many such `days` it had, in order of table and then seat.
It changes no figure. Milder faults aren't noticed.

Curators should know of these limits:
- **Tiles that move the same way in every visit aren't compared fairly.** A tile that moves in mid-visit counts
  where it was first opened, or else where it first was. That flatters a story that always moves to a better position.
- **Reading without a touch for a whole idle gap isn't seen.** The reader is taken to have left at their last tap,
  so a long story that needs no touches seems to lose its readers. Give its gallery a longer `idle_seconds`.
- **Pull is inflated where other stories were never opened.** Less than one expected opening counts as one, so a
  story's pull there grows with the crowd.
- **A table's wrong date isn't noticed.** Its taps count on the days that it gives, and can't be corrected. Only those
  before 2 January 1900, or over an hour in the future, are refused.

## Counting only visitors
A table can't tell staff from visitors, so curators give a gallery opening hours and exclusions, beforehand or
afterward. Those change past reports too, but never which taps are saved or how they're split into visits.

    api /galleries/1/hours/2025-06-01 -X PUT --json '{"periods": [{"on": "monday", "opens": "10:00", "closes": "17:00"}]}'
    api /galleries/1/exclusions --json '{"from": "2025-06-02T10:00:00Z", "until": "2025-06-02T10:30:00Z",
      "reason": "Demonstration", "table_id": 1}'

A **schedule** lasts from its local day until the gallery's next, and before the first the gallery is always open.
A period is `on` a day of the week or `holiday`, with times as HH:MM from 00:00 to 24:00. It includes `opens` but
not `closes`, and may overlap others. A holiday uses just the schedule's `holiday` periods if it has any, and
otherwise those for its day of the week. A day with no periods is closed. So closing for a holiday takes an exclusion.

An **exclusion** covers the whole gallery, one of its tables, or one of that table's seats. One with the same
moments, table and seat as another in its gallery gets 409.

A visit is left out whole, for the first of these reasons that applies. It then counts in none of a report's
figures, nor in the baseline.

| Reason | When |
|-|-|
| `stuck` | It has more than 100,000 taps |
| `excluded` | An exclusion covers its seat, its first tap is before `until`, and its last tap is at or after `from` |
| `out_of_hours` | At its first tap, the gallery's clock wasn't in any of its day's periods |

A report's `left_out` counts these for the days from `from` to `to`, of the kind asked for. A table's list still
has every visit, with its reason or null in `left_out`.

**A visitor who takes a seat within the idle gap after staff is left out with them,** since their taps make one visit.
A reset after staff keeps the next visitor from being left out with them, so staff should press Finish as they leave.

## What's proved, and what's tested
Each step from taps to ranks is proved by itself. No proof sees what a SQL statement does, how the routes
pass one step's answer to the next, or how a reply is written as JSON. Some proofs take it that a seat's taps and
resets come together and in order of time, and that a table's layouts come in order, with no overlap.
All of that is only tested, as is the last column here.

| Step | What's proved | What's only tested |
|-|-|-|
| Uploading | Only an upload saves taps. It hands the database just the taps that were sent, as its own table's, and in seats that the table has | Spotting repeats, and which uploads are refused for other reasons |
| Splitting | Each tap goes in exactly one visit. No visit has two seats, two tables or an idle gap in it. A seat's taps are split only at an idle gap or a reset | The order of visits in a list |
| Resets | Two taps with a reset of their seat between them are never in one visit. A reset ends only a visit that's still going on. It joins no visits, and changes no other seat's or table's | |
| Stuck seats | A visit is stuck just if it has over 100,000 taps. It keeps its true seat, times and count | Which stuck visits a report or a list shows, a report's count of them, and the fields in `stuck_visits` |
| Seats to check | Given a seat's taps on a day, it looks faulty just if they're over 100,000, or no pause between the day's start, those taps and its end lasts an hour | Sorting taps into seats and local days, leaving out resets, and counting and listing the report's days |
| Finding a day's visits | Taps and resets are read a page at a time. That finds just the visits that began in the time asked for, each whole and once, with any reset that ended it | Asking the database for the right pages, and where a local day begins |
| Leaving out | A visit that isn't stuck is excluded, out of hours or kept just as the rules above say. None is kept if it has a tap during an exclusion of its seat. None is lost to another seat's exclusions, or to hours that hadn't begun. A report keeps just the visits with no reason to be left out, and counts each of its others once, under its reason | Finding the hours, holidays and exclusions. A visit's local day and time. Which left-out visits fall on the report's days |
| Listing | A listed visit has the right `taps`, `reset` and `ended_at`. If it isn't stuck, it has the right `left_out` | Its other fields, including the readings as they're shown |
| Readings | Each opening has one reading, with the furthest progress made in it. It ends at the next close, the next opening or progress in another story, or else at the visit's last tap. No two in a visit overlap | |
| Displays | A visit is matched with just the tiles that its table displayed from its first tap to its last. It's a story's reader just if it opened the story while that was on display, with the total time and furthest point of those readings. Every other opening counts as off display. A tile that moved counts where it was first opened, or else where it first was. The stories together never get more time than the visit took | Finding the layouts |
| Counting | A visit counts once for each story on display during it, in that position and kind of day, and changes no other story. One that's only in the baseline adds no reader | Which visits belong to the report or its baseline, and their kinds of day |
| Baseline | It includes the report's own days, and only those take it back before the day of a table's first reset, unless that's after `to` | Finding first resets and their local days, and that it otherwise has 90 days |
| Pull | It's a story's openings over its expected openings, in the tiles that have an expectation. Only other stories' rates set that expectation. Pull is 100 if the story matched their rate in each of those tiles, and at most 100 if it never beat it. It's at least 100 if the story never fell short, or if less than one opening was expected | The figures shown in `tiles` |
| Ranking | Each story that was on display in one of the report's visits is listed once. Its completion, stay and mean progress come from its own readers and length. Verdicts, ranks and the order follow the tables above, as do a ranked story's hold and attention. No story is ranked or singled out if both the openings and the expected openings behind its pull are under 10 | The hold of a story with no rank, `mean_seconds`, titles, and the lists `overlooked` and `loses_readers` |

Who may call what is only tested. Each route that the server has is tried with each kind of caller, and a test checks
that an upload's reply doesn't depend on another table's taps. Each route that writes is also tested with a token that
ends while its request is arriving. A route that's open to anyone doesn't build, apart from a health check.

Code that took readings from a stuck visit wouldn't build, since its taps aren't kept in memory.

It's proved that taps are read back for visits only by a list, or by the kind of long database read that a report uses.
That those leave connections for uploads, and that a list gets 503 in a crowd, is only tested.

test/model.py compares the built program with a plain model on random taps, to the microsecond. It has
several galleries, idle gaps, clock changes, stuck seats, resets, hours and exclusions, and more days than a baseline.
slow/model_seeds.py runs it on more seeds. test/stuck.py has a seat that's stuck for a month, and
slow/shapes.py tries long visits and tiles that often move. slow/limits.sh asks for the largest lists and reports,
alone and in crowds. test/rotation.py turns resets on in mid-season, and test/stolen_token.py replaces tokens
while they're in heavy use. Uploads are also tested under races, crashes
and lost replies.

Checked at run time: the database refuses an `update`, a `delete` or a `truncate` of taps, whoever
sends it. Arithmetic that overflows fails its request, and the proofs are about calls that return.

## Limits on size
Reports and visit lists are worked out from the taps each time, at about a million taps a second, and one that
takes over five minutes gets 504. That includes all the taps of a stuck visit that began in its days or baseline.
In a trial, one of 40 million taps took 16 seconds, with the whole service in 20 MB. Tiles that often move slow a
report: with 20 that moved each minute, 86,400 taps and resets took up to 16 seconds.

A report gets 507 if it needs more than 256 MiB, and a list if it needs more than 512, which no stuck visit can cause.
A list holds all of its day's readings and visits, of which a faulty seat that keeps resetting can make many:
3.2 million readings in 864,000 visits fit. A report holds all the layouts shown during
one visit: 20,000 of 100 tiles each fit, and over 20,000 may get 507. It holds every entry in its stories' `tiles`
too: those of 3,000 stories in 100 positions for a year fit, if the positions have short names.

Ten thousand exclusions add under 0.1 seconds to a year's report, and 100,000 add about 0.4. A report or a list
loads all of its gallery's that end after its first day or baseline begins: a million fit, and three million don't.
A report also loads its days' schedules: 36,600 of 50 periods each fit.

A list or a report within these limits is always answered, apart from a list's 503 in a crowd.
