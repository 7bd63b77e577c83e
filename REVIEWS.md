# Reviews

## 8 January 2027, at 4ebc0ab
I read the code and ran the built program. These gave the right answers:
- Odd names, numbers, times and time zones, repeats within an upload, and paging five of the lists by one.
- test/model.py on the seeds 101 to 103.
- Forty tables sending every upload to two copies at once, one of which was killed and restarted. Each tap was
  listed once, and the report and the lists agreed.
- Database connections cut during a report and a list (503, and the next report worked), 150 reports at once,
  uploads during crowds of lists and reports, and changing taps by SQL.
- Reports on 2,000 stories, and on tiles that move every 20 or 60 seconds.

### Bug: a large visit list sometimes gets 500
**Input.** A gallery in UTC has a table of 10 seats. Every tenth of a second of 2 June 2025, the next seat in turn
opens a story, and sends a reset 50 ms later. That's 864,000 visits. Ask for `GET /tables/:id/visits?day=2025-06-02`
several times, alone and 32 at once.

**Right answer.** The list, or 503 in a crowd. README.md says that 864,000 visits fit, and rule 12 in NOTES.md says
that each list in a crowd is answered or gets 503.

**What it did.** Two of 6 lone requests, and 4 of 128 in crowds, got 500 with "this needs more CPU time than a
request's limit of 250 ms: ask for less at a time". A caller can't ask for less than a day. It comes and goes, so
some crowds had none, and asking again usually works. It also happened with 1 seat and with 64.

It doesn't need resets. With 32 seats that each open a story 100,000 times, a tenth of a second apart (README.md's
3.2 million readings), 6 of 128 in crowds got the same. I didn't see it with 345,600 visits, or in any report.

### For the owner to decide
Each of these follows the written rules, and could still mislead a curator. The worst is first.

1. **Turning resets on can make every story `overlooked`.** Four equal stories rotate daily through four positions.
   Each day ten groups of four people take a seat, 70 seconds apart, and each of the four reads a different story.
   With no resets, or with resets on all 90 days, the last 30 days' report gives each story pull 100. With resets on
   just the last 30 days, all four get pull 49 and `overlooked`, since the baseline's merged visits opened more
   stories each. Nothing warns of it. Should a baseline reach back to before a table sent resets?
2. **A faulty seat that sends resets changes the verdicts, and isn't pointed out.** In that gallery, with resets
   throughout, seat 2 opens one story 100,001 times. It's stuck, and the pulls stay 100. With a reset every 10
   seconds among those taps, that story gets pull 260 and `loses_readers`, the others get 52 and `overlooked`, and
   nothing is left out. NOTES.md leaves it to a curator to exclude the seat. Should the report name it?
3. **Pressing Finish doesn't count as reading until then.** An opening, and a reset 55 seconds later, make a reading
   of 0 seconds and hold 0. With a `close` a second before the reset, hold is 45. README.md says that a timeout
   shouldn't send a `close`, but not whether Finish should. Should tables be told to send one?
4. **Where other stories were never opened, pull grows with the crowd.** Another story had 30 visits in a corner, and
   no openings. One that a tenth of visits open there gets pull 1,000 after 100 visits, and 8,000 after 800.
   Should it be ranked on that?
5. **Renaming a gallery can change its past reports.** A `PUT` that leaves out `idle_seconds` took it from 300 back to
   90, and a story's hold from 100 to 0. Should it keep the saved gap?
6. **A seat with a slow fault can still take away its gallery's report.** It sends a touch each minute for 40 days,
   which isn't stuck, while 100 tiles move each minute. That's past README.md's limit of 20,000 layouts in a visit. The
   report gets 507 until that visit is excluded, and doesn't say which seat it is. Is that limit acceptable?
7. **Tiles that move often make reports much slower than README.md's million taps a second.** With 20 tiles moving
   each minute, 7 hours a day for 90 days, 86,400 taps and resets took 5 seconds on 8 seats and 16 on 64. With
   one layout a day, 8 seats took 0.2. Is that fast enough?

## 8 January 2027, at 16438c7
A second review of the same code, which looked where the first didn't. I ran the built program, and these were right:
- Exclusions and layouts in the years 0 and 10000, at a leap second, and at times finer than a microsecond.
- Up to 32 callers at once writing the same layout, schedule, holiday, exclusion or story, and deleting an
  account while it writes on 64 connections.
- Upgrading from 2c8959c with 7 million taps, while the old copy took uploads and ran reports. The figures
  stayed the same, every upload was listed, and none waited over 1.5 seconds.
- Clock changes in 598 time zones, where each day's list and report had the same number of visits.
- Two million taps from a frozen clock, abandoned reports and lists, and overlapping uploads during long ones.

The first review's bug is still open.

### Bug: a table's token can't be replaced while its holder keeps uploading
**Input.** With one table's token, 16 connections each send `POST /taps` again as soon as it's answered, with 2,000
newly numbered touches each time. A second later, an admin sends `POST /tables/:id/token`.

**Right answer.** A prompt 201, and then 401 for the old token. README.md says that this route ends the last token.
It's the only way to shut out a stolen token or a runaway table, since a table can't be deleted.

**What it did.** It waited 30 seconds and got 503 ("it can't be done now"), and the old token went on working. That
happened in all 8 tries with 16 or 32 connections, four of them in a row. Over 3 million taps were saved during
each wait that I counted, and a saved tap can never be deleted. With 8 connections, 1 try of 3 failed, and with
4 it took half a second.

It can also fail other tables' uploads. When the 16 connections kept repeating one upload, the replacement took
7 seconds, and 9 of 289 small uploads from another gallery's table got 503. So did 1,290 of the repeats.
With no replacement, none of either did.

### Bug: a year's report on a large collection gets 500
**Input.** There are 3,000 stories. A gallery in UTC has a table of one seat, which shows 100 of them at random in
the same 100 positions. It draws again every 10 minutes from 10:00 to 17:00, on every day of 2025. Five seconds
after each draw, a visitor opens one story. That's 15,330 taps. Ask for
`GET /galleries/:id/report?from=2025-01-01&to=2025-12-31`, with nothing else going on.

**Right answer.** The report. This is within all of README.md's limits on size, and none of those is on stories.

**What it did.** Six of 8 requests got 500 after 3 seconds, with "this needs more CPU time than a request's limit of
250 ms: ask for less at a time". The other two had 522,255 entries in `tiles`. With a draw every 5 minutes, 3 of 3
failed on the year, and 1 of 3 on 90 days. I didn't see it in reports with under 300,000 entries.

### For the owner to decide
These follow the written rules too. The worst is first.

1. **A faulty seat can hide all of its visitors, with no sign in the report.** A seat sends a touch each minute from
   1 January 2025, and no resets, and has 20 real readers a day. After 45 days, the last 30 days' report has
   `visits` 0, nothing left out and no `stuck_visits`, since it's all one visit that began earlier. Once it's stuck
   it's named, but only until its start leaves the baseline. The report to 31 March has it, and those to 1 and 30 April
   don't, though it's still stuck. Should a report name a long visit that's still going on during its days?
2. **A schedule can't say "closed on holidays".** With no `holiday` periods, Christmas Day took Wednesday's hours, and
   its 20 visits counted. A period from 00:00 to 00:00 gets 400. A curator has to exclude each holiday, or make up
   a minute of opening. Should there be a way to say it?
3. **A table whose clock has lost the date isn't noticed.** Its taps for 1 January 1970 were accepted, so they're
   in no report that a curator would ask for, and can't be corrected. Should taps that old be refused, or pointed out?
4. **Uploads can hold up a lone visit list.** While 12 tables each sent a backlog as fast as they could, a list of one
   visit took 23 seconds. With 24 tables it got 503. A report took under 0.3. Is that acceptable after an outage?
