# Reviews

## 8 January 2027, at 4ebc0ab
I read the code and ran the built program. These gave the right answers:
- Odd names, numbers, times and time zones, repeats within an upload, and paging five of the lists by one.
- test/model.py on the seeds 101 to 103.
- Forty tables sending every upload to two copies at once, one of which was killed and restarted. Each tap was
  listed once, and the report and the lists agreed.
- Database connections cut during a report and a list (503, and the next report worked), 150 reports at once,
  uploads during crowds of lists and reports, and changing taps by SQL.
- Reports on 2,000 stories, and on tiles that move every 20 or 60 seconds.

### Bug: a large visit list sometimes gets 500
**Input.** A gallery in UTC has a table of 10 seats. Every tenth of a second of 2 June 2025, the next seat in turn
opens a story, and sends a reset 50 ms later. That's 864,000 visits. Ask for `GET /tables/:id/visits?day=2025-06-02`
several times, alone and 32 at once.

**Right answer.** The list, or 503 in a crowd. README.md says that 864,000 visits fit, and rule 12 in NOTES.md says
that each list in a crowd is answered or gets 503.

**What it did.** Two of 6 lone requests, and 4 of 128 in crowds, got 500 with "this needs more CPU time than a
request's limit of 250 ms: ask for less at a time". A caller can't ask for less than a day. It comes and goes, so
some crowds had none, and asking again usually works. It also happened with 1 seat and with 64.

It doesn't need resets. With 32 seats that each open a story 100,000 times, a tenth of a second apart (README.md's
3.2 million readings), 6 of 128 in crowds got the same. I didn't see it with 345,600 visits, or in any report.

### For the owner to decide
Each of these follows the written rules, and could still mislead a curator. The worst is first.

1. **Turning resets on can make every story `overlooked`.** Four equal stories rotate daily through four positions.
   Each day ten groups of four people take a seat, 70 seconds apart, and each of the four reads a different story.
   With no resets, or with resets on all 90 days, the last 30 days' report gives each story pull 100. With resets on
   just the last 30 days, all four get pull 49 and `overlooked`, since the baseline's merged visits opened more
   stories each. Nothing warns of it. Should a baseline reach back to before a table sent resets?
2. **A faulty seat that sends resets changes the verdicts, and isn't pointed out.** In that gallery, with resets
   throughout, seat 2 opens one story 100,001 times. It's stuck, and the pulls stay 100. With a reset every 10
   seconds among those taps, that story gets pull 260 and `loses_readers`, the others get 52 and `overlooked`, and
   nothing is left out. NOTES.md leaves it to a curator to exclude the seat. Should the report name it?
3. **Pressing Finish doesn't count as reading until then.** An opening, and a reset 55 seconds later, make a reading
   of 0 seconds and hold 0. With a `close` a second before the reset, hold is 45. README.md says that a timeout
   shouldn't send a `close`, but not whether Finish should. Should tables be told to send one?
4. **Where other stories were never opened, pull grows with the crowd.** Another story had 30 visits in a corner, and
   no openings. One that a tenth of visits open there gets pull 1,000 after 100 visits, and 8,000 after 800.
   Should it be ranked on that?
5. **Renaming a gallery can change its past reports.** A `PUT` that leaves out `idle_seconds` took it from 300 back to
   90, and a story's hold from 100 to 0. Should it keep the saved gap?
6. **A seat with a slow fault can still take away its gallery's report.** It sends a touch each minute for 40 days,
   which isn't stuck, while 100 tiles move each minute. That's past README.md's limit of 20,000 layouts in a visit. The
   report gets 507 until that visit is excluded, and doesn't say which seat it is. Is that limit acceptable?
7. **Tiles that move often make reports much slower than README.md's million taps a second.** With 20 tiles moving
   each minute, 7 hours a day for 90 days, 86,400 taps and resets took 5 seconds on 8 seats and 16 on 64. With
   one layout a day, 8 seats took 0.2. Is that fast enough?
