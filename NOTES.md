# Notes

## Open questions
None.

## Rules that must always hold
1. Every tap belongs to exactly one listed visit, stuck or not, however late, often or out of order it's uploaded.
   A reset isn't a tap: it makes no visit, and counts neither in `taps` nor toward being stuck.
2. Seats, tables and galleries are kept apart. No visit has taps from two seats or tables, no reset changes another
   seat's or table's visits, and no opening hours or exclusions affect another gallery.
3. Two taps with a reset of their seat between them are never in the same visit, and a reset never joins two visits.
   Opening hours and exclusions never change how taps are split into visits.
4. Idle time after a visit's last tap never counts as reading, even if a reset ends the visit. No moment counts
   for two stories.
5. A story is judged only on visits during which its tile was on display.
6. A story gets no credit for a prominent position, and no blame for a poor one. README.md gives the one
   limit that the owner has accepted, for tiles that move the same way in every visit.
7. No story is ranked or singled out when both the openings and the expected openings behind its pull are under 10.
8. A visit is left out whole, for the first that applies of `stuck`, `excluded` and `out_of_hours`. A report's `visits`
   and its three `left_out` counts add up to the visits that its tables' lists show for those days, reason by reason.
   Apart from `left_out`, `stuck_visits` and `seats_to_check`, the report is just what it would be had the left-out
   visits' taps never been sent.
9. No visit from before the day of a table's first reset sets expectations for a report on its gallery that begins
   on or after that day. A gallery with no resets has a baseline of at least 90 days.
10. A table can add only its own taps and resets, and can read nothing.
11. A saved tap or reset is never changed or deleted.
12. Nobody can keep a token alive by using it. Once it has been replaced or its account deleted, nothing more is
    saved on its authority.
13. No report or visit list runs out of memory on a stuck visit, however long it is.
14. An upload doesn't wait for reports or visit lists to finish. In a crowd, each list is answered or gets 503.

## Other rules
### Setting up
- Names of galleries and accounts, titles of stories, and names of a gallery's tables are unique (409).
- A table's gallery and seats are fixed, so one that moves is registered anew.
- A layout has each position and each story at most once. One with no tiles is a blank screen.
- Exclusions may overlap. One with a `table_id` that its gallery doesn't have gets 400.
- A read that began before its token ended may still be answered.

### Uploads
- An upload is saved whole or not at all. A refusal names the tap or reset: one with an unknown seat or story,
  the wrong fields for its action, or a time that's too early or too late.
- A tap whose number its table has used for a different tap gets 409, so a table mustn't restart its counter.
- Taps and resets at the same moment are taken in the order of their numbers.

### Visits and readings
- A visit that's still going on is reported as far as it has been uploaded.
- A late tap or a longer idle gap can make a visit stuck, and a late reset or a shorter gap can split one into
  visits that count. Hours and exclusions also apply to taps that arrive late.
- A faulty seat that keeps sending resets among its taps is never stuck, so its visits count until it's excluded.
- For `seats_to_check`, a pause of exactly an hour is an hour without a tap, at either end of the day too.
- Progress in a story that the visit didn't open, such as one left open by the last visitor, isn't a reading.
- A visit that opens a story several times is one reader, with the total time and the furthest point.
- A reading that began while its tile was on display isn't cut short when the tile goes.

### Reports
- Positions are compared by their exact names, so tables with different screens need different names.
- A tile's expected openings are rounded down to a millionth. A story with no openings has pull 100 if less than
  one was expected.
- A table's first reset is its earliest by time, so a late upload can move a baseline. It counts even if it was
  out of hours or excluded.
- Changing a layout, a holiday, a story's length or a gallery's settings changes reports on past days too.

### Days
- A day has to be in the years 1900 to 9998.
- A holiday applies to every gallery, and counts as a holiday even at a weekend.
- If a gallery's clocks go back over midnight, the new day begins at the first of its two midnights.
  A visit in the repeated time is judged by the new day's periods, at the time that the clock showed.
