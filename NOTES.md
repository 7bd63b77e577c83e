# Notes

## Open questions
None.

## Rules that must always hold
1. Every tap belongs to exactly one listed visit, stuck or not, however late, often or out of
   order it's uploaded.
2. Different seats are never merged into one visit, and nor are different tables.
3. Idle time after a visit's last tap never counts as reading, and no moment counts for two stories.
4. A story is judged only on visits during which its tile was on display.
5. A story gets no credit for a prominent position, and no blame for a poor one. README.md gives the one
   limit that the owner has accepted, for tiles that move the same way in every visit.
6. A table can add only its own taps, and can read nothing.
7. A saved tap is never changed or deleted.
8. Once a token has been replaced or its account deleted, nothing more is saved on its authority.
9. No story is ranked or singled out when both the openings and the expected openings behind its pull
   are under 10.
10. A report's figures are just what they'd be had the stuck visits' taps never been sent.
11. No report or visit list runs out of memory on a stuck visit, however long it is.
12. An upload doesn't wait for reports or visit lists to finish. In a crowd, each list is answered or gets 503.

## Other rules
- A read that began before its token ended may still be answered.
- An upload is saved whole or not at all. A refusal names the tap: one with an unknown seat or story,
  the wrong fields for its action, or a time before 2 January 1900 or over an hour ahead of the server's.
- A tap whose number its table has used for a different tap gets 409, so a table mustn't reset its counter.
- Every uploaded tap outside a stuck visit counts as a visitor's, so a table has to leave out those of
  staff and of its own demonstrations.
- A late tap or a longer idle gap can make a visit stuck, and a shorter gap can split one into visits that count.
- Taps at the same moment are taken in the order of their numbers.
- Progress in a story that the visit didn't open, such as one left open by the last visitor, isn't a reading.
- A visit that opens a story several times is one reader, with the total time and the furthest point.
- A reading that began while its tile was on display isn't cut short when the tile goes.
- A layout has each position and each story at most once. One with no tiles is a blank screen.
- A story is compared only with other stories on its gallery's tables, so tiles have to move before any is ranked.
- Positions are compared by their exact names, so tables with different screens need different names.
- A tile's expected openings are rounded down to a millionth. When a pull is worked out, less than one
  expected opening counts as one, and a story that then had no openings gets 100.
- A holiday applies to every gallery, and counts as a holiday even at a weekend.
- Changing a layout, a holiday, a story's length or a gallery's settings changes reports on past days too.
- A visit that's still going on is reported as far as it has been uploaded.
- A table's gallery and seats are fixed, so one that moves is registered anew.
- Names of galleries and accounts, titles of stories, and names of a gallery's tables are unique (409).
- If a gallery's clocks go back over midnight, the new day begins at the first of its two midnights.
- A day has to be in the years 1900 to 9998.
