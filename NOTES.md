# Notes

## Open questions
The spec leaves these open. Each has the answer that the service uses until the owner gives another.

- **How long is an idle gap?** 90 seconds or more, unless the gallery sets its own. Someone who reads
  for that long without a touch is taken to have left.
- **Are some taps not a visitor's?** Every uploaded tap is taken as a visitor's, so a table has to
  leave out those of staff and of its own demonstrations.
- **What does a position "usually" get?** What other stories got in the position of that name, on the
  gallery's tables and the same kind of day. A story isn't compared with itself, so tiles have to move
  before stories can be ranked.
- **Which kinds of day are there?** Weekday, weekend and holiday. Curators list the holidays.
- **When is a story overlooked or popular, and when does it hold or lose readers?** The thresholds in
  README.md are the programmer's choice, and haven't been tried on a real museum's taps.

## Rules that must always hold
1. Every visitor tap belongs to exactly one visit, however late, often or out of order it's uploaded.
2. Different seats are never merged into one visit, and nor are different tables.
3. Idle time after a visit's last tap never counts as reading, and no moment counts for two stories.
4. A story is judged only on visits during which its tile was on display.
5. A story gets no credit for a prominent position, and no blame for a poor one.
6. A table can add only its own taps, and can read nothing.
