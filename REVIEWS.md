# Reviews

## 2027-01-09, of f61dcbc

One small bug was found. Nothing broke a rule of SPEC.md, lost a crate or miscounted money.

### The bug: a rail can be taken up with no word of it in the Gazette

- **Input.** Pause a new game at once, and lay a third rail for broad on Eastport to Kingsferry.
  Play until May 1846 begins, and pause. Convert Skarn to Tarnwick to broad, Highfell to Greyscar to
  standard, and Saltby to Aldmoor to narrow, which leaves £143. Still paused, take up the standard
  rail of Eastport to Kingsferry.
- **The right answer.** The Gazette says "May 1846. The standard rail is taken up from Eastport to
  Kingsferry, and its iron is sold." The ticket says of taking up a rail, "It goes in the Gazette."
- **What it did,** in Chromium. The rail came up and the purse went to £198, but that story was never
  shown, and there's no way to reach it. The whole Gazette was four stories of free trains, two at
  Skarn, one at Highfell and one at Saltby. None of those towns is on this line.

### For the owner to decide

- **Part of "trains of the gauge that stays are never held up" has no proof and no test.** In a copy,
  drivers were made to refuse any line whose rail is waiting to come up. All 247 claims were still
  proved, and all 198 tests passed. The program as committed is right: in 2,496 take-ups, trains set
  out beside a waiting rail 99 times, where in the copy none did. Should it have a check?
- **A game that isn't being saved is lost by opening a second tab.** With the storage full, build a
  shed, open another tab, close it, and make room. The first tab still has the game, but offers only
  "Reload", which loses the shed and its lesson. README.md allows this, and it could cost a period.
- **A kept game that can't be read is overwritten at once.** With its last byte cut off, one visit
  replaced it and its lessons, and kept no copy. README.md allows this too.
- **Freight can be slower than README.md's samples,** which give 18 minutes and 40 seconds. With the
  orders below, one crate took 24 minutes, or 15 of the game's years, and one loaded train stood for
  a minute. Neither has a limit.
- **Freight goes round a closure that it could wait out,** as README.md says. Closing Skarn to
  Tarnwick did make the route between them 162 miles.
- **Taking up a rail also hands out the free trains for other lines' unfinished work,** as in the
  bug's input, where they came before any gang had started.
- **A lesson's notice covers towns' names** for its 12 seconds, unless it's closed. At 1366 by 768 it
  overlaps Port Regent, and at 667 by 375 Pippin and Lowmouth as well.

### What else was tried

- 6,000 generated games with a full purse, mixing conversions, third rails, take-ups, sheds and orders
  for the fleet. Each was reopened after every round of orders, ran on for 26 years, and was then
  left to the class. While the orders were given, no wagon was off its rails and no rail waited for
  nothing. No track was left without a train, nothing panicked, and the class always united the
  island. The eight games with the slowest crates were run on until those arrived.
- Taking up either rail of every line, with either third rail, in each of 24 months, beside the same
  game with no order. Each paid exactly its miles and changed no other line, and the longest wait was
  under six seconds. In three, a standing train of the gauge that stays set out on the line up to
  four seconds later than it would have, long after the rail was up.
- In Chromium: Enter held down on a take-up; a third rail laid again, and the other rail taken up; a
  second tab opened while a rail waited and a dialog was open; "New class" canceled and then accepted;
  "Start again" after a scrapping; dark mode; and a phone.
- Eight edits that make a kept game with a waiting rail unlawful or unreadable. Each was refused,
  with the warning.
- Names and counts at sixty sizes of screen, with a stranded train in every town and a heap in most.
  None was cut off or overlapped.
