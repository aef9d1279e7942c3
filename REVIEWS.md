# Reviews

## 2027-01-09, of f61dcbc

One small bug was found. Nothing broke a rule of SPEC.md, lost a crate or miscounted money.

### The bug: a rail can be taken up with no word of it in the Gazette

- **Input.** Pause a new game at once, and lay a third rail for broad on Eastport to Kingsferry.
  Play until May 1846 begins, and pause. Convert Skarn to Tarnwick to broad, Highfell to Greyscar to
  standard, and Saltby to Aldmoor to narrow, which leaves £143. Still paused, take up the standard
  rail of Eastport to Kingsferry.
- **The right answer.** The Gazette says "May 1846. The standard rail is taken up from Eastport to
  Kingsferry, and its iron is sold." The ticket says of taking up a rail, "It goes in the Gazette."
- **What it did,** in Chromium. The rail came up and the purse went to £198, but that story was never
  shown, and there's no way to reach it. The whole Gazette was four stories of free trains, two at
  Skarn, one at Highfell and one at Saltby. None of those towns is on this line.

### For the owner to decide

- **Part of "trains of the gauge that stays are never held up" has no proof and no test.** In a copy,
  drivers were made to refuse any line whose rail is waiting to come up. All 247 claims were still
  proved, and all 198 tests passed. The program as committed is right: in 2,496 take-ups, trains set
  out beside a waiting rail 99 times, where in the copy none did. Should it have a check?
- **A game that isn't being saved is lost by opening a second tab.** With the storage full, build a
  shed, open another tab, close it, and make room. The first tab still has the game, but offers only
  "Reload", which loses the shed and its lesson. README.md allows this, and it could cost a period.
- **A kept game that can't be read is overwritten at once.** With its last byte cut off, one visit
  replaced it and its lessons, and kept no copy. README.md allows this too.
- **Freight can be slower than README.md's samples,** which give 18 minutes and 40 seconds. With the
  orders below, one crate took 24 minutes, or 15 of the game's years, and one loaded train stood for
  a minute. Neither has a limit.
- **Freight goes round a closure that it could wait out,** as README.md says. Closing Skarn to
  Tarnwick did make the route between them 162 miles.
- **Taking up a rail also hands out the free trains for other lines' unfinished work,** as in the
  bug's input, where they came before any gang had started.
- **A lesson's notice covers towns' names** for its 12 seconds, unless it's closed. At 1366 by 768 it
  overlaps Port Regent, and at 667 by 375 Pippin and Lowmouth as well.

### What else was tried

- 6,000 generated games with a full purse, mixing conversions, third rails, take-ups, sheds and orders
  for the fleet. Each was reopened after every round of orders, ran on for 26 years, and was then
  left to the class. While the orders were given, no wagon was off its rails and no rail waited for
  nothing. No track was left without a train, nothing panicked, and the class always united the
  island. The eight games with the slowest crates were run on until those arrived.
- Taking up either rail of every line, with either third rail, in each of 24 months, beside the same
  game with no order. Each paid exactly its miles and changed no other line, and the longest wait was
  under six seconds. In three, a standing train of the gauge that stays set out on the line up to
  four seconds later than it would have, long after the rail was up.
- In Chromium: Enter held down on a take-up; a third rail laid again, and the other rail taken up; a
  second tab opened while a rail waited and a dialog was open; "New class" canceled and then accepted;
  "Start again" after a scrapping; dark mode; and a phone.
- Eight edits that make a kept game with a waiting rail unlawful or unreadable. Each was refused,
  with the warning.
- Names and counts at sixty sizes of screen, with a stranded train in every town and a heap in most.
  None was cut off or overlapped.

## 2027-01-09, of 1cd8360

One bug was found, which is rare but loses a class's game. Nothing broke a rule of SPEC.md. The code
hasn't changed since the review above, so its bug and its questions still stand.

### The bug: two tabs that load together can both have the game, and one wipes out the other's

- **Input.** Keep a new game, paused in March 1846, and have it open in two tabs. Reload both at the
  same moment, and repeat until neither says that the game has moved. In one, build a shed at Marlow,
  play until August, and pause. In the other, press "Carry on". Then reload the first.
- **The right answer.** One tab stops as they load, and the shed and its lesson are kept. README.md
  says that any tab but the last "stops, says that the game has moved, and saves nothing more", and
  that a reload "never loses an order or a lesson".
- **What it did,** in Chromium, with the released site and room in the storage. Neither tab stopped or
  gave a warning. The first played and saved as usual, up to August 1846, £409 and one lesson. "Carry
  on" in the second put March 1846, £600 and no lessons in its place, and the first came back as that.
- **How often.** A script reloaded two tabs together 60 times, and opened two together 60 times. Both
  kept the game in 26 of those, and in 15 the play was then lost. In the other 11, one tab stopped at
  its next save. It wasn't seen in 80 reloads that were 25 or 150 ms apart, or in 30 restarts of a
  browser that restored both tabs.

### For the owner to decide

- **A town's orders move under the pointer while the game runs.** In a new game, open Kingsferry's
  card, and late in May 1846 point at the word "Buy" on "Buy a standard train". In June the line about
  porters comes back, and the orders drop 25 pixels. A click just after that built the £400 shed in
  place of the £150 train, and an order can't be undone. Four other border towns' cards stayed still
  for the 45 seconds that they were watched.
- **A small, short window leaves almost no desk.** It's 54 pixels high at 480 by 320. At 546 by 263,
  which is about a small laptop zoomed to 250%, it's 28 pixels high and starts below the window's
  edge. README.md only promises that the map's names fit.

### What else was tried

All of it was in Chromium, and nearly all without a GPU.

- 63 games played through the page's buttons, with about 5,000 orders, beside a separate model of the
  rules. About half began with a purse edited to £30,000. Each price, forecast, route's cost, detour,
  count of territories and count of stranded trains agreed. So did the carries, within what ties
  between routes allow. Each game came back the same from a reload.
- The class, left with 42 of those games and an empty purse. It kept to one gauge in each, and united
  the island within 11 minutes of play.
- One game run for 600 years. It didn't slow down, its memory and its save didn't grow, and it reopened.
- Double clicks and double taps, at two speeds, on conversions, third rails, a shed and "Carry on".
  None gave a second order.
- Storage that the browser blocks; Back to the page, with and without a second tab opened meanwhile;
  Escape five times on "The game has moved"; and resizing while zoomed in.
- Fifty trains on "Fast", with the class deciding and the processor slowed four times. It ran at about
  50 frames a second.
