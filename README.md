# Where the Gauges Meet

This game shows a history class why it mattered that early railways couldn't agree on their gauge,
which is the width of the track.

The class inherits Trevalia, an invented island with three gauges. A wagon can't leave its own, so
crates heap up wherever two meet, and porters carry them across. The class converts lines, lays third
rails and builds sheds that change wagons' wheels. Eight lessons are ticked off along the way, each
with a note of what really happened.

**The lessons' history was written from memory, and should be checked before it's taught.**

## Running it

You need the Stet language, and a browser that has WebGPU. Run `stet run` in this folder, and open
http://127.0.0.1:8080. Click a town or a line on the map to open its card on the desk beside it. Drag,
pinch or scroll to get closer.

## A first lesson

1. Click Pause, the first of the three buttons beside the purse. Click "Start again from
   1846" at the foot of the desk, and then "Start again". It's March 1846, and the purse has £600. The
   ledger shows 52 hand carries in 100 crates, and 3 territories.
2. Click Greyscar on the map. On its card, set "Follow a crate to" to Aldmoor. The crate is carried by
   hand at Threeways, so its route costs "124 miles + 90 for handling = 214".
3. Click Threeways, where all three gauges meet. Its card says "56 crates are waiting for 6 porters."
4. Click "Build a wheel-changing shed", which promises "32 fewer carries". The purse falls to £200,
   and the carries to 20.
5. Click Greyscar, and follow a crate to Aldmoor again. It now stays in its wagon, and the route costs
   "124 miles + 50 for handling = 174".
6. Click Kingsferry, and then Eastport under "Lines to" on its card. "Convert to broad" warns of "3
   more carries, and strands 1 train". Ask the class why, and then click it. The purse falls to £90,
   and the carries rise to 23, since the border has only moved.
7. Click Play, the second button, and click Pause once it's May. The line is now "55 miles of
   broad gauge, 7 ft", and the map shows "1 stranded" at Kingsferry.
8. Click Kingsferry, and then "Rebuild". The card says "Rebuilding for broad".
9. Switch on "Let the class decide, and watch", and click Fast, the third button. Within two
   minutes the ledger shows 0 hand carries, 1 territory and "Broad 1,482 miles".

## What is proved

These hold of the code in site/src/rules, after every order and every tick of the clock.

- **A wagon never runs on track of the wrong width,** or on a line that's being relaid. Its wheels
  change only while it stands in a town, in a shed or by a rebuild that was paid for.
- **Trains never collide or jump.** A train runs the whole of its line at a steady pace, and never
  meets another head-on or runs into the back of one.
- **A line is converted only after its last wagon has left.** No train enters it while it's closed,
  and it can only reopen in the gauge that was ordered.
- **Transferring cargo never changes the number of crates.** Each crate that was shipped is in just
  one heap, train or porter's hands, or was delivered in the town that it's addressed to. A train
  holds at most 12, and a porter one.
- **The routes are the cheapest, handling included,** over the track that's open at that moment.
  "Follow a crate" is given that same route, and its true total cost.
- **Freight takes those routes.** A new crate starts on the platform that has the cheapest way, and
  only changes hands in a town. If the track changes, it finishes the step that it's on and takes the
  cheapest way from there, so its whole journey may cost more than a new crate's would.
- **The money adds up.** An order is taken only if it can be paid for, and the work that's begun is
  the work that was ordered. Each order and delivery changes the purse by exactly its price.
- **Taking up a rail is paid for once, and changes no other line's track.** It's allowed, and waits
  for a train, just when [the rules](#the-rules) say. It never closes the line to the gauge that stays,
  whose trains keep their pace and their loads, and stop no longer for the order.
- **Every train is accounted for.** The fleet is the 26 that were inherited, plus those that were
  bought or given, less those that were scrapped.
- **Buying, rebuilding or scrapping changes just one train.** The order is taken just when the rules
  allow it, and any crates aboard are set down on the train's old platform. A rebuild lasts 160 ticks,
  in which the train stands empty and nothing interrupts it.
- **A kept game never opens in an impossible state,** however it was damaged or edited. None has a
  wagon on the wrong width, a line being relaid under a train, a crate in two places, or a crate or a
  train that's unaccounted for. That's checked at every opening, and the check is proved to be enough.
  Its routes are worked out again, so they're the cheapest.
- **If a kept game opens, it's the very game that was kept,** down to what the towns will send next
  and the choice between equal routes. That's so long as the browser gives back what it was given.
- **Of the news so far, the Gazette picks every story of this month and last,** newest first, and
  older ones only to make up four. So each is picked for at least a whole month.
- **The lesson on one gauge is done just when every line is open to one gauge.**

One thing is proved of the page. A tab only saves once it's been told that it still has the game, and
either that there's no play that it hasn't seen, or that the class chose "Play on here".

The proofs don't cover what the page shows, or which orders its buttons give. Nor do they say that the
table of towns and lines is right, or that the program never stops with an error.

## What is only tested

- Only tests show that things get moving at all. The proofs would still hold if no train set out, no
  porter lifted a crate and no gang finished. One test has a train set out beside a waiting rail.
- Every crate gets there in the end, whatever is ordered and whenever. This is the weakest rule, and
  generated orders have twice found a way to leave a crate for ever.
- An inspector with his own fare table adds up what each crate pays, while lines close and reopen.
  The average journey is compared with a stopwatch, and a recorded game has to replay exactly.
- Tests time the runs, the gangs, the sheds, a waiting rail and a month. They check what the towns
  send, the porters who turn out, the free trains, and which stranded train an order takes.
- They read back the cards, a route's detour and split of costs, the ledger, what gets into the news
  and how it's printed, the other lessons, the class's votes and the first lesson above.
- They check when the game is saved, the notices, and which tab has the game. An undamaged game must
  reopen unchanged, and one with a driverless train or an impossible count must be refused.
- Two scripts load tabs together, and watch the orders on all 43 cards at three sizes of window. The
  towns' names are tried at 77 sizes, and the desk's reach at 17.
- Tests read the picture's pixels, count its crates, and look for rails under each running wagon. The
  seasons, smoke, sparks, ships and coins were only checked by eye.

## The rules

### Time and money

- The clock ticks 20 times a second. A month is 160 ticks, and Fast is four times as quick.
- A conversion costs £2 a mile, a third rail £4 a mile, and a shed £400.
- A train costs £150 to buy, and £60 to rebuild.
- A delivery earns £1, and a scrapped train £20. A rail that's taken up earns £1 a mile, which is paid
  with the order.

### Freight

- A route costs its miles, plus 90 for each carry by hand and 50 for each change of wheels. Changing
  trains within one gauge is free.
- Freight doesn't wait for a line to reopen while there's another way. So while Skarn to Tarnwick is
  closed, a crate between them is sent 162 miles and not 52.
- A town calls out more porters as its heap grows, and stops sending when too much is under way.
- Wagons run in trains of three. A train that sets out for a long-neglected crate keeps on until it
  gets there.
- Every line is a single track, and trains needn't take turns. One waits for as long as others keep
  coming the other way.
- There's no limit on how long a crate or a train may wait. In 12,000 random layouts, the slowest
  crate typically took three minutes, and at worst 18. In 4,000, no loaded train waited more than
  about 40 seconds. **The 18 minutes and 40 seconds are samples, and not limits.** A review saw a
  crate take 24 minutes, and a loaded train wait for a minute.

### The track

- A line has one job on it at a time. A conversion closes it at once, waits for it to clear, and then
  takes seven seconds. A third rail goes in under traffic.
- A shed goes up at once, and takes three seconds to change the wheels of a train, loaded or not. It
  frees the trains that are stranded in its town.
- Either rail of a line that has a third can be taken up, even with an empty purse. That leaves a
  plain line of the gauge that stays, which can be given a third rail again.
- The rail comes up at once, even in a pause, and trains of the gauge that stays are never held up by
  the work. Their drivers may still choose another way, as the routes change.
- If a train is running on that very rail, the rail waits, and no more trains of its gauge enter the
  line. It comes up in the tick that the last one comes in, which is within six seconds. Until then
  the card says so, and offers nothing else.
- A line with a third rail isn't offered a conversion to either of its own gauges. The rules still
  allow one, since an old game may have one under way.

### The fleet

- A town's gauges are those that its lines will have once the gangs have finished, third rails
  included. From its card, a train can be bought or rebuilt for any of them.
- A train is stranded if it stands in a town that has neither its gauge nor a shed. Only such a train
  can be rebuilt or scrapped. The card has orders for each gauge that's stranded there, which take the
  oldest such train.
- From the order for a rebuild on, a train counts as one of its new gauge. If the town loses that
  gauge meanwhile, it isn't stranded until it's done. Other trains still come for its platform's crates.
- None can be bought while the island has 40 trains or more, but free trains still come.
- Free trains are given as work on a line is finished, or a rail comes up. A territory, which is the
  track that one wagon can reach, gets one only if it has none, and none can come through a shed. So
  one train can be left to work six lines, and heaps then grow where there's no border.

### Letting the class decide

- The class spreads one gauge over the island. It gives one order as it's switched on, and one a month.
- It rebuilds a stranded train once that train's town has the gauge that it's spreading, even while a
  gang is out. It saves up for that before it converts another line.
- It never builds a shed, takes up a rail, buys or scraps.

### The desk

- A card gives each project's price, how it would change the hand carries in 100 crates, and how many
  trains it would strand or free. Good news is green, and bad news is red.
- With a town chosen, pointing at another shows a crate's route there, and what it costs.
- A town's card counts the crates that wait for porters, and for a train of each gauge. A crate waits
  for a train if it's in a heap, and its next step is a ride or a shed. It's counted under its
  platform's gauge. One that closed lines have left no way waits for neither trains nor porters.
- The ledger's carries and territories count a project from when it's ordered, as does the lesson on
  carries. Its miles, and the lesson on one gauge, wait for the gangs. Taking up a rail doesn't tick
  "Convert a line".
- The average journey is from shipping to delivery, of the crates delivered in the last twelve whole
  months. It's in months, to the nearest tenth, with a half rounded up. It changes as each month
  begins, and is a dash if there's no crate to count. Every class inherits 5.8 months.
- While nobody gives an order, the running game never moves an order on the open card, or puts one
  where another stood. A vote of the class counts as an order. The card also moves up as play is
  resumed, when the notice of a kept game goes.
- To keep the orders still, a town's counts are below them, and a forecast has room for the most that
  it could say. A newly stranded gauge gets its orders below those that are there. The warning about
  saving lies over the title, and the desk never scrolls by itself while a card is open.

### Small windows

- With the whole island in view, every town's name and counts are whole, on any screen from 320 pixels
  up. One that's near an edge, or the zoom buttons, slides in to make room.
- From 320 by 256 up, a mouse, a finger or the keyboard can reach all of the desk, with at least 150
  pixels of it in view. A lesson's notice may cover much of a small window until it goes.
- In a window that's both under 568 wide and under 416 high, the whole page scrolls, with the desk
  below the map. There the wheel zooms only with Ctrl, and a finger scrolls the page unless the map is
  zoomed in.

### Keeping the game

- The game and its lessons are kept in the browser, with nothing to press. They're saved each month,
  and at each order, lesson and change of speed. The zoom and the open card aren't kept.
- A first visit starts running. A reload or a later visit brings the game back paused, with "Let the
  class decide" off, and no lesson is announced again. A notice gives its date, and offers "Carry on"
  and "New class".
- No time passes while the page is closed, and the game goes on just as it would have. A paused game
  comes back exactly. A running one may go back by a month at most, and never loses an order or a
  lesson. But a browser that's killed, as in a power cut, can lose its last minute of saves.
- "New class" asks first, and starts a new game running with no lessons ticked. "Start again from
  1846" keeps the lessons. Either one replaces the kept game at once.
- A game that an earlier version kept still opens. If it's from before the class ran the fleet, the
  crates that it had under way are left out of the average journey.
- If the kept game can't be read, or is one that the rules forbid, a new game begins, and the page
  says that the old one couldn't be opened. Its lessons go with it. An edit that keeps to the rules,
  such as a fuller purse, isn't noticed.
- If the browser won't keep the game, play goes on, and the desk says that it isn't being saved, for
  as long as that's so.

### Several tabs

- Just one tab has the game, however close together they load. It's the one that was opened last, or
  in a dead heat any one. Each other stops, says that the game has moved, and saves nothing more.
- That holds even while the game isn't being saved, so the new tab then has only what was last kept.
  If nothing can be stored and the clock has been set back, it's the new tab that stops.
- A stopped tab offers "Reload". One that was warning that its game isn't being saved also offers
  "Play on here", and says that this gives up anything done in the other tab. That takes the game back
  exactly as this tab has it, paused, and every other tab stops. It's saved as soon as there's room.
- Otherwise a tab never saves over play that it hasn't seen. If the old tab saves while the new one is
  loading, the new one reads the game again, or stops if it already has an order or a lesson of its
  own. A browser has no lock to keep apart two saves in the same few milliseconds.

## For the next programmer

    stet prove             # proves the claims
    stet test              # takes several minutes, since it draws the map in software
    stet test --scripts    # also drives the built site from test/, with Python and Chromium

**The scripts in test/ start Chromium without its sandbox.**

The code is all in site/src.

- rules/ is the world, in whole numbers. Start with world.stet, whose parts are in world/. A train's
  id is its place in the list, so whatever is kept by id has to close up when one is scrapped.
- picture/ draws it, starting from scene.stet. desk/ is the panel, and game.stet is the state of play.
- autosave.stet says when the game is saved, keeping.stet reads and writes it, and tabs.stet settles
  which tab has it. A game of fifty years is about 75 KB. After changing a saved type, run `stet accept`.
- The tests share helpers.tests, picture/looking.tests and rules/fixtures.tests.

Never merge a spec function or a test's model with the code that it checks, or one slip could change
both. After changing the drivers, look for lost crates with
`stet test site/src/rules/world.tests --for 10m`, and the same for mixed_orders.tests.

Of Stet's parts it uses the look, icons, toasts, tooltips, the dialog, extra/gestures, and
extra/zoomable's rules and buttons. It leaves the `Zoomable` view, which enlarges markup, since the
canvas has to be drawn again at each scale to stay sharp. It leaves extra/data_table, since the
three companies are a map's legend and a route is a list, with nothing to sort or filter. It leaves
`storage.slot`, which keeps a value the same in every tab, since here only one tab may have the game.
