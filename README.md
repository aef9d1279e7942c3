# Where the Gauges Meet

A history class inherits Trevalia, an island whose three railway companies laid their rails at three
widths. A wagon can't leave its own gauge, so crates heap up wherever two systems meet, and porters
carry them across one at a time. It's written in Stet and drawn by WebGPU.

    stet run               # serves it at http://127.0.0.1:8080
    stet test              # takes several minutes, since it draws the map in software
    stet test --scripts    # also drives the built site from test/, with Python and Chromium

## What you can do

- **Choose a line,** and convert it, lay a third rail, or take up a rail that's no longer wanted. Its
  card gives each project's price, how it would change the hand carries in 100 crates, and how many
  trains it would strand or free. Each of those is green if it's good news, and red if it's bad.
- **Choose a town,** and build a shed that changes the wheels of loaded trains. A shed also frees the
  trains that are stranded there. Its card counts the crates that wait for porters, and for a train
  of each gauge.
- **Run the fleet** from a town's card. Rebuild a stranded train for £60, scrap one to earn £20, or
  buy one for £150. The ledger's average journey shows what that's worth.
- **Follow a crate.** With a town chosen, point at another to see the route and what it costs.
- **Let the class decide,** and watch one gauge spread over the island in a few minutes. It
  rebuilds the trains that it strands, and never builds a shed, takes up a rail, buys or scraps.
- Drag, pinch or scroll to get close to the porters, and pause or speed up the seasons. Eight lessons
  are ticked off as you go, each with a note of what really happened.
- Read the Gazette, which has every story of this month and last, newest first. If those are fewer
  than four, it has the latest four.
- With the whole island in view, every town's name and counts are whole, on any screen from 320 pixels
  up. One that's near an edge, or the zoom buttons, slides in to make room.
- From 320 by 256 up, a mouse, a finger or the keyboard can reach all of the desk, with at least 150
  pixels of it in view. In a window that's both under 568 wide and under 416 high, the whole page
  scrolls, with the desk below the map. There the wheel zooms only with Ctrl, and a finger scrolls the
  page unless the map is zoomed in.

## How it works

- A route costs its miles, plus 90 for each carry by hand and 50 for each change of wheels. Changing
  trains within one gauge is free. A new crate starts on its town's best platform.
- Wagons run in trains of three, which hold 12 crates. Every line is a single track.
- A conversion closes its line at once, waits for it to clear, and then takes seven seconds. A third
  rail goes in under traffic. They cost £2 and £4 a mile, a shed is £400, and a delivery earns £1.
- A shed goes up at once, and takes three seconds over a train's wheels.
- The ledger's carries and territories count a project from when it's ordered, as does the lesson on
  carries. Its miles, and the lesson on one gauge, wait for the gangs.
- A town calls out more porters as its heap grows, and stops sending when too much is under way.
- A train that sets out for a long-neglected crate keeps on until it gets there.
- Freight takes the cheapest way that's open, and doesn't wait for a line to reopen while there's
  another way. So while Skarn to Tarnwick is closed for seven seconds, a crate between them is sent
  162 miles and not 52.
- A territory is given a free train only if it has none, and none can reach it through a shed. So one
  train can be left to work six lines, and heaps then grow where there's no border. In 12,000 random
  layouts, a layout's slowest crate typically took three minutes, and at worst 18.
- Trains needn't take turns on a single line, so one waits for as long as others keep coming the
  other way. In 4,000 random layouts, no loaded train waited more than about 40 seconds.

## Orders stay still

- While nobody gives an order, the running game never moves an order on the open card, or puts one
  where another stood. A vote of the class is an order, so a card can change when the class decides.
  The card also moves up as play is resumed, when the notice of a kept game goes.
- So a town's counts are below its orders, and a forecast has room for the most that it could say.
  A gauge that's newly stranded gets its orders below those that are there. The warning that the game
  isn't being saved lies over the title, and the desk never scrolls by itself while a card is open.

## Taking up a rail

- A line with a third rail, and no work under way, offers to take up the rail of either gauge. Its
  card has those in place of the conversions to the same two gauges.
- The iron earns £1 a mile, which is paid with the order. The line never closes, and is left as a
  plain line of the gauge that stays, which can be given a third rail again.
- The rail comes up at once, even in a pause, and even while trains of the gauge that stays are on
  the line. They're never held up by the work.
- **If a train is running on that very rail, the rail waits for it.** The ticket doesn't cover this,
  and no wagon may be on the wrong width. The order is taken and paid, and no more trains of that
  gauge enter the line. The rail comes up in the tick that the last one comes in, which is within six
  seconds. Until then the card says so, and offers nothing else.
- Free trains are given as the rail comes up, as they are when a conversion is finished. It isn't a
  conversion, so it doesn't tick "Convert a line".

## The fleet

- A town's gauges are those that its lines will have once the gangs have finished, third rails
  included. A train can be bought or rebuilt for any of them.
- Only a train that stands stranded can be rebuilt or scrapped, and any crates aboard are first set
  down on the platform of its old gauge. The card has an order for each gauge that's stranded there,
  which takes the oldest such train.
- A rebuild takes exactly a month, in which the train stands empty, and nothing interrupts it. From
  the order on, the train counts as one of its new gauge. If the town loses that gauge meanwhile, it
  isn't stranded until it's done. Other trains still come for the crates on its platform.
- None can be bought while the island has 40 trains or more. Free trains still come.
- The class gives one order as it's switched on, and one a month. It rebuilds a stranded train once
  that train's town has the gauge that it's spreading, even while a gang is out. It saves up for that
  before it converts another line.
- A crate waits for a train if it's in a heap, and its next step is a ride or a shed. It's counted
  under its platform's gauge. One that closed lines have left no way waits for neither trains nor
  porters.
- The average journey is from shipping to delivery, of the crates delivered in the last twelve whole
  months. It's in months, to the nearest tenth, with a half rounded up. It changes as each month
  begins, and is a dash if there's no crate to count.

## Keeping the game

The game and its lessons are kept in the browser, with nothing to press.

- A reload, or a later visit, brings back the same game, and it goes on just as it would have. No time
  passes while the page is closed. A paused game comes back exactly. A running one may go back by a
  month at most, and never loses an order or a lesson.
- It comes back paused, with "Let the class decide" off, and no lesson is announced again. A notice
  gives its date, and offers "Carry on" and "New class". A first visit starts running.
- "New class" asks first, and begins a new game with no lessons ticked. "Start again from 1846" keeps
  the lessons. Either one replaces the kept game at once. A new class's game starts running.
- If the kept game can't be read, or is one that the rules forbid, a new game begins, and the page
  says that the old one couldn't be opened. Its lessons go with it. An edit that keeps to the rules,
  such as a fuller purse, isn't noticed.
- A game that was kept before the class ran the fleet still opens. The crates that it had under way
  are left out of the average journey. It inherited the same 5.8 months as any other. One that was
  kept before a rail could be taken up opens as it was.
- If the browser won't keep the game, play goes on, and the desk says that it isn't being saved, for
  as long as that's so.
- Just one tab has the game, however close together they load. It's the one that was opened last, or
  in a dead heat any one. Each other stops, says that the game has moved, and saves nothing more. That
  holds even while the game isn't being saved, so the new tab then has only what was last kept. If
  nothing can be stored and the clock has been set back, it's the new tab that stops.
- A stopped tab offers "Reload". One that was warning that its game isn't being saved also offers
  "Play on here", and says that this gives up anything done in the other tab. That takes the game back
  exactly as this tab has it, paused, and every other tab stops. It's saved as soon as there's room.
- Unless the class chose "Play on here", a tab never saves over play that it hasn't seen. If the old
  tab saves while the new one is loading, the new one reads the game again, or stops if it already has
  an order or a lesson of its own.
- It's saved each month, and at each order, lesson and change of speed. A browser that's killed, as in
  a power cut, can lose its last minute of saves. The zoom and the open card aren't kept.
- A game of fifty years is about 75 KB. In Chromium it opened in under 0.2 seconds, where a new one
  took 0.3, and a save took 1 to 5 ms. Those times were measured by hand, when it was 67 KB.

## Its rules

These are proved, of the code in site/src/rules. They hold after every order, and after every tick of
the game's clock, which has 20 ticks to the second.

- **A wagon never runs on track of the wrong width,** or on a line that's being relaid. Its wheels
  change only while it stands in a town, in a shed or by a rebuild that was paid for.
- **Trains never collide or jump.** A train runs the whole of its line at a steady pace, and never
  meets another head-on or runs into the back of one.
- **A line is converted only after its last wagon has left.** No train enters it while it's closed,
  and it can only reopen in the gauge that was ordered.
- **Transferring cargo never changes the number of crates.** Each crate that was shipped is in just
  one heap, train or porter's hands, or was delivered in the town that it's addressed to. A train
  holds at most 12, and a porter one.
- **The routes are the cheapest, handling included,** over the track that's open at that moment and
  at the prices above. "Follow a crate" is given that same route, and its true total cost.
- **Freight takes those routes.** A new crate starts on the platform that has the cheapest way, and
  only changes hands in a town. If the track changes, it finishes the step that it's on and takes the
  cheapest way from there, so its whole journey may cost more than a new crate's would.
- **The money adds up.** An order is taken only if it can be paid for, and changes the purse by exactly
  the price above. The work that's begun is the work that was ordered. A delivery earns £1.
- **Taking up a rail earns exactly £1 a mile, once, and changes the track of no other line.** It can
  be ordered just when the line has a third rail and no work under way, even with an empty purse. It
  leaves a plain line of the other gauge at once, unless a train is running on that rail. Then the
  rail waits, and takes no more trains.
- **Taking up a rail never closes the line to the gauge that stays.** A train that's on its way keeps
  its pace and its load. The order adds nothing to a standing train's stop, and one of the gauge that
  stays is still allowed on the line. The ticket asks for more: that such trains are never held up by
  the work. That their drivers really do set out while a rail waits was only checked by hand, and has
  no proof or test. A driver may also choose another way, as the routes change.
- **Every train is accounted for.** The fleet is the 26 that were inherited, plus those that were
  bought or given, less those that were scrapped.
- **Buying, rebuilding or scrapping changes just one train.** The order is taken just when "The fleet"
  above allows it and there's the money. Any crates aboard are set down on the train's old platform.
  A rebuild lasts 160 ticks, in which the train stands empty and nothing interrupts it.
- **A kept game never opens in an impossible state,** however it was damaged or edited. None has a
  wagon on the wrong width, a line being relaid under a train, a crate in two places, or a crate or a
  train that's unaccounted for. That's checked at every opening, and the check is proved to be enough.
  Its routes are worked out again, so they're the cheapest.
- **If a kept game opens, it's the very game that was kept,** down to what the towns will send next
  and the choice between equal routes. That's so long as the browser gives back what it was given.
- **Of the news so far, the Gazette picks every story of this month and last,** newest first with none
  skipped, and older ones only to make up four. So each is picked for at least a whole month. That the
  news has every story, and that the page prints what's picked, is only tested.

It's also proved that a tab only saves once it's been told that it still has the game, and either that
there's no play that it hasn't seen, or that the class chose "Play on here". That it's told the truth
is only tested, and a browser has no lock to keep apart two saves in the same few milliseconds.

Otherwise the proofs don't cover the page: what it shows, or which orders its buttons give. Nor do
they say that the table of towns and lines is right, or that the program never stops with an error.

These are only tested:

- That things get moving at all. The proofs limit what may happen, and would still hold if no train
  set out, no porter lifted a crate and no gang finished.
- That every crate gets there in the end, whatever is ordered and whenever. This is the weakest of the
  rules, and generated orders have twice found a way to leave a crate for ever. So after changing the
  drivers, search for longer with `stet test site/src/rules/world.tests --for 10m`, and the same for
  mixed_orders.tests, which gives orders for the fleet, and takes up rails, too.
- What each crate pays in all. An inspector with his own fare table checks every crate's steps and
  adds them up, while lines close and reopen under it, ahead of it, and so as to cut it off.
- How long a run, a gang or a shed takes, that a rebuild's 160 ticks are a month, and that a waiting
  rail comes up just as its last train comes in.
- How much the towns send, how many porters turn out, which track is given a new train, and which of
  several stranded trains an order takes.
- The average journey, which is compared with a stopwatch at every tick, and the counts of crates
  that wait for trains.
- That a game with no orders for the fleet, and no rail taken up, goes as it did before there were
  any, and that one which was kept before either still opens.
- Which offers a line's card has. The rules still allow a mixed line to be converted to one of its own
  gauges, as an old game may be doing, but nothing offers it.
- The forecasts' figures, the ledger, the Gazette's words and the class's votes. So are a route's
  detour, and how its cost is split between miles and handling.
- The lessons, except that "Run one gauge over every line" is proved to be done just when every line
  is open to one gauge.
- That an undamaged game is never refused, and that it's written and read back unchanged.
- When the game is saved, the notices, and which tab has the game. So are the checks that a kept game
  has a driver for each train, and counts that it could have reached. test/tabs_together.py loads two
  tabs at once in Chromium, and holds one up while the other plays.
- That orders stay still. test/steady_orders.py watches all 43 cards through three busy months, at three
  sizes of window.
- The forecasts' colors, that the names are whole, which is tried at 77 sizes of screen, and that the
  desk is within reach, which is tried at 17.
- The picture. Tests read its pixels for territories, track, trains, heaps, porters, gangs, sheds,
  sidings, scaffolds and routes. They check that it has one crate for each in the world, and rails
  under each running wagon's wheels. The seasons, the smoke, the sparks and the look of the ships and
  coins were only checked by eye.

## The code

It's all in site/src.

- rules/ is the world, in whole numbers. Start with world.stet, whose claims are about a whole tick.
  They rest on those of railway.stet, cargo.stet and routes.stet, which the rest can only act
  through, and on those of the drivers in traffic.stet and the porters in porters.stet. A train's id
  is its place in the list, so whatever is kept by id has to close up when one is scrapped.
- picture/ draws it. Start with scene.stet. There are no images: the land and the track have their
  own shaders, and everything else is put together from the shapes in sketch.stet.
- desk/ is the panel beside the map, and game.stet is the state that the two share.
- keeping.stet saves and opens the game, and tabs.stet settles which tab has it. After changing a
  type that's saved, run `stet accept`, which records it in saved/.

Of Stet's parts it uses the look, icons, toasts, tooltips, the dialog, extra/gestures, and
extra/zoomable's rules and buttons. It leaves the `Zoomable` view, which enlarges markup, since the
canvas has to be drawn again at each scale to stay sharp. It leaves extra/data_table, since the
three companies are a map's legend and a route is a list, with nothing to sort or filter. It leaves
`storage.slot`, which keeps a value the same in every tab, since here only one tab may have the game.
