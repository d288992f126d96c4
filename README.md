# Switchbacks to Every Farm

This is a web page for people who love maps. You sculpt steep country and place farms on it, one at a time. For each farm, a faint survey spreads from the existing roads, and then the cheapest road is built, with whatever hairpins, bridges, tunnels and spirals it needs. Fields are cleared, a cart starts going to market, and the town grows.

Every road is paid for from one budget and is permanent, so an early choice shapes all that come after it. The result is a shaded relief map, which you can print, or set beside the one that the same farms would have made in another order.

## Run it, and make a first map

You need Stet, node and a browser that has WebGPU. Run this in the project's folder, and open http://127.0.0.1:8080.

```
stet run
```

A first visit always opens in the same country, around the town of Wethermere, with 50,000 crowns. If you've been here before, use a private window.

1. **Touch nothing, and watch.** Settlers choose their own farms until you take over. After a few seconds the panel says "Thornfold gets 3.9 km of road with 6 hairpins and 1 bridge, for 9,355 crowns." Ashthwaite follows for 6,780, and Coldscar for 1,597.
2. **Wait for the money to run out,** which takes a little over two minutes. In the ledger, which is the panel's list of farms, the 25th is Ashscar and reads "480 short". A farm is *short* when its road costs more than is left. That road is drawn as a red line, and no more settlers come.
3. **Press "Compare with another order".** A second map builds the same farms in reverse. After a minute or two, the verdict is "Only the other order serves Ashscar."
4. **Press "Back to one map", and then "Grant 5,000".** Ashscar gets its road for 1,501, which leaves 4,520 crowns.

Now carry on by yourself.

- Tap dry land to place a farm.
- Choose Raise, Lower or Smooth, and hold or drag on the map to sculpt it. Undo, Ctrl+Z or Cmd+Z takes that back.
- With the Farm tool, drag to pan. Scroll or pinch to zoom.
- When the map has the focus, the arrow keys aim and Enter uses the tool.
- "Save a copy" makes a file to pass on, "Open a map" opens one, and "Save a picture" makes one to print. "New country" starts again on other land.

## What is proved, and what is only tested

These are the program's rules, by subject. A *proved* rule holds for every input, and one that's *only tested* has been tried on examples. Broadly, the roads, the money, the verdict, and what an undo or a kept map gives back are proved. The pointer, the keys, the timing and all that reaches the screen are only tested.

The proofs are about calls that return. Surveying and buying are also proved not to panic, but the code that animates and draws isn't. Two things are checked as the page runs: any map that's being opened, and that the brush only sculpts between being pressed and being let go.

### Roads

Roads are laid out on a grid of points 20 m apart, which are called *pegs*. A road passes a peg on one of 16 headings and at one of 7 levels, from a cutting 7.5 m deep to a bank as high. A new road leaves the town in any direction, or leaves another road the way that a cart from the town is facing. It's made of these *pieces*.

| Piece | Price, in crowns |
|-|-|
| Road | 1 a meter, and more for a bend, a cutting, a bank or a ledge on a hillside |
| Bridge | 4 a meter, and 8 for each meter of its piers |
| Tunnel | 6 a meter |
| Spiral, part tunnel and part viaduct, which loops to its right to gain height | 10 a meter |

**Proved,** for your map and the one that it's compared with, whatever you do and in any order:

- No road is steeper than 1 in 16. That's measured from peg to peg, less an allowance for rounding the corner. A spiral's loops only count if every meter of them was paid for.
- No road turns more tightly than a cart can. Every change of heading, even at a junction, has room for an arc with a radius of 24 m, and no line is drawn from any other turns.
- Only a bridge crosses a lake or a river. Every peg within 15 m of any other piece is dry, and so is a square of 70 m around a spiral's loops. No sculpting or undo moves that ground, nor a bridge's or the town's.
- Whatever is sold as a tunnel is underground, by 3 m at every peg that it passes. Only a spiral has loops.
- No road leaves the map, even by a spiral's loops.
- Roads and farms are permanent. No piece is taken up, no farm loses or changes its road, and no farm is dropped, moved or renamed. Only "New country" and "Open a map" replace your map.
- The roads that a map has to draw are the pieces that were paid for, each once, with one road for each farm that's served. A cart's journey goes from the town to its farm over those pieces, without a break.

**Only tested:**

- The allowance for a corner is enough, and the line that's drawn and that carts follow is unbroken and keeps to 24 m. That's measured for every heading and every two turns in a row.
- The pegs that count as under a piece take in its line and its loops. Strides, slopes, a piece's length and how near its loops come to the edge are measured rightly. The proofs share all of those with the code.
- A new country has its town on dry land, and a route to every dry peg.

The rules stop at the pegs, so a slanting bridge can graze a spur, and a tunnel can come out in a gully. A cutting may lie below the lake. A spiral needs no cover, and most stand in the open air. Roads cross streams, each other and themselves for free, and a crossing isn't a junction. It needs no headroom, so two roads may be only 2.5 m apart in height.

### Farms and money

A farm's *answer* is its road, or else a refusal. A refused farm is either short or has "no route", as when sculpting has put it in water, or beyond water that can't be bridged.

**Proved,** again for both maps:

- A farm's road is the cheapest on the grid, given the roads and the land when it was bought. The survey chooses among exactly the pieces and prices in rules/catalog.stet, which spells out the table above.
- A farm that's refused is told the truth. It's short by the price of its cheapest route, less the money that's left, and "no route" means that there's none at any price.
- Every survey ends, and every farm gets an answer. A survey on a map only pauses while a road is being built or you're sculpting.
- Farms get their first answers in the order that they came. Whenever the land, the roads or the budget change, refused farms are tried again in that order, after any new ones. So a grant isn't set aside for any farm, and a new one may spend it and leave another shorter than before.
- Money spent equals the sum of the pieces built, and of the farms' roads, and is never more than the budget. Only a grant changes the budget.
- The figures for the panel are what was paid. Each farm's row has its road's price or its shortfall. The *outlays* on roads, bridges, tunnels and spirals are the pieces of each kind, and add up to what was spent.

**Only tested:**

- Building a road comes to an end.
- A farm needs dry land, and three pegs between it and the town or another farm.
- Settlers come while "Let settlers come" is on and no farm is short. Placing a farm, sculpting, undoing or comparing turns that off.

### Sculpting and undoing

A *stroke* is one use of the brush, from pressing to letting go, however far it's dragged. Undo takes back your latest stroke, and there's no redo.

**Proved:**

- No road is bought during a stroke, even while the brush is off the map. So undoing a stroke as soon as it ends gives back exactly the land from before it.
- A later undo puts back every peg that isn't under a road. A farm that's waiting or short may buy its road within seconds of a stroke, and that ground then stays as the stroke left it. So a road over a hill that's undone is left on a narrow ridge, and one through a hollow is left in a trench.
- An undo moves no ground that its stroke didn't, whatever came in between.
- An undo takes back no farm, road or grant, so a farm without a road may be left in the water. Refused farms are tried again after one.
- An undo does nothing during a stroke, or while you compare.
- Farms, grants, roads and comparisons leave your strokes to be undone.

**Only tested:**

- The brush raises, lowers or smooths the land, and streams and woods follow.
- A stroke by Enter lasts until Enter is let go or the map loses the focus, wherever the pointer is. The brush does nothing while it's off the map. Choosing a tool ends a stroke, and Enter's repeats never begin one.
- The last 20 strokes can be undone, latest first. A press that leaves every height as it was doesn't count as one.
- The Undo button and its keys work with any tool.
- A reload, a new country or an opened map has nothing to undo.

### Comparing

A comparison sets your map beside *the other map*, which has the same farms in another order. That order can be reversed, nearest first, highest first, shuffled, or dragged into one of your own. Your map may owe something to when you sculpted or granted. So the *verdict* sets the other order against *your order built afresh*, which is your farms as you placed them, starting from no roads. That one isn't drawn.

**Proved:**

- Both orders have your map's land, town and budget, and each farm exactly once, even after more farms, grants and dragging. Reversed, nearest first and highest first are what they say, for the farms that you have when you choose them.
- Both orders are built from start to finish on today's land, with today's budget. So a grant starts both again, the other one in the order that it has. Otherwise the other map lasts until its order changes or the comparison ends. A new farm joins the end of both.
- Your order built afresh is surveyed whenever neither map is.
- There's no verdict until all three have every answer, and it comes from the two orders alone. It has the difference in what they spent, and the farms that only one serves.
- Sculpting or a grant is said to have made a difference just when your map and your order built afresh spent different sums, or serve different farms.
- Beginning, rearranging or ending a comparison leaves your map and money as they were.

**Only tested:**

- If the two orders serve the same farms, the verdict's words give the difference in price, and otherwise they name the farms that only one serves. A mention of sculpting or a grant gives the sum that your order spent afresh, and the farms that differ.
- The same order always buys the same roads, however fast it's surveyed and whenever its last farms joined. The verdict never depends on when you sculpted, granted or began comparing, so dragging the farms into your own order costs the same as yours.
- Your map goes on just as it would have meanwhile. The left map, its caption, its column in the ledger and the outlays are always your own map's, as you built it.
- You can't sculpt, save a copy, open a map or save a picture while comparing.

### Keeping a map, and copies

The browser keeps your map from one visit to the next, and a *copy* is the same thing in one file, named for the town.

**Proved:**

- A map that comes back is the map that was kept. It has the same land, town, budget, pieces and prices, and the same farms in the same places and order. Each farm has its road, or is still new, or is still to be tried again. No later sculpting can get a bought piece refused.
- Every map is checked as it's opened. One that passes has only pieces that its land allows, keeps the rules on gradients, turns, water, tunnels and the map's edge, and has each served farm at the end of its road. Its town is on dry land, and it has spent no more than its budget, which is 50,000 and some whole grants.
- Reading a file, and checking its roads and its spending, can't panic.
- A map only counts as *blank*, with nothing to lose, while it has no farms and its land is as it began. An undo never leaves it blank.
- Saving a picture leaves your map as it was. The code that keeps it and saves a copy is never given the map to change.

The land may have changed since a road was bought, so a file is trusted for three things: what each piece cost, that each road was the cheapest, and whether the land was sculpted. A forged file can make any rule false that rests on those. Only a spiral's price is checked, since its loops only count toward 1 in 16 if they're paid for.

**Only tested:**

- A farm, a road, a grant or an undo is kept as soon as it shows, and a stroke when it ends. Whether settlers may come is kept too, but a comparison and the zoom aren't. A browser that's killed can lose its last minute of changes.
- A kept map does open, has the same names, and goes on to buy the same roads. Its roads come back finished, and are never surveyed or priced again.
- Once another tab has changed the kept map, this one keeps nothing until it's reloaded, not even a new country or a map that it opens.
- So that no file can use up the page's memory, a map may have 15,000 pieces, 300,000 in all its carts' journeys, and a budget of a trillion, and a file may be 20 MB. A map that grows beyond those isn't kept. The opening country, with 872 farms and no room for another, had under a third of each.
- While your map isn't being kept, for either of those reasons or because storage is full, the page says so and asks before you leave.
- If the kept map can't be read or breaks a rule, the page says so and opens as on a first visit, whose map then takes its place.
- "New country" and "Open a map" ask first unless your map is blank. What they bring becomes the kept map.
- A file that isn't a whole map, breaks a rule or has its farms too close is refused with a reason, before any question, and changes nothing. The page goes on well after opening any other. That was tried on files with a number changed, and by hand on the largest.

### The pointer, the screen and pictures

**All of this is only tested,** and so is the loop that passes commands to the world and its reports to the screen. The tests read the panel, and look in the picture for the lake, woods, streams, snow, clouds, survey, pins, roads, bridges, tunnels, spirals, buildings, fields and carts. They use a software GPU, so the frame rate on a real one hasn't been measured.

- A double click on a button doesn't use the tool. A press on the map within half a second and 20 pixels of a click or tap on any button places no farm and sculpts nothing, however long it's held. It can still pan or zoom.
- A pinch doesn't use the tool. If a second finger lands within a quarter of a second of the first, even off the map, the touch is a pinch. It places no farm, leaves every height as it was, and isn't a stroke. So a finger's sculpting only shows after that time, or when it lifts, and none of it is lost. One finger sculpts, however briefly, and a later second finger ends its stroke.
- The view follows the arrow keys, which aim a peg at a time with Shift.
- At a crossing, the higher road is drawn over the lower with its edges unbroken, or the later one if they're level. Two roads that fork are drawn as a junction until they first come apart. A piece is only sorted against the first 64 that it meets.
- A spiral is drawn as a round tower with the road coiled on it, however many loops it has, and the tower counts as part of its road. Carts drive along their roads, and are out of sight while they go round a spiral.
- A name goes on a side of its place that's clear of roads and other names, where there is one, and its type is at least 12 pixels in any window. It tries twelve sides at three distances, and keeps off farms and red lines too if it can. So it may move when a road is bought or the zoom changes.
- In a window at least 1250 pixels wide, the verdict has a column of its own, and the ledger cuts nothing off. Every heading, price and shortfall up to "999,999 short" shows whole with no sideways scrolling, and a name wraps if it has to. In a smaller window, the panel and the ledger may have to be scrolled.
- No button covers the map, so the zoom buttons are in the panel.
- A saved picture is a PNG of the whole map, 2,740 by 2,500 pixels at a pixel to a meter, whatever the window or the zoom. It has every name, every bought road in full and each short farm's line, and no survey, clouds or carts. A farm that's still being surveyed has only its pin and its name. The margin has the town's name, the key, a scale of 500 m, and the crowns spent and the length built.
- A picture needs WebGPU. If the GPU is lost before it's finished, the page says that it couldn't make it, and you can try again once the GPU is back.

## The code

```
stet prove            # proves the claims
stet test             # runs the tests, the page's in Chromium
stet test --scripts   # also runs the scripts in test/, which drive Chromium in real time
```

The scripts in slow/ take minutes each, so run them by hand, with SITE set to the folder that `stet build` makes. One of them follows the example above.

The program is in site/src.

- **rules/** is in whole numbers and has most of the claims, so start with county.stet and survey.stet there. catalog.stet, the spec functions and the tests' own models are kept apart from the code that they check, however alike they look.
- **country/** makes and sculpts the land.
- **world/** sets the rules going in time, and has the claims about strokes, comparisons, and what's shown and saved. A `Sheet` is one map, and the other map is called `theirs` everywhere. The top folder saved/ records the layout of a kept map and a copy, so run `stet accept` after changing it.
- **draw/** has the shaders.
- **page/** has the views. session.stet runs the world and obeys their commands, and keeping.stet decides when the map is kept. hand.stet has the tool, which pointer.stet and keys.stet work, while clicks.stet and pinches.stet spot the presses that weren't meant for it.

A module's tests are beside it, and the world's tests play what a person does by world/deeds.tests. The page's tests are at the top of site/src, by subject, and their helpers are in support/. The relief is kept in a texture until the land or the view changes. So to look at the picture in a test, have the GPU drawing during any step that sculpts, zooms, resizes or compares, as `while_drawing` in support/looking.tests does.

The page uses Stet's look, icons, dialog, toasts, data_table, sortable, gestures and shortcuts, the file button of uploads, and the rules and buttons of zoomable. It leaves out the `Zoomable` view, because the map is drawn afresh at each scale and a drag may be a brush stroke. It leaves out panes, because two maps have to be the same size to be compared. It leaves out `storage.slot`, which takes on another tab's value and saves over it, where this page has to do neither.
