# Switchbacks to Every Farm

A shaded relief map of steep country, drawn in the browser by WebGPU. For each new farm, a faint survey spreads from the existing roads, and then the cheapest line is built, with whatever hairpins, bridges, tunnels and spirals it needs. Fields are cleared, a cart starts going to market, and the town grows. Roads are permanent, so each one shapes all that come after it.

- **Tap** to place a farm. Until you do, settlers choose their own.
- **Raise, lower or smooth** the land. Streams and woods follow, and the ground under a road stays put. **Undo**, Ctrl+Z or Cmd+Z takes back your latest stroke.
- **Compare** your map with the one that the same farms make in another order: reversed, nearest first, highest first, shuffled, or dragged into an order of your own. You can't sculpt while comparing.
- **Grant** more money when a farm is short, or move to a **new country**, which asks first unless your map is blank.
- The browser keeps your map. **Save a copy** to pass it on, **open a map** that someone has saved, or **save a picture** to print.
- Drag to pan, and scroll or pinch to zoom. When the map has the focus, the arrow keys aim, a peg at a time with Shift, and the view follows. Enter uses the tool.

```
stet run      # serves it at http://127.0.0.1:8080
stet prove    # proves the claims
stet test     # runs the tests, some of them in Chromium
```

`stet test --scripts` also runs the scripts in test/, which need node and drive Chromium in real time. To run those in slow/, set SITE to the folder that `stet build` makes.

## The survey grid

Pegs are 20 m apart. A road passes a peg on one of 16 headings and at one of 7 levels, from a cutting 7.5 m deep to a bank as high. A new road leaves the town in any direction, or leaves another road the way that a cart from the town is facing.

| Piece | Price, in crowns |
|-|-|
| Road | 1 a meter, and more for a bend, a cutting, a bank or a ledge on a hillside |
| Bridge | 4 a meter, and 8 for each meter of its piers |
| Tunnel | 6 a meter |
| Spiral, part tunnel and part viaduct, which loops to its right to gain height | 10 a meter |

## Undoing a stroke

A stroke lasts from pressing to letting go, however far it's dragged. One by Enter lasts until Enter is let go or the map loses the focus, wherever the pointer is, though the brush does nothing while it's off the map. No road is bought during a stroke. A press that leaves every height as it was isn't one.

Undo puts the land back as it was before your latest stroke, and then the one before, for the last 20. There's no redo. It works with any tool, but not during a stroke or while you're comparing.

**The ground under a road stays put, even if the road was bought after the stroke.** Roads are permanent, and have to suit their ground. So a road over a hill that's undone is left on a narrow ridge, and one through a hollow is left in a trench. All the rest of the stroke is taken back.

Undo takes back no farm and no grant, so a farm without a road may be left in the water. As after a stroke, refused farms are surveyed again, settlers stop coming, and the map is kept. It doesn't count as blank again. The list of strokes outlasts a comparison, but isn't kept or copied, so a reload, a new country or an opened map has nothing to undo.

## Comparing

The left map, its caption and its column in the ledger stay as you built them. The verdict sets the other order against **your order built afresh**: the same farms as you placed them, from no roads, on today's land, with today's budget. That one isn't drawn, and is surveyed whenever neither map is. There's no verdict until all three have their answers. If the two orders serve the same farms, it gives the difference in price, and otherwise it names the farms that only one serves.

If your order built afresh spends a different sum from your map, or serves different farms, the page adds that sculpting or a grant made a difference, with that sum and those farms. The outlays are always your own map's.

A grant starts both orders again, the other one in the order that it has. A new farm joins the end of both. In a window at least 1250 pixels wide, the verdict has a column of its own, and in a smaller one the panel may have to be scrolled.

## Keeping, copies and pictures

**The browser keeps your map:** the land, the names, the farms in their order, every road as it was bought, the money, and whether settlers may come. A farm, a road, a grant or an undo is kept as soon as it shows, and a brush stroke when it ends. A comparison and the zoom aren't kept. Roads come back finished, and are never surveyed or priced again. Farms without a road are surveyed again, new ones first.

Once another tab has changed the kept map, this one keeps nothing until it's reloaded, not even a new country or a map that it opens. While your map isn't being kept, for that reason or because storage is full, the page says so and asks before you leave. If the kept map can't be read or breaks a rule, the page says so and opens as on a first visit, whose map then takes its place. A browser that's killed can lose its last minute of changes.

**A copy** is all of that in one file, named for the town. Opening one asks first unless your map is blank, and makes it the kept map. A file that isn't a whole map, or that breaks a rule, is refused with a reason before any question, and changes nothing. The land may have changed since a road was bought, so **a file is trusted for what each piece cost, and for each road having been the cheapest.** A spiral's price is the exception, since its loops only count toward 1 in 16 if they're paid for. A file is also refused if its town is in the water, its farms are too close, or its budget isn't 50,000 and some whole grants.

So that no file can use up the page's memory, a map may have 15,000 pieces, 300,000 in all its carts' journeys, and a budget of a trillion, and a file may be 20 MB. The opening country, with 872 farms and no room for another, had under a third of each. A map that grows beyond those isn't kept, and the page says so.

**A picture** is a PNG of the whole map, 2,740 by 2,500 pixels at a pixel to a meter, whatever the window or the zoom. It has every name, every bought road in full and each short farm's line, and no survey, clouds or carts. Its margin has the town's name, the key, a scale of 500 m, and the crowns spent and the length built. A farm that's still being surveyed has only its pin and its name. It needs WebGPU. If the GPU is lost before the picture is finished, the page says that it couldn't make it, and you can try again once the GPU is back.

None of the three is offered while comparing.

## The rules, and what's proved

Each rule is proved, except for any part that's said to be only tested. The rules on roads and money hold for both maps, whatever farms, grants, strokes and undos come, in any order.

### Roads

- **No road is steeper than 1 in 16.** That's measured from peg to peg, less an allowance for rounding the corner. A spiral's loops only count if every meter of them was paid for. That the allowance is enough is only tested, on the drawn line of every corner.
- **No road turns more tightly than a cart can.** Every change of heading, even at a junction, has room for an arc with a radius of 24 m.
- **Only a bridge crosses a lake or a river.** Every peg within 15 m of any other piece is dry, and so is a square of 70 m around a spiral's loops. No stroke or undo moves that ground, nor a bridge's or the town's.
- **Whatever is sold as a tunnel is underground,** by 3 m at every peg that it passes. Only a spiral has loops.
- **No road leaves the map,** even by a spiral's loops.
- **Roads and farms are permanent.** No piece is taken up, no served farm loses or changes its road, and no farm is dropped, moved or renamed. Only "New country" and "Open a map" replace your map. The other map lasts until its order changes, money is granted or the comparison ends.
- **The roads that a map has to draw are the pieces that were paid for,** each once, with one road for each served farm. A cart's journey goes from the town to its farm over those pieces, without a break.

### Farms and money

- **A farm's road is the cheapest on the survey grid,** given the roads and the land when it was bought. The survey chooses among exactly the pieces and prices in rules/catalog.stet, which spells out the table above.
- **A farm that's refused is told the truth.** What's missing is the price of its cheapest route, less the money that's left. "No route" means that there's none at any price.
- **Every survey ends, and every farm gets an answer.** A survey only pauses while a road is being built or a stroke lasts. Your order built afresh also waits while either map is surveying. That building comes to an end is only tested.
- **Farms get their first answers in the order that they came.** Refused ones are then tried again, in that order too.
- **Money spent equals the sum of the pieces built,** and of the farms' roads, and is never more than the budget. Only a grant changes the budget.
- **The figures for the panel are what was paid.** Each farm's row has its road's price or its shortfall. The outlays on roads, bridges, tunnels and spirals are the pieces of each kind, and add up to what was spent.

### Undo

- **Undoing a stroke as soon as it ends gives back exactly the land from before it.** No road is bought during a stroke, even while the brush is off the map.
- **A later undo puts back every peg that isn't under a road.** A farm that's waiting or short may buy its road within seconds of a stroke, and that ground then stays as the stroke left it.
- **An undo moves no ground that its stroke didn't,** whatever came in between.
- **An undo takes back no farm, road or grant.** It has refused farms tried again, never leaves the map blank, and does nothing while you compare.
- **Farms, grants, roads and comparisons leave your strokes to be undone.** That the last 20 are remembered through later presses on the map, and come back latest first, is only tested.

### The two orders

- **The other order has the same land, town and budget, and each farm exactly once,** even after more farms, grants and dragging. So does your order built afresh, with the farms as you placed them. Reversed, nearest first and highest first are what they say, for the farms that you have when you choose them.
- **Both orders are built from start to finish on today's land, with today's budget.** That the same order always buys the same roads, however fast it's surveyed and whenever its last farms joined, is only tested.
- **The verdict comes from those two orders alone,** once every farm has its answer. It has the difference in what they spent, and the farms that only one serves. Sculpting or a grant is mentioned just when your map and your order built afresh differ in one of those ways.
- **Beginning, rearranging or ending a comparison leaves your map and money as they were.** That your map goes on just as it would have meanwhile is only tested.

### Kept maps and files

A file is trusted for three things: what each piece but a spiral cost, that each road was the cheapest, and whether the land was sculpted. So a forged file can make any rule false that rests on those.

- **A map that comes back is the map that was kept.** It has the same land, town, budget, pieces and prices, and the same farms in the same places and order. Each farm has its road, or is still new, or is still to be tried again. That the map does open, has the same names, and goes on to buy the same roads is only tested. But it's proved that no later sculpting can get a bought piece refused.
- **No file brings in a road that breaks the rules, or spends more than its budget.** Every map is checked as it's opened. One that passes has only pieces that its land allows, keeps the rules on gradients, turns, water, tunnels and the map's edge, and has each served farm at the end of its road.
- **Reading a file, and checking its roads and its spending, can't panic.** That the page goes on well afterward is only tested, on files with a number changed, and by hand on the largest.
- **A map only counts as blank while it has no farms and its land is as it began.**
- **Saving a picture leaves your map as it was.** The code that keeps it and saves a copy is never given the map to change.

### Where the proofs stop

They stop at the pegs, so a bridge's clearance and a tunnel's cover are only known there, and a spiral's cover isn't known at all. They're about calls that return: surveying and buying are also proved not to panic, but the code that animates and draws isn't. No rule is left to a check at run time, except on a map that's being opened.

These are only tested:

- That the line that's drawn, and that carts follow, is unbroken and keeps to 24 m. It's measured for every heading and every two turns in a row, and it's proved that no line is made from any other turns.
- That the pegs that count as under a piece take in its line and its loops, and the measuring of strides, slopes, a piece's length and how near its loops come to the edge. The claims share those with the code.
- That the verdict never depends on when you sculpted, granted or began comparing, so that your own order costs the same as yours. Drawn histories are set against a world that had today's land and budget from the start.
- Telling a double click or a pinch from a use of the tool.
- Which presses and drags make one stroke, when it ends, when the Undo button and its keys work, that an undo stops the settlers, and that a reload, a new country or an opened map has nothing to undo.
- When the map is kept, the warnings, asking before a map that isn't blank is left, what happens with several tabs or full storage, and the reason that's given for a refused file.
- Where names go, which road is on top at a crossing, and what's in a saved picture, whose pixels the tests read.
- What becomes of a picture that loses its GPU, and that the ledger's figures show whole.
- Making country, with its town on dry land and a route to every dry peg, and the brush, the settlers, where a farm may be put, and how carts move.
- All that reaches the screen: the words, the figures and the picture, and the loop that passes commands to the world and its reports to the views. The page's tests read the panel, and look in the picture for the lake, woods, streams, snow, clouds, survey, pins, roads, bridges, tunnels, spirals, buildings, fields and carts. They use a software GPU, so the frame rate on a real one hasn't been measured.

## Other rules and limits

- **A crossing is free, needs no headroom, and isn't a junction.** Roads cross streams, each other and themselves, sometimes only 2.5 m apart in height. The higher one is drawn over the lower with its edges unbroken, or the later one if they're level. Two roads that fork are drawn as a junction until they first come apart. A spiral's tower counts as part of its road. A piece is only sorted against the first 64 that it meets.
- **"No route" is the answer where there's none at any price,** as for a farm that sculpting has put in water, or beyond water that can't be bridged.
- **A grant isn't set aside for any farm, and new farms are answered first.** A refused farm is surveyed again whenever the land, the roads or the budget change, but a new farm may spend the grant and leave it shorter than before.
- **Clearance and cover are checked at the pegs only, and a cutting may lie below the lake.** So a slanting bridge can graze a spur, and a tunnel can come out in a gully.
- **A spiral needs no cover,** and most stand in the open air. It's drawn as a round tower with the road coiled on it, however many loops it has. A cart is out of sight while it goes round one.
- **A name goes on a side of its place that's clear of roads and other names,** where there is one, and its type is at least 12 pixels in any window. It tries twelve sides at three distances, and keeps off farms and red lines too if it can. So it may move when a road is bought or the zoom changes.
- **A double click on a button doesn't use the tool.** A press on the map within half a second and 20 pixels of a click or tap on any button places no farm and sculpts nothing, however long it's held. It can still pan or zoom.
- **A pinch doesn't use the tool.** If a second finger lands within a quarter of a second of the first, even off the map, the touch is a pinch. It places no farm, leaves every height as it was, and isn't a stroke. So a finger's sculpting only shows after that time, or when it lifts, and none of it is lost. One finger sculpts, however briefly, and a later second finger ends its stroke.
- **The ledger cuts nothing off.** In a window at least 1250 pixels wide, every heading, price and shortfall up to "999,999 short" shows whole with no sideways scrolling, and a name wraps if it has to. A narrower one may have to be scrolled.
- **No button covers the map,** so the zoom buttons are in the panel.

## The code

It's all in site/src. rules/ is in whole numbers and has most of the claims, so start with county.stet and survey.stet there. country/ makes and sculpts the land, world/ sets the rules going in time and has the claims about what's shown and saved, draw/ has the shaders, and page/ has the views. saved/ records the layout of a kept map and a copy, so run `stet accept` after changing it.

The relief is kept in a texture until the land or the view changes. So to take a picture in a test, have the GPU drawing during any step that sculpts, zooms, resizes or compares, as `while_drawing` in looking.tests does.

The page uses Stet's look, icons, dialog, toasts, data_table, sortable, gestures and shortcuts, the file button of uploads, and the rules and buttons of zoomable. It leaves out the `Zoomable` view, because the map is drawn afresh at each scale and a drag may be a brush stroke. It leaves out panes, because two maps have to be the same size to be compared. It leaves out `storage.slot`, which takes on another tab's value and saves over it, where this page has to do neither.
