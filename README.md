# Switchbacks to Every Farm

A shaded relief map of steep country, drawn in the browser by WebGPU. For each new farm, a faint survey spreads from the existing roads, and then the cheapest line is built, with whatever hairpins, bridges and tunnels it needs. Fields are cleared, a cart starts going to market, and the town grows. Roads are permanent, so each one shapes all that come after it.

- **Tap** to place a farm. Until you do, settlers choose their own.
- **Raise, lower or smooth** the land. Streams and woods follow, and the ground under a road stays put.
- **Compare** your map with the one that the same farms make in another order: reversed, nearest first, highest first, shuffled, or dragged into an order of your own.
- **Grant** more money when a farm is short, or move to a **new country**. Nothing is saved.
- Drag to pan, and scroll or pinch to zoom. When the map has the focus, the arrow keys aim and Enter uses the tool.

```
stet run      # serves it at http://127.0.0.1:8080
stet prove    # proves the claims
stet test     # runs the tests, some of them in Chromium
```

## The survey grid

Pegs are 20 m apart. A road passes a peg on one of 16 headings and at one of 7 levels, from a cutting 7.5 m deep to a bank as high. A new road leaves the town in any direction, or leaves another road the way that a cart from the town is facing.

| Piece | Price, in crowns |
|-|-|
| Road | 1 a meter, and more for a bend, a cutting, a bank or a ledge on a hillside |
| Bridge | 4 a meter, and 8 for each meter of its piers |
| Tunnel | 6 a meter |
| Spiral tunnel, which loops to gain height | 10 a meter |

## The rules, and what's proved

These are proved of a `County`, whatever farms are added, money is granted or land is sculpted, in any order:

- **No road is steeper than 1 in 16,** from the start of a piece to its end.
- **No road turns more tightly than a cart can,** which is a radius of 24 m. That includes junctions, since each piece begins at the town or exactly as an earlier one ends.
- **A farm's road is the cheapest on the survey grid,** from the roads and the land as they were when it was built.
- **A farm that's refused is told the truth.** What's missing is the price of its cheapest route, less the money that's left. "No route" means that there's none at any price.
- **Money spent equals the sum of the pieces built,** and is never more than the budget.
- **Roads are permanent.**

"Cheapest" and "no route" are about the pieces and prices that `plan`, in rules/pieces.stet, offers.

These are only tested:

- That `plan` offers the right pieces at the right prices: a bridge clears the ground at its piers, a straight tunnel is under it, and a road doesn't hop over a river.
- That a survey ends, so that every farm gets an answer.
- That the second map has the same land, budget and farms.
- Making country, the brush, the settlers and the carts.
- The words and the picture. The page's tests read the panel, and look in the picture for the lake, woods, streams, snow, clouds, survey, pins, roads, bridges, tunnels, buildings, fields and carts. They use a software GPU, so the frame rate on a real one hasn't been measured.

## Where the brief was silent

- A farm in water, or beyond more water than a bridge can span, has no price. It's told "no route" in place of a sum.
- A refused farm is surveyed again whenever the land, the roads or the budget change.
- The other order is built on the land as it is now, with all the money granted so far. So if you sculpted or granted between farms, even your own order may come out differently. You can't sculpt while comparing.
- Roads cross streams, each other and themselves for nothing, and nothing checks the headroom there. A crossing isn't a junction.
- A spiral is a last resort that gives a summit its price. Nothing checks that there's rock over its loops.

## The code

It's all in site/src. rules/ is in whole numbers and has the claims, so start with county.stet and survey.stet there. country/ makes and sculpts the land, world/ sets the rules going in time, draw/ has the shaders, and page/ has the views.

The relief is kept in a texture until the land or the view changes. So to take a picture in a test, have the GPU drawing during any step that sculpts, zooms, resizes or compares, as `while_drawing` in looking.tests does.

The page uses Stet's look, icons, dialog, toasts, data_table, sortable and gestures, and the rules and buttons of zoomable. It leaves out the `Zoomable` view, because the map is drawn afresh at each scale and a drag may be a brush stroke. It leaves out panes, because two maps have to be the same size to be compared, and shortcuts, because its only keys belong to the map.
