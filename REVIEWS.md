# Reviews

## 2027-01-08, at a7e626d

I played the page in Chromium, in real time, by mouse, keys and touch. No other browser was tried, and no real GPU. Each case below begins in the opening country, at 1390 by 800, with no settlers.

### Bugs

**1. A stroke by Enter can't be wholly undone, if a road is bought while the pointer is off the map.**

- *Input:* Place a farm at (80, 24). While it's still waiting, choose Raise, give the map the focus, point at (78, 27) and hold Enter. After 2 s, with Enter still down, move the pointer onto the panel. After 6 s more, bring it back, let go of Enter and press Ctrl+Z at once.
- *Right answer:* Every height is as it began, and the farm then costs 1,511. TICKET.md and README.md say that a stroke lasts until you let go, "by pointer or by Enter, however far it's dragged", and that undoing it as soon as it ends gives back exactly the land from before. The same drag with the mouse button down does give that.
- *What it did:* It bought the farm's road in the middle of the stroke, for 4,688. After the undo, 30 pegs were still up to 56 m too high, for good, with nothing left to undo. While the pointer was on the panel, Undo was also enabled, and Ctrl+Z took back the unfinished stroke. README.md says that the brush is lifted then, but not that the undo may be lost.

**2. Minor: with seven farms or more, the ledger cuts off the last digit of the other order's prices.**

- *Input:* In a browser whose scroll bars take up room, place farms at (80, 24), (100, 32), (30, 70), (60, 30), (85, 15), (50, 62) and (90, 60), and compare.
- *Right answer:* Both columns of prices can be read, as they can with six farms. README.md only asks for scrolling in a window under 1250 pixels wide.
- *What it did:* The scroll bar hides most of each last digit, so 2,599 can't be told from 2,595 without scrolling sideways, and the heading reads "The othe". It's the same at 1366 by 768 and 1536 by 864, but not at 1920 by 1080.

### For the owner to decide

README.md names all of these but the pinch.

- **Should the survey wait a while after a stroke?** A slip can buy a road by itself within seconds, and then Undo gives back neither that ground nor the money. With farms at (64, 80) and (37, 5), the second is short. Lower at (37, 5) for 2 s, and 6 s later its road has been bought for 14,885. An undo then leaves 90 pegs up to 78 m too low.
- **Should a pinch sculpt?** With Raise chosen, two fingers that land 50 ms apart raised the land by up to 2.8 m. That counts as a stroke, so the next Undo takes back the pinch and seems to do nothing.
- **Should a kept map that can't be read be set aside?** With its last character cut off, a map of six farms was written over as soon as the page opened. The page said that it couldn't be opened, but there was nothing left to mend.
- **Should a file's prices be checked?** With every price but the spirals' set to 1, a file opened with no warning, and Thornfold's road of 1,511 read 20.
- **Do crossings need headroom, and tunnels cover between pegs?** Maps of 31 to 49 farms had roads passing the same peg 2.5 m apart in height. Two had a tunnel about 1 m above the ground between pegs.

### Tried, and found sound

- About 660 random steps in three countries: farms, dragged strokes, undos, grants, comparisons, reloads and opened copies. Each of the 124 roads, and each refusal, agreed with a separate search for the cheapest route. The gradients and the money held, and each undo agreed with a separate list of the strokes.
- Undo after 25 strokes, at the greatest height, over the town, and after drowning a farm. Ctrl+Z with a capital Z and with a Russian layout, and Meta+Z.
- Files that were cut short, doubled, nested, reformatted, reordered or given 900,000 more farms. Two tabs, with an undo in each. A reload in the middle of a stroke.
- Verdicts with 2, 6 and 49 farms, after grants and an undo. With 49 farms the verdict took about two minutes. A saved picture with farms in three corners.

## 2027-01-08, again, at 668a5bf

I looked where the review above didn't: double clicks, a GPU that's lost, small screens, large maps and forged roads. It was all in Chromium, with a software GPU or none, and with emulated touch. The code hasn't changed, so the bugs and questions above still stand. Each case begins in the opening country, at 1390 by 800, with no settlers.

### Bugs

**1. A double click on "Back to one map" places a farm, and buys its road for good.**

- *Input:* Place farms at (80, 24) and (30, 70), and compare. Double-click the middle of "Back to one map", with the clicks 80 or 150 ms apart and the mouse still.
- *Right answer:* One map, with two farms and 45,726 left. Both clicks were aimed at the button, and README.md says that ending a comparison leaves your map and money as they were.
- *What it did:* The second click counted as a tap on the map. It placed Coldscar at (51, 72), and bought its road for 8,512, which left 37,214. That was kept, and nothing can take back a farm. At 1366 by 768 and 1920 by 1080, it spent 8,660.
- *Likewise:* At 1920 by 1080, press "New country" and double-click "Cancel". That placed a farm, and spent 872. At 1390 by 800, the second click on "Cancel" or "Leave" reached the map too, but fell in the lake.

**2. If the GPU is lost while a picture is being made, "Save a picture" does nothing until a reload, and doesn't say so.**

- *Input:* With two farms, press "Save a picture". A second later, crash the GPU's process, as DevTools' `Browser.crashGpuProcess` does. Wait 15 s, until the page has its GPU again, and press "Save a picture" again.
- *Right answer:* The page says that it couldn't make the first picture, and saves the second. After the same crash with no picture under way, it saves one in 6 s.
- *What it did:* No file came and no message, for that press or the next, in a minute each. The button stayed enabled. After a reload it worked, but a reload loses the strokes to be undone, and the map too if it isn't being kept.

**3. Minor: on a touch screen, a comparison's ledger cuts the word "short".**

- *Input:* On a touch screen, place farms at (80, 24), (30, 70), (64, 80), (100, 32), (37, 5) and (90, 85), and compare.
- *Right answer:* Birkbeck reads "14,237 short", as it does with a mouse. That word is all that tells a shortfall from a price there.
- *What it did:* It reads "14,237 s…", and scrolling doesn't show the rest. It's the same at 1024 by 700.

### For the owner to decide

- **Should a map with over a thousand farms be quicker?** In a file with 120 answered farms and 1,135 new ones, only 194 of those had answers after 150 s, and single frames took up to 1.4 s. With 180 new ones, all had answers in 30 s. Few people would tap that many.

### Tried, and found sound

- 250 files, each with a height, a level, a heading or a piece's kind forged. The 78 that the page accepted all passed a separate check of gradients, turns, water, tunnels, joins, the map's edge and the money. So did 125 roads that the page bought.
- Seeds up to 2^56 in a file. A file with a byte order mark, the same file twice, and a second file chosen while the first was being asked about. Storage that's turned off.
- 1,000 new countries, outside the browser. Each had its town well inland, and a site for a first settler.
- A map of 120 farms, with its ledger scrolled to the end, a stroke and a grant. A farm on a summit of 500 m, and pictures of that and of roads left in trenches by an undo.
- Rearranging the other order by mouse and by keys. A verdict after grants and a new farm that came in mid-survey, which was the same as when they came first.
- A tap while zoomed in, and on the other map. Ctrl+Z under the "Leave this country?" question. A stroke by touch that's cancelled, or that a second finger interrupts.
- A phone either way up, windows from 200 to 9,000 pixels wide, a dark theme, and losing the GPU while comparing.
