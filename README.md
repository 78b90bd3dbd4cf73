# One More False Summit

A game in a web page. You land on an island with no map and eight hours of daylight, and try to finish on its highest peak. All you have is an altimeter and a sighting level, which tells you whether a top stands above you, and from a cairn, roughly how high it is. At the end the view flies out to sea, and shows your route and every peak's prominence. Choose a peak there, and the sea rises to its col.

It's written in Stet, and drawn on 2D canvases. Stet's pages are experimental, and this one has only been tried in Chromium.

A player needs a browser with scripts and WebAssembly turned on. Without them, the page says so.

    stet run        # serves it at http://127.0.0.1:8080
    stet prove      # proves the claims
    stet test       # runs the tests, which need Node 22.15 or later and Chromium
    stet release    # writes the site to site/dist

## Playing

Drag to look around, and use the buttons or these keys.

| Key | What it does |
|-|-|
| Arrows, or W A S D | Walk and turn |
| Page Up, Page Down | Look up and down |
| L | Raise or lower the level. Sweep it round to note each top in sight |
| G | Walk to what the level shows |
| C | Build a cairn to measure from, and on a peak, name it |
| N | Open the notebook. There, Tab goes to each "Walk there", Enter takes it, and Escape closes |
| F | Finish here |
| ? | Help |

A top that could still be the highest has an amber label. One that's ruled out has a blue cross, or a blue label if it has a cairn. There's a new island each day, and `?island=7` in the address chooses one by its number. The day isn't saved, so a reload starts it again. While a day is under way, the browser is told to ask before you leave it.

## The rules

- Exactly one peak is highest, in whole feet. No two tops are of one height: the survey settles each tie by raising a top, and then adds a foot to the summit.
- A top's prominence is how far you must descend from it before you can climb anything taller. The highest peak's is its whole height above the sea.
- A top is a separate peak only if its prominence is **more than 300 ft**. Otherwise it's a shoulder, and at 40 ft or less it isn't a top at all.
- The level reports only on ground that's visible from where you stand. It looks from your eyes, 6 ft up, and compares that ground with the ground under your boots. The world is flat.
- A top is in sight if no ground rises above the straight line from your eyes to it. Ground that only touches the line doesn't hide it, and nor does ground beside the line. There's no margin: ground that's above the line by any amount hides it, even if that's the top's own brow.
- The level settles on the top in sight that's nearest to your aim, within 2°, and otherwise reads the skyline. If that would miss a higher top that's nearer to your aim, it reads the ground that hides that top, and the card says if a top is in sight there too. Of two tops dead in line, aim left for the lower and right for the higher.
- A sweep notes every top in sight that it passes. From any top but the summit, a full sweep finds ground above you.
- Standing on a shoulder rules it out, since you then know of ground that's at least a foot higher. Standing on a peak tells you of nothing higher.
- Looking takes no time. Walking takes a minute for each 130 ft along, 30 ft up or 120 ft down, and a cairn takes ten. Any slope can be climbed, but water can't be crossed.
- Only a peak can be named, and only while you stand by its cairn.
- You win by finishing on the very top of the highest peak before 16:30. Walking toward a top from close by draws you onto it.

**Measuring**

- While you stand by a cairn, on any ground, the level also measures each top that it reads or that a sweep notes. You stand by a cairn on the very spot where you built it. Measuring takes no time. Building measures nothing by itself, and earlier sightings don't count.
- One cairn places a top in a 50 ft band, from the multiple of 50 at or below its height to 49 ft above that.
- Any two cairns whose sight lines meet at the top at 15° to 165°, seen from above, place it in a 10 ft band in the same way. Nothing else about cairns narrows it further.
- A band combines with all that you know of that top, and the tighter limits stand. A lower limit is ground that you know of, so it rules out lower tops.
- When the level reads a measured top, from anywhere, the card gives its limits.

**Finding the way**

- The notebook gives the way to each top that you've measured or climbed, and to no other: a compass point, the miles, and the least time that the walk could take. That's a minute for each 130 ft along, and one for each 30 ft by which the top's lower limit is above your altimeter, with the sum rounded down.
- If that's more than the light left, to the second, the row adds "Not before dark". The top that you're on just says "Here".
- A row's "Walk there" goes straight to its top, even one that's hidden, ruled out or too far. Water, the dark and Stop halt you, but another top on the way doesn't.
- When a walk to the skyline ends, there or at water, a card tells you to sight again. There's none if you stop the walk yourself.

**Feet and metres**

- Help and the closing page each have a switch between Feet and Metres. The whole page follows at once, and nothing about your day changes. The rules go by whole feet in either unit.
- It starts at Feet. The browser remembers your choice, and its other tabs follow. If it can't, the choice lasts until you reload.
- A foot is exactly 0.3048 m. Each height, limit and difference is rounded by itself to the nearest metre, with a half going up, so two figures may add up to a metre more or less than a third. Miles become kilometres, to one decimal.
- Rounding never makes the summit look level with lower ground. If another peak would read the same in the closing table, both get a decimal, as in "828.1 m" and "827.5 m". So does the height where you ended, if it would read as the summit's, and so does the difference then, or if it would read "0 m".
- When the table gives the summit's height a decimal, that same figure is its prominence, is on its label, and is in the sentence that says you reached it.
- Limits that round to the same metre are given as one figure. If a top that's ruled out reads the same as the highest ground that you know of, the notebook says that heights are rounded.

**On a phone**

A phone is a touch screen from 320 by 568 up when it's upright, and from 640 by 360 up when it's sideways.

- Help always opens at its first line, with the aim, the switch and "Set out" or "Carry on" in view. If the rest doesn't fit, it says "Scroll for more".
- Once the view has settled, the level's whole ring is inside the eyepiece, and clear of the card, the buttons, the watch and the altimeter. The view tilts to keep it there, and swings a little aside for ground that's only a few feet away.
- Nothing covers the ground that the level is reading, but for its own small cross or cairn, and perhaps a label's thin stalk. Labels move up, a cross or a cairn that's in the way is left out, and notices are hidden while the level is raised.

**The closing panorama**

- Each peak's label is in the sky, on a stalk. If they don't all find room straight above their peaks, they're set out in rows and moved aside to fit, and a dot shows where each stalk ends.
- In either unit, every label is within the view, and covers no tip and no other label. To make room, the range sits lower, and then shrinks, to no less than 60% of its size. On a phone, notices are hidden too.
- Only if there's still no room do labels give their rank alone, starting with the lowest peak's. If even the ranks don't fit, as for a moment while the view draws back from a chosen peak, no labels are drawn.

## Limits

- **A day isn't saved,** since it's short. A crash, or a phone that closes the tab, loses the route, the cairns and the names.
- **The notebook doesn't reason from ties.** A top that's dead level with you can't be the highest, since no other ground is as high as the summit. It stays in the running until you know of higher ground, and until then the card says that it could be the highest.
- **The picture doesn't hide all that the level does.** The painter can skip a thin crest, and so draw a top that the level rightly says is hidden. That's about one top for every 90 in sight.
- **The skyline isn't read exactly.** It's searched for in steps of 20 ft, so about one reading in 5,000 calls it level or below you when its crest is a few feet above. No top is missed that way.
- **The letter commands need a Latin keyboard layout.** Each has a button too. W, A, S and D go by their places, so they work in any layout.
- **Whole metres are coarser than feet.** A top that stands a foot or two above you can read the same as your altimeter, and two lesser peaks can read the same in the closing table. The level's verdict and the ranks are still right.

## What's proved

These are claims in site/src/rules. They hold for any land, unless the code panics. They cover the rules and not the page: how your keys reach the rules, and which figures and words are then shown, is only tested.

**The peaks**

- The summit is a peak, and is at least a foot higher than every other top. No ground anywhere is higher.
- No top is missed, and each one's prominence is right: it's the least drop on any walk to taller ground, or else the drop to the sea. A walk here goes between neighboring points of the ground's 50 ft grid.
- The list of peaks has just the tops whose prominence is more than 300 ft, from the highest down.
- No two tops are of one height, and any walk from a peak to a higher one goes more than 300 ft below them both. The survey changes the land only by raising tops. How far it raises them is only tested.

**The level**

- Any reading is of ground that's in sight from where you now stand, and says truly whether it's above or below you, in whole feet. In sight means that no ground rises above the straight line from your eyes. That's worked out exactly, from your place to the nearest foot.
- Aimed within 2° of a top in sight, it reads that top, or one as near to your aim, or some ground above you. Aimed straight at a higher top, even a hidden one, it shows ground above you.
- Turning with the level raised notes every top in sight that you pass, and whether it's above you. Any run of turns to one side, large or small, that brings you right round misses none.
- After such a sweep from a top, the notebook rules that top out, unless it's the summit. The card only shows the reading where each turn ends, so a quick sweep may not show you which way the higher ground lies.

**The notebook**

- Each top's height is within the limits in the notebook, which forgets nothing, and never rules out the highest peak.
- It rules out every shoulder that you've stood on.
- Standing somewhere tells you nothing of any other top. It tells you of no ground above you, except for one foot on a shoulder.
- A walk measures nothing, and only changes the notes of tops that are then marked as climbed. That you really stood on those is only tested.
- Looking changes no hidden top's note, and never tells you of ground higher than any that's in sight. All that it tells you of a top is above, level or below, and its band if it's measured.
- It gives a way to just the tops that are measured or climbed, and says "Here" of just the one that you're on. The way's figures are only tested.

**Measuring**

- A top is measured only from a cairn that you're standing by, and only if it's in sight from there. Building a cairn leaves the notebook as it was.
- From a cairn, each top that the level reads is measured, and so is each one in sight that a sweep passes.
- A measured top's limits are within its 50 ft band, and within its 10 ft band once two of its cairns cross well. Measuring tells you no more than the band. That crossing well means 15° to 165° is only tested.
- Each top's lower limit counts as ground that you know of.

**The day**

- The clock never runs back or passes 16:30, when the day is over. After it's over, nothing in it changes.
- You can't move without spending daylight, and looking and turning spend none.
- No stride is faster than 130 ft a minute, and it neither stands in water nor steps over it. That a walk is made of those strides, at their full cost, and so never leaves its island, is only tested.
- A cairn takes ten minutes, and is built unless there's one on that spot, the day is over, or it would bring on the dark.
- Every name belongs to a peak. Naming changes just the cairn that you stand by, and always does if that's on a peak and the day isn't over.
- The day is won exactly when it ends on the highest peak before dark.

**Feet and metres**

- A height in feet is written as it is, and one in whole metres is the nearest to it, at 0.3048 m a foot.
- Rounding to whole metres never makes lower ground read higher, though two heights can read the same.
- In either unit, a peak's prominence reads as more than the stated 300 ft or 91 m, and a shoulder's never does.
- One decimal of a metre is enough to tell any two heights apart.
- The closing page's figure for the summit's prominence is the same as that for its height, and any other peak's prominence is rounded by itself. That the table, the labels and the sentences show those figures is only tested.

Some of the closing page's figures are only tested in metres, with or without a decimal: the table's heights, the summit's prominence, the height where you ended, and how much higher the summit is. So it's tested, and not proved, that the summit never looks level with lower ground there.

## What's only tested

- Some of the geometry that the claims are stated in: bearings, and which ones a turn passes. It's proved that the ground meets the grid's points and is flat triangles between them, which points are neighbors, and that a stride's steps are within half a foot of its line each way. Prominence, sight lines, the angle between two of them, the notebook's limits and whether the card tells of a top in sight are also compared with slow models.
- Which ground the level picks as the skyline or as hiding a top, and that each of two tops in line can be read. The middle one of three in line is only noted by a sweep.
- A way's compass point, miles, least time and "Not before dark", that "Walk there" gets you there, and when you're told to sight again. One day of measuring on island 7 is played through.
- That you move when you walk, the extra time for a slope, the pull of a top, and the day's totals. Your pace goes by the ten feet ahead, so on random walks the clock is only held to within 2% and half a minute of the rule. The ascent leaves out dips of 2 ft or less.
- That generated islands have enough peaks and a dry start, and can be won in the daylight, which is tried on a few. Nothing guarantees that each can be won. In one run over islands 1 to 100, a simple player that walks straight to whatever looks highest, and builds no cairns, won 96. In another, each of the 1,095 daily islands from number 20831 had a dry route to its summit that takes under six hours. Two islands are pinned, so that a change to the generator is noticed.
- Miles and kilometres, that each part of the page follows the switch, that switching leaves your day as it was, and that the browser remembers it. One day on island 7 is played in metres.
- That the panorama's labels are in the view and cover nothing. Their layout is tried on three islands, at 16 sizes of phone and from 36 sides, and on made-up ranges with up to 20 peaks, with letters of a fixed width. The page's pixels are read at 320 by 568 and 360 by 640.
- That nothing hides what the level reads. Where the ring settles is tried from 400 places on one island, at those 16 sizes. The page's pixels are read right round island 7's Top 1 at three sizes, and under the tallest card at all 16.
- That Help and the other dialogs open at their first lines, at those sizes, and that the size of the screen changes nothing about a day, which is played at three. Touch is only emulated.
- That a browser without scripts or WebAssembly is told what it needs, and that an ordinary one isn't. `stet test --scripts` tries that on the built site.
- All that the page shows, and how keys and drags reach the rules. Most page tests walk over four hills whose figures were worked out by hand, and read back the words, the tables and some pixels of the drawings. The painter samples the ground more coarsely than the level does, so the two can differ where a sight line grazes a ridge.

## What's checked at run time

A generated island has a peak, your bearing is from 0° to 360°, and no stride is longer than 11 ft. The code panics if one of those is false, as it does at an index or a sum that's out of range.

## The code

| In site/src | What it holds |
|-|-|
| rules/ | The ground, prominence, sight lines, the level, its bands, the way to a top, the day, the units and the closing figures, with no vars or views |
| island/ | The generator, which lays out ridges, roughens them and rains on them |
| paint/ | The painter of the landscape, which runs as Wasm, and paints coarsely while the view moves |
| overlay/ | The labels, cairns, eyepiece and bars that are drawn over it |
| views/ | The markup |
| game.stet, steering.stet, commands.stet | The page's state and its input |
| preferences.stet | Her choice of units, which is all that the browser keeps |
| card.stet, words.stet | What the level's card says, and how figures are worded |
| gaze.stet, flight.stet | The camera, during the day and at its end |

It uses Stet's look, icons, dialogs, toasts, shortcuts, gestures and data tables. The keys that walk and turn don't go through widgets/shortcuts, which hears a press but not a release, and nor do those that look up and down, which are kept with them. The notebook's table has its own two-line rows and not the data table's cards, which fit half as many on a phone, and it draws them all so that Tab reaches each. The view uses extra/gestures and not extra/zoomable, since it isn't a picture with edges. The switch of units is the look's segmented buttons, and not radio buttons, since on the closing page the arrow keys turn the view. There are no tooltips, since each button shows its name.
