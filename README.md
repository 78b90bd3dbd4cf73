# One More False Summit

This is a game in a web page, about the summit that turns out to be a shoulder. You land on an island with no map and eight hours of daylight, and try to finish on its highest peak. All you have is an altimeter and a sighting level, which tells you whether a top stands above you, and from a cairn, roughly how high it is. At the end the view flies out to sea, and shows your route and every peak's prominence.

## Running it

The game is written in Stet, and drawn on 2D canvases. It needs a browser with scripts and WebAssembly turned on.

    stet run        # serves it at http://127.0.0.1:8080
    stet prove      # proves the claims
    stet test       # runs the tests, which need Node 22.15 or later and Chromium
    stet release    # writes the site to site/dist

There's a new island each day, and `?island=7` in the address chooses one by its number.

## A day to follow

1. Open http://127.0.0.1:8080/?island=7 and choose "Set out".
2. Press C to build a cairn, and L to raise the level. Hold the right arrow until you've turned right round, which takes about ten seconds.
3. Press N for the notebook. Its one row has a top of "2,550 to 2,599 ft". Choose "Walk there", and wait a few minutes while you climb.
4. You stop at 2,589 ft. Press C, and take the name that's offered, "Ben Nearly".
5. Press L, turn right round again, and press N. This was a false summit, for the first row now has a top of "2,700 to 2,749 ft". Choose its "Walk there".
6. You stop at 2,716 ft. Press C, and take the name "Surely This One".
7. Press F, and choose "Finish here". The page says "The true summit", with "2 of 9" peaks named.

You can drag to look around, and use the buttons or these keys.

| Key | What it does |
|-|-|
| Arrows, or W A S D | Walk and turn |
| Page Up, Page Down | Look up and down |
| L | Raise or lower the level |
| G | Walk to what the level shows |
| C | Build a cairn, and on a peak, name it |
| N | Open the notebook. There, Tab goes to each "Walk there", Enter takes it, and Escape closes |
| F | Finish here |
| ? | Help |

## What's proved

The game's rules are all in this section and the next. The ones here are claims in site/src/rules, and hold for any land, unless the code panics. They're about the game itself, and not about the page that shows it.

**The peaks**

- The ground is a 50 ft grid of points, with flat triangles between them. Neighboring points are those that share a triangle's edge.
- Exactly one peak is highest, in whole feet. This summit is at least a foot above every other top, and no ground is higher.
- No two tops are of one height. The survey that sees to that changes the land only by raising tops.
- A top's prominence is how far you must descend before you can climb anything taller, on the best walk between neighboring points. The summit's is its whole height above the sea. No top is missed, and each one's prominence is right.
- A top is a separate peak only if its prominence is **more than 300 ft**. Otherwise it's a shoulder, and at 40 ft or less it isn't a top at all. The list of peaks runs from the highest down, and any walk between two of them goes more than 300 ft below both.

**The level**

- The level reports only on ground that's in sight from where you now stand. It says truly, in whole feet, whether that's above or below the ground under your boots.
- Ground is in sight if nothing rises above the straight line to it from your eyes, 6 ft up, in a flat world. Ground that only touches the line, or lies beside it, hides nothing. Ground that's above it by any amount does, even a top's own brow. That's worked out exactly, from your place to the nearest foot.
- Aimed within 2° of a top in sight, the level reads that top, or one as near to your aim, or some ground above you. Aimed straight at a higher top, even a hidden one, it shows ground above you.
- Turning with the level raised is a sweep. It notes every top in sight that you pass, and whether it's above you. Any run of turns to one side that brings you right round misses none.
- After such a full sweep from any top but the summit, you know of ground above you, so that top is ruled out.

**The notebook**

- Each top's height is within its limits in the notebook, which forgets nothing, and never rules out the summit. A lower limit counts as ground that you know of, so it rules out lower tops.
- Standing on a shoulder rules it out, since you then know of ground that's a foot higher. Otherwise, standing somewhere tells you of no ground above you, and it never tells you of another top.
- A walk measures nothing, and only changes the notes of tops that are then marked as climbed.
- Looking changes no hidden top's note, and never tells you of ground higher than any that's in sight. All that it tells you of a top is above, level or below, and its band if it's measured.
- The notebook gives a way to just the tops that you've measured or climbed, and says "Here" of just the one that you're on.

**Measuring**

- You stand by a cairn on the very spot where you built it, on any ground. From there, and nowhere else, the level measures each top in sight that it reads or that a sweep passes. Building leaves the notebook as it was, so earlier sightings don't count.
- One cairn places a top in a 50 ft band, from the multiple of 50 at or below its height to 49 ft above that. Any two cairns whose sight lines cross well place it in a 10 ft band in the same way.
- A band combines with all that you know of that top, and the tighter limits stand. Measuring tells you no more than that.

**The day**

- The clock never runs back or passes 16:30, when the day is over. After it's over, nothing in it changes.
- You can't move without spending daylight, and looking, turning and measuring spend none.
- No stride is faster than 130 ft a minute, and it neither stands in water nor steps over it. Its steps are within half a foot of its line each way.
- A cairn takes ten minutes, and is built unless there's one on that spot, the day is over, or it would bring on the dark.
- Only a peak can be named, and only while you stand by its cairn. Naming changes just that cairn, and always does unless the day is over.
- You win exactly when you finish on the very top of the highest peak before dark.

**Feet and metres**

- A height in feet is written as it is. A foot is exactly 0.3048 m, and a height in whole metres is the nearest one, with a half going up.
- Rounding never makes lower ground read higher, and one decimal of a metre is enough to tell any two heights apart.
- In either unit, a peak's prominence reads as more than the stated 300 ft or 91 m, and a shoulder's never does.
- The closing figure for the summit's prominence is the same as that for its height, and any other peak's prominence is rounded by itself.

## What's only tested

Nothing in this section is proved. That goes for all that the page shows, and for how your keys and drags reach the rules.

**The land and the level**

- The survey settles each tie by raising a top, and then adds a foot to the summit.
- A generated island has enough peaks and a dry start.
- The claims take a few things from the code on trust: the height of your eyes, the 2° of the aim, the 40 ft of a top, bearings, and which ones a turn passes.
- Two sight lines cross well if they meet at the top at 15° to 165°, seen from above.
- The level settles on the top in sight that's nearest to your aim, within 2°, and otherwise reads the skyline. If that would miss a higher top that's nearer to your aim, it reads the ground that hides that top, and the card says if a top is in sight there too.
- Of two tops dead in line, you aim left for the lower and right for the higher. The middle one of three is only noted by a sweep.
- When the level reads a measured top, from anywhere, the card gives its limits.
- A top that could still be the highest has an amber label. One that's ruled out has a blue cross, or a blue label if it has a cairn.

**Walking**

- A walk is made of strides at their full cost, so it moves you, and never leaves its island. It takes a minute for each 130 ft along, 30 ft up or 120 ft down, and any slope can be climbed.
- Walking toward a top from close by draws you onto it. A top is marked as climbed only if you've stood on it.
- A way in the notebook is a compass point, the miles, and the least time that the walk could take. That's a minute for each 130 ft along, and one for each 30 ft by which the top's lower limit is above your altimeter, with the sum rounded down. If that's more than the light left, to the second, the row adds "Not before dark".
- A row's "Walk there" goes straight to its top, even one that's hidden, ruled out or too far. Water, the dark and Stop halt you, but another top on the way doesn't.
- When a walk to the skyline ends, there or at water, a card tells you to sight again. There's none if you stop the walk yourself.
- The closing page gives the day's totals, and its ascent leaves out dips of 2 ft or less.

**Feet and metres**

- Help and the closing page each have a switch between Feet and Metres. The whole page follows at once, and nothing about your day changes, since the rules go by whole feet.
- It starts at Feet. The browser remembers your choice, and its other tabs follow. If it can't, the choice lasts until you reload.
- Each height, limit and difference is rounded by itself, so two figures may add up to a metre more or less than a third. Miles become kilometres, to one decimal.
- On the closing page, the summit never looks level with lower ground. If another peak would read the same in the table, both get a decimal, as in "828.1 m" and "827.5 m". So does the height where you ended, if it would read as the summit's, and so does the difference then, or if it would read "0 m".
- The summit has the same figure in both of the table's columns, on its label, and in the sentence that says you reached it.
- Limits that round to the same metre are given as one figure. If a top that's ruled out reads the same as the highest ground that you know of, the notebook says that heights are rounded.

**The closing panorama**

- The peaks are ranked by height. Choose one, and the sea rises to its col.
- Each peak's label is in the sky, on a stalk. If they don't all find room straight above their peaks, they're set out in rows and moved aside to fit, and a dot shows where each stalk ends.
- In either unit, every label is within the view, and covers no tip and no other label. To make room, the range sits lower, and then shrinks, to no less than 60% of its size.
- Only if there's still no room do labels give their rank alone, starting with the lowest peak's. If even the ranks don't fit, as for a moment while the view draws back from a chosen peak, no labels are drawn.

**Phones and browsers**

- A phone is a touch screen from 320 by 568 up when it's upright, and from 640 by 360 up when it's sideways. The size of the screen changes nothing about a day.
- Help and the other dialogs open at their first lines. Help has the aim, the switch and "Set out" or "Carry on" in view, and says "Scroll for more" if the rest doesn't fit.
- Once the view has settled, the level's whole ring is inside the eyepiece, and clear of the card, the buttons, the watch and the altimeter. The view tilts to keep it there, and swings a little aside for ground that's only a few feet away.
- Nothing covers the ground that the level is reading, but for its own small cross or cairn, and perhaps a label's thin stalk. Labels move up, and a cross or a cairn that's in the way is left out.
- On a touch screen or in a narrow window, notices are hidden while the level is raised and on the closing page.
- While a day is under way, the browser is told to ask before you leave it.
- A browser without scripts or WebAssembly is told what the game needs, and an ordinary one isn't. `stet test --scripts` tries that on the built site.

**How far the tests go**

- Prominence, sight lines, the angle between two of them, the notebook's limits and whether the card tells of a top in sight are compared with slow models.
- Most page tests walk over four hills whose figures were worked out by hand, and read back the words, the tables and some pixels. On island 7 they play the day above, and one in metres. Two islands are pinned, so that a change to the generator is noticed.
- Your pace goes by the ten feet ahead, so on random walks the clock is only held to within 2% and half a minute of the rule.
- The panorama's labels are laid out on three islands, at 16 sizes of phone and from 36 sides, and on made-up ranges with up to 20 peaks, with letters of a fixed width. Their pixels are read at 320 by 568 and 360 by 640.
- Where the ring settles is tried from 400 places on one island, at those 16 sizes. Its pixels are read right round island 7's Top 1 at three sizes, and under the tallest card at all 16. The dialogs are opened at all 16, and a whole day is compared at three.

## What's checked at run time

A generated island has a peak, your bearing is from 0° to 360°, and no stride is longer than 11 ft. The code panics if one of those is false, as it does at an index or a sum that's out of range.

## Limits

- **It has only been tried in Chromium,** where touch was emulated. Stet's pages are experimental.
- **A day isn't saved,** since it's short. A reload, a crash, or a phone that closes the tab loses the route, the cairns and the names.
- **Nothing guarantees that an island can be won** in the daylight, and the tests try only a few. In one run over islands 1 to 100, a simple player that walks straight to whatever looks highest, and builds no cairns, won 96. In another, each of the 1,095 daily islands from number 20831 had a dry route to its summit that takes under six hours.
- **The notebook doesn't reason from ties.** A top that's dead level with you can't be the highest, since no other ground is as high as the summit. It stays in the running until you know of higher ground, and until then the card says that it could be the highest.
- **The picture doesn't hide all that the level does.** The painter samples the ground more coarsely, so it can skip a thin crest, and draw a top that the level rightly says is hidden. That's an estimated one top for every 90 in sight from the tops, and one for every 50 from the open hill. Those figures are from a model of the painter on 30 islands, and weren't counted in pixels.
- **The skyline isn't read exactly.** It's searched for in steps of 20 ft, so about one reading in 5,000 calls it level or below you when its crest is a few feet above. No top is missed that way.
- **The card only shows the reading where each turn ends,** so a quick sweep may not show you which way the higher ground lies.
- **The letter commands need a Latin keyboard layout.** Each has a button too. W, A, S and D go by their places, so they work in any layout.
- **Whole metres are coarser than feet.** A top that stands a foot or two above you can read the same as your altimeter, and two lesser peaks can read the same in the closing table. The level's verdict and the ranks are still right.

## The code

| In site/src | What it holds |
|-|-|
| rules/ | The ground, prominence, sight lines, the level, its bands, the way to a top, the day, the units and the closing figures, with no vars or views |
| island/ | The generator, which lays out ridges, roughens them and rains on them |
| paint/ | The painter of the landscape, which runs as Wasm, and paints coarsely while the view moves |
| overlay/ | The labels, cairns, eyepiece and bars that are drawn over it |
| views/ | The markup |
| game.stet, steering.stet, commands.stet | The page's state and its input |
| preferences.stet | Her choice of units, which is all that the browser keeps |
| card.stet, words.stet | What the level's card says, and how times, names, limits and ranks are worded |
| gaze.stet, flight.stet | The camera, during the day and at its end |

It uses Stet's look, icons, dialogs, toasts, shortcuts, gestures and data tables. The keys that walk and turn don't go through widgets/shortcuts, which hears a press but not a release, and nor do those that look up and down, which are kept with them. The notebook's table has its own two-line rows and not the data table's cards, which fit half as many on a phone, and it draws them all so that Tab reaches each. The view uses extra/gestures and not extra/zoomable, since it isn't a picture with edges. The switch of units is the look's segmented buttons, and not radio buttons, since on the closing page the arrow keys turn the view. There are no tooltips, since each button shows its name.
