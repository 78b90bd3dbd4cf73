# Reviews

## 2027-01-08, of a1a5307

**No bug found.**

### What I tried

- **The built site, in Chromium.** A day on island 7 in metres, with the ticket's figures for cases 1 to 4, and another until dark. Switching units with the sea raised, with the table sorted, and from another tab with the notebook open. A reload, a corrupt saved choice, and bad island numbers. Double clicks, keys held or pressed under dialogs, renaming, and names with markup and emoji. Back and Forward, both refused and accepted. The closing table in metres on nine islands whose two highest peaks are 2 ft apart.
- **The panorama's labels,** on 19 islands at ten sizes, and on the next 60 daily islands at 360 by 640 in both units.
- **The rules, by throwaway tests.** On islands 1 to 150, 815 rounds of building a cairn, sweeping and "Walk there": no limit was wrong, no hidden top was measured, the summit was never ruled out, and no walk beat its least time. On 200 islands from 49 to 9800, the summit had a dry route from the start, and none of 56,893 readings of the skyline missed ground more than 6 ft above her. 400 random steps on the four test hills caused no panic.
- **Not tried:** other browsers, a real phone, and how often the picture shows a top that the level says is hidden.

### For the owner to decide

1. **A label can still cover the summit's tip on a phone.** README.md gives this limit, but suggests that it takes a screen smaller than 360 by 640. It depends on the font. To see it, open the island in Feet and finish at once.
   - At 360 by 640 it happened on 2 of the next 60 daily islands, and on none in Metres. On 20836 (17 January) the 6th peak's label covers the summit's tip, and on 20831 (12 January) the summit's own label does.
   - At 320 by 568 it happened on 18 of 19 islands. On island 7 the 3rd peak's label covers the tips of the 2nd, 3rd and 5th, which is the fault that the ticket had mended at 360 by 640.
2. **The summit's row can give two figures for one height.** In Metres, island 43's reads "863.5 m" with a prominence of "863 m", though the page says that the summit's prominence is its whole height, and README.md that a half rounds up. The true figure is 863.498 m, so each is rightly rounded by itself.
3. **The letter commands need a Latin keyboard layout.** The L key, sent as a Russian layout sends it ("д"), doesn't raise the level. The buttons are there instead.

## 2027-01-08, of 4b565eb

**No bug found.** The code is the same as in the review above, so I looked where that one didn't.

### What I tried

- **Touch, in Chromium's emulation.** A day on island 7 with the phone held sideways, and turned during a walk. Help, and a double tap on "Finish here", at nine sizes. Two fingers, and a canceled touch. The panorama turned right round at 360 by 640, on three islands in both units: no label covered a tip or another label, or left the view.
- **The proved rules, as the built page runs them.** On 30 islands, a separate JavaScript model of prominence and sight lines agreed with all 283 rows of the closing tables. It also agreed with the band and the way of all 118 tops measured from a first cairn.
- **The browser.** "Another island" with the network gone, and with no Worker. Back while "Finish here?" is open, a slow answer to "Leave this island?", and going to another page and back. Serving from a folder, reduced motion, and windows from 1 by 1 to 3840 by 2160. Building cairns until the light ran out.
- **The rules, by throwaway tests.** 150 islands from 16748 to 999999 were made without a panic. Walks took much the same time at 4 to 240 frames a second. 939 walks from top to top were within 2% and half a minute of the rule, though in another run one took 44 minutes for 46. She could back away from each of 790 shores, and none of 1,925 walks to the skyline left her where she was.
- **README.md's "one top for every 90"** that's drawn though it's hidden. A model of the painter's sampling, on 30 islands, gives that from the tops, and one for every 50 from the open hill. I didn't count them in pixels.
- **Not tried:** other browsers, a real phone, and a screen reader.

### For the owner to decide

1. **On a phone held sideways, the level's card covers the top that it's reading.** At 844 by 390, follow the ticket's case 2 to the cairn on island 7's Top 1, raise the level and turn. The ring was behind the card for 18 of 25 tops, and for 20 at 640 by 360. For Top 2 the eyepiece shows little but sea, and after a drag up the view springs back. The card's words are right, and only lower tops were covered. None was at 360 by 640 or 1280 by 720.
2. **On a small touch screen, Help opens scrolled past its first lines.** At 360 by 640 the title and the island's number are out of view. At 360 by 560, or sideways, so is the game's aim, "Finish on it before dark", which a newcomer has to scroll up to find. The switch and "Set out" are in view, as the ticket asks. The test "the help fits a small phone, from its first line to its button" doesn't catch this. Text is larger on a touch screen.
3. **Without WebAssembly the page is blank,** with no word of why. README.md doesn't say that a player needs it.
