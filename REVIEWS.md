# Reviews

## 2027-01-08, of a1a5307

**No bug found.**

### What I tried

- **The built site, in Chromium.** A day on island 7 in metres, with the ticket's figures for cases 1 to 4, and another until dark. Switching units with the sea raised, with the table sorted, and from another tab with the notebook open. A reload, a corrupt saved choice, and bad island numbers. Double clicks, keys held or pressed under dialogs, renaming, and names with markup and emoji. Back and Forward, both refused and accepted. The closing table in metres on nine islands whose two highest peaks are 2 ft apart.
- **The panorama's labels,** on 19 islands at ten sizes, and on the next 60 daily islands at 360 by 640 in both units.
- **The rules, by throwaway tests.** On islands 1 to 150, 815 rounds of building a cairn, sweeping and "Walk there": no limit was wrong, no hidden top was measured, the summit was never ruled out, and no walk beat its least time. On 200 islands from 49 to 9800, the summit had a dry route from the start, and none of 56,893 readings of the skyline missed ground more than 6 ft above her. 400 random steps on the four test hills caused no panic.
- **Not tried:** other browsers, a real phone, and how often the picture shows a top that the level says is hidden.

### For the owner to decide

1. **A label can still cover the summit's tip on a phone.** README.md gives this limit, but suggests that it takes a screen smaller than 360 by 640. It depends on the font. To see it, open the island in Feet and finish at once.
   - At 360 by 640 it happened on 2 of the next 60 daily islands, and on none in Metres. On 20836 (17 January) the 6th peak's label covers the summit's tip, and on 20831 (12 January) the summit's own label does.
   - At 320 by 568 it happened on 18 of 19 islands. On island 7 the 3rd peak's label covers the tips of the 2nd, 3rd and 5th, which is the fault that the ticket had mended at 360 by 640.
2. **The summit's row can give two figures for one height.** In Metres, island 43's reads "863.5 m" with a prominence of "863 m", though the page says that the summit's prominence is its whole height, and README.md that a half rounds up. The true figure is 863.498 m, so each is rightly rounded by itself.
3. **The letter commands need a Latin keyboard layout.** The L key, sent as a Russian layout sends it ("д"), doesn't raise the level. The buttons are there instead.
