# Reviews

## 2027-01-08, at 03cc183

One bug, and two things for the owner to decide.

### Bug: a plant from a tipped tray is lost once it's put away

**Input.** In a garden where Moon and Lace have different breaks:

1. Sow Moon × Lace, water them all, stake pot 3 and keep it, as Aoi.
2. Press Tip out the tray. Aoi stays on the shelf.
3. Press the × on Aoi's card, "Put away Aoi".

Putting Aoi away first, by a second press on its pot, and then tipping out ends the same way.

**The right answer.** Aoi can be put back on the shelf. README.md says that a plant that's put away can be fetched again, that one kept early "is a plant like any other", and that tipping out "spares the plants that were kept from it, even those that were put away".

**What the page did.** Aoi left the shelf with no warning, and nothing on the page brings it back or opens its page, even after a reload. It has no pot, and isn't on Moon's or Lace's page. The Purple post says "Aoi climbs here", and its only button is Close. Sowing Moon × Lace again gives new seedlings. Aoi is still in the save.

The one way back is through the family tree of a seedling of Aoi's, so it has to have been crossed before it was put away. A rare flower that was kept early and never crossed has to be bred again.

### For the owner to decide

- **On a phone, Keep can move the tray under the finger.** README.md gives this as a limit. At 390 × 844, with the foot of the shelf in sight, the first Keep pushed the tray down 131 pixels, about a row. After a tap on pot 7's Keep, pot 3's Keep was in its place, so a second tap to put the plant away would keep another. Should the tray hold still?
- **A kept plant's cross teaches the notebook nothing if its tray is tipped out.** That follows the ticket, but it reads oddly: with Aoi, a Purple from Moon × Lace, on the shelf and the fence, the notebook says "Nothing to map until two packets make color." Should it say that the tray has to finish?

The limits on tipping out without asking, on letters, on the forecast's hint and on the save are ones that the owner has settled already.

### What was tried, and was right

All of it was on the built page, in Chromium.

- Sixteen gardens played at random, some 14,000 moves, with early keeps, tipped trays, put-aways, hints, the filter, the lamp and reloads. A separate model of the genes and of README.md's rules agreed on every pot, Keep button, card, forecast, post and row of Past crosses, and on each hint and plant's page that was opened. No letter or order in the chain was false.
- Two tabs on one tray, with one tipping out, sowing again or starting over, and going Back to a tab after the other had played.
- The first release's save. Saves that were cut short, empty or had an impossible plant were set aside whole, with the notice. Full storage gave a notice, and the moves were saved once there was room.
- A double click on a card's ×, Enter pressed again and again, Escape in each dialog, and a sweep that ends on a Keep button.
- Staking pot by pot at ten widths from 320 to 1,920 pixels. No pot moved until the last bloomed, and then only slightly, at three of the widths.
- 200 crosses and 3,200 plants, which loaded in under two seconds and took under a second for each press.

## 2027-01-08, again, at 9a15ed4

This one looked where the review above didn't. It found one more bug, in the layout, and three small things for the owner to decide. The code hasn't changed, so the bug above is still open, and it's the worse of the two.

### Bug: with the browser's text set to Very large, the tray is crushed on a laptop

**Input.** Set Chromium's font size to 24 pixels, which its settings call Very large, and leave the zoom at 100%. Open the page at 1,280 × 720, sow Moon × Lace, water them all and stake them all.

**The right answer.** The blooms are large enough to compare, and each Keep stands under its own pot. SPEC.md has the gardener "tend seedlings and compare the blooms", and someone who asks for larger text shouldn't get flowers that are too small to see. With the same setting, a narrower window of 1,180 pixels has pots that are 68 wide.

**What the page did.** The bench shrank to a strip between the shelf and the notebook, and its heading ran under the notebook. Each pot was 12 pixels wide, and the eight Keep labels of a row were printed over one another. A click on the middle of pot 3's word "Keep" kept pot 4.

| Window's width | Pot's width | A click on pot 3's word kept |
|-|-|-|
| 768 | 17 | pot 4 |
| 1,200 | 2 | pot 8 |
| 1,280 | 12 | pot 4 |
| 1,366 | 23 | pot 3, though the labels overlap |
| 1,536 | 44 | pot 3 |

At Large, which is 20 pixels, the pots were as narrow as 26, but the right one was kept.

### For the owner to decide

- **On a phone held sideways, the close-up cuts off the seedling.** At 844 × 390 it opens scrolled to its buttons, with the top half of the middle flower out of sight. Should the three flowers fit?
- **In a dark high-contrast theme, the notebook's ring can't be read.** With forced colors, the packets' names and the "stayed white" lines are dark purple on black. The list below it can still be read. Should the page follow such a theme?
- **The tray can move under a Keep on larger screens too.** README.md gives that limit only for a phone. Keeping the fourteenth look pushed the tray down 102 pixels on a desktop, as the festival began. At 744 and 768 wide, a name as long as "Midori 2" moved the second row by 10. Should it hold still?

### What was tried, and was right

All of it was on the released build, in Chromium.

- The gap that README.md names for earlier releases. A half-grown garden saved by the last release opened with Keep under just its five blooms. With that release still open in another tab, an early keep and a tipped tray lost nothing: the old tab said that it couldn't read the save, and couldn't write over it.
- Past crosses with 120 rows: sorting, paging and sixteen searches. None told the whites apart with the lamp off.
- The notebook's clues in eight gardens of 250 crosses, against a separate model. None was missing or false, and each named the first cross that showed it. Each region's color was right in 176 close-ups.
- That a flower stays under the brush, at eight screen sizes, on shelves of up to about ninety plants.
- Sowing, tending, keeping, tipping out and the dialogs by keyboard alone, and Escape with the focus on no button.
- Double clicks and taps on the buttons that scroll the page or close a dialog. None kept, put away or tipped out anything by accident.
- Blocked storage, which gave a notice and let play go on, dark mode, and long names at 320 pixels.
- The Keep that fills the fence, in a garden of 1,146 crosses. With about 3,000 plants, each post's hint opened in under half a second.
