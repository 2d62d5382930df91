# Reviews

## 2027-01-08, at 03cc183

One bug, and two things for the owner to decide.

### Bug: a plant from a tipped tray is lost once it's put away

**Input.** In a garden where Moon and Lace have different breaks:

1. Sow Moon × Lace, water them all, stake pot 3 and keep it, as Aoi.
2. Press Tip out the tray. Aoi stays on the shelf.
3. Press the × on Aoi's card, "Put away Aoi".

Putting Aoi away first, by a second press on its pot, and then tipping out ends the same way.

**The right answer.** Aoi can be put back on the shelf. README.md says that a plant that's put away can be fetched again, that one kept early "is a plant like any other", and that tipping out "spares the plants that were kept from it, even those that were put away".

**What the page did.** Aoi left the shelf with no warning, and nothing on the page brings it back or opens its page, even after a reload. It has no pot, and isn't on Moon's or Lace's page. The Purple post says "Aoi climbs here", and its only button is Close. Sowing Moon × Lace again gives new seedlings. Aoi is still in the save.

The one way back is through the family tree of a seedling of Aoi's, so it has to have been crossed before it was put away. A rare flower that was kept early and never crossed has to be bred again.

### For the owner to decide

- **On a phone, Keep can move the tray under the finger.** README.md gives this as a limit. At 390 × 844, with the foot of the shelf in sight, the first Keep pushed the tray down 131 pixels, about a row. After a tap on pot 7's Keep, pot 3's Keep was in its place, so a second tap to put the plant away would keep another. Should the tray hold still?
- **A kept plant's cross teaches the notebook nothing if its tray is tipped out.** That follows the ticket, but it reads oddly: with Aoi, a Purple from Moon × Lace, on the shelf and the fence, the notebook says "Nothing to map until two packets make color." Should it say that the tray has to finish?

The limits on tipping out without asking, on letters, on the forecast's hint and on the save are ones that the owner has settled already.

### What was tried, and was right

All of it was on the built page, in Chromium.

- Sixteen gardens played at random, some 14,000 moves, with early keeps, tipped trays, put-aways, hints, the filter, the lamp and reloads. A separate model of the genes and of README.md's rules agreed on every pot, Keep button, card, forecast, post and row of Past crosses, and on each hint and plant's page that was opened. No letter or order in the chain was false.
- Two tabs on one tray, with one tipping out, sowing again or starting over, and going Back to a tab after the other had played.
- The first release's save. Saves that were cut short, empty or had an impossible plant were set aside whole, with the notice. Full storage gave a notice, and the moves were saved once there was room.
- A double click on a card's ×, Enter pressed again and again, Escape in each dialog, and a sweep that ends on a Keep button.
- Staking pot by pot at ten widths from 320 to 1,920 pixels. No pot moved until the last bloomed, and then only slightly, at three of the widths.
- 200 crosses and 3,200 plants, which loaded in under two seconds and took under a second for each press.
