# Two Whites Make Purple

A breeding puzzle about morning glories. You start with six packets of white flowers, and a festival fence that wants fourteen colored ones. Each packet has a break in the chain of steps that makes pigment, and two whites with different breaks repair each other.

It's a page of HTML and SVG, written in Stet. Stet's pages are experimental, and this one has been tried only in Chromium.

    stet run --watch    # serves it at http://127.0.0.1:8080, with Node 22.15 or later
    stet test           # runs the tests, and with --scripts, those in test/ too
    stet prove          # proves the claims
    stet release        # writes the site to site/dist

## How to play

1. **Pollinate.** Press a flower to take its pollen, and then another, or the same one. Escape cleans the brush.
2. **Tend.** Water the sixteen pots and then stake them: one at a time, with a sweep of the mouse, or all at once.
3. **Compare and keep.** Press a bloom to see it beside its parents. Each pot has its Keep button as soon as it blooms. A seedling that you keep can be crossed, and climbs the fence if its look is new. Any past tray can be brought back. A plant that you put away leaves its name on its pot, where a press fetches it again.
4. **Read the notebook.** It groups the plants that share a break, and puts the pigments in order. Sorting all six packets earns a moth lamp, which tells the whites apart.
5. **Plan.** Each card lists what its plant hides, and with pollen on the brush, what that cross can give.

The line under the fence says what to do next, and each post has a hint. The garden is saved in the browser, and a new one shuffles the breaks.

## Keeping from a tray that's still growing

- **A seedling that's kept early is a plant like any other,** with its name, card, page, family tree and vine, and what it hides from its parents. Pressing its cross on its page just goes to the bench, while that cross is growing.
- **The rest waits for the last pot.** Only then does the cross join Past crosses and the notebook, count toward what its parents hide, and free the tray for the brush.
- **Keeping early changes nothing in the end.** It leaves the same garden as finishing the tray first, and then keeping the same pots in the same order.
- **A pot that hasn't bloomed can't be kept,** and gives away nothing about its flower.
- **Tipping out a tray spares the plants that were kept from it,** even those that were put away. The cross still isn't recorded, and the next one takes its number, so they're said to be from "a tray that was tipped out". They keep their parents, and what they hide from them.
- **A plant from a tipped tray has no pot,** so while it's put away, it's named at the foot of the shelf, newest first and whatever the filter. A press opens its page, where it can be put back.

## What the notebook knows of each plant

All of this comes from recorded blooms and each plant's parents alone, so it's the same with the lamp on or off, and an old save gets it from its past crosses.

- **Traits.** A plant *shows* the color of its tips, and its pattern. A crown shows both rim and star, and a white shows nothing. A plant *hides* pink, crimson, purple, rim or star when it doesn't show it, but a parent does, or a seedling in one of its finished crosses, kept or not. Nothing else counts, so it may carry more than its card lists.
- **A plant's page** opens from the book on its card, and leaves the brush alone. It gives the earliest cross that proves each hidden trait, the crosses that the plant was a parent in, and its family tree back to its grandparents. Press a relative for its page, or a cross for its tray. A plant that was put away can be put back from there.
- **The forecast.** With pollen on the brush, each card has the fence's looks that the cross is known to be able to give, in gold if they're still wanted. Those are the looks that the two plants have bloomed together, either way round, and those for which all of these hold:
  - Both show or hide each trait that the look shows, blue aside.
  - One has tips of the look's color, or of a later one.
  - If the look shows no rim, one is colored and shows no rim.
  - If the look isn't pink and shows no star, one has tips past pink and shows no star.
- **A bare post's hint** names a pair on the shelf whose forecast has its look, if there is one. Packets count, and a plant may pair with itself. It's a pair that shows the most of the look's traits, counting both parents. Its button sows that cross and cleans the brush, unless the tray is full.
- **The filter** narrows the homegrown plants to those that show or hide every chosen trait, and says how many are left out. The packets always stay, and so does the plant whose pollen is on the brush. A reload or a new garden clears it, even one that another tab began.

A card that has nothing proved says "hides ?". Forecasts make the cards taller, so the page scrolls to keep the flower that was pressed under the brush. A move in another tab closes a plant's page, as it cleans the brush.

## On the screen

- **Large text.** The layout follows the browser's font size, from 16 to 24 pixels, in windows from 320 to 1,920 wide. Each pot is at least 44 pixels wide, with its label under it, nothing overlaps, and the page doesn't scroll sideways. The tray has rows of four where eight wouldn't fit. With large text on a phone, the smallest labels grow only as far as they fit, and the line of advice scrolls away with the page.
- **A Keep stays under the finger.** The page scrolls by as much as the shelf's new or missing card moves it, so a second press undoes the first. Where the page can't scroll that far, it leaves a gap until the brush or the tray changes. A long name takes two lines of its label, and moves no pot.
- **High-contrast themes.** With forced colors, dark or light, the notebook's names, lines and arrows take the theme's color. Flowers and swatches keep their own. A Keep or a forecast look that's still wanted stays gold, and gets a heavy edge.
- **Short windows.** The close-up and a hint open at their top, with the heading and the flowers whole, even on a phone held sideways. Their buttons may need a scroll.

## Limits

- **Tipping out doesn't ask.** One press drops the growing tray for good, even if a rare flower has bloomed in it and hasn't been kept.
- **A forecast can hint at the colors' order** before the notebook has settled it, since "a later one" goes by the true chain.
- **The Keep that fills the fence can move the tray,** since the sky grows as the festival begins.
- **On a phone, the tray is below the shelf,** so a card that grows as a cross finishes can push it down while the shelf is in sight.
- **Only crosses between packets earn letters.** If Moon's white seedling makes purple with Shell, the notebook still asks about Moon and Shell, and its chain has purple but no white.
- **The save is only as safe as the browser keeps it.** A browser that's killed can lose its last minute of play, and a save that's set aside is kept under "garden.unread", where the page can't fetch it.

## The species, with spoilers

Six steps lead from three white pigments through pink, crimson and purple to blue. One working copy of a step is enough. A break in one of the first three leaves the petal white, and a later one stops it short of blue. Two recessive switch genes keep the step to pink in the rim, and the step to crimson in the rays. No genes are linked.

One thing is kinder than nature. A pod's seeds come in pairs, and the second of a pair gets the copies that the first didn't. Each seed has Mendel's odds, but no copy can miss a whole pod, so luck can't fool a test cross.

## What's proved

These hold in every garden, played or read from a save, whatever the luck of its pods.

**Seeds and petals**

- **Every seed gets one copy of each gene from each parent.** Between them, the two seeds of a pair get both of each parent's copies.
- **A kept plant has the genes of the seed in its pot,** and blooms as it did there. It names its true parents, and its family goes back to the packets. That's so whether its tray is growing, finished or tipped out.
- **No plant is lost.** Each one that was ever kept is in the shelf's list, is in the list for its foot, or has a pot in bloom in the growing tray or a finished one. The foot's list has just the put-away plants from tipped trays. Putting any plant back changes nothing else in the garden. That the page has a button for each is only tested.
- **A pot in the tray can be kept just when it has bloomed.** Trying any other changes nothing.
- **Keeping a bloomed pot before a chore or after it leaves the same garden,** and so does putting it away. A chore is watering or staking one pot.
- **Sowing, tending, tipping out and keeping never rewrite a finished cross,** or change a plant's genes or the cross that it came from. Only keeping and putting away change the shelf, and they leave the tray alone.
- **A cross is recorded once, just when each of its pots has been watered and then staked.** A chore changes no pot but its own, and a tray that's tipped out is never recorded.
- **Each of the three breaks is dealt to one, two or three packets.**
- **A petal region makes a pigment if, and only if, every step up to it works there.** No switch gets a region past a broken step.
- **A post on the fence has a vine just when a plant with its look has been kept,** even one that has since been put away.

**The notebook**

It sees only the blooms of finished crosses. A tray that's growing or was tipped out counts for nothing here, even if a plant was kept from it.

- **It groups plants only when recorded crosses support it.** A group starts with one packet. A white plant is in it just when it has had an all-white tray with one of the group's packets.
- **The plants in a group really do share a break, and different letters mean different breaks.** A plant wears the letters of just the lettered groups that it's in.
- **Two packets are joined by a line just when they've been crossed,** and the line is right about whether they share a break.
- **Its questions end, and the lamp is lent, just when all six packets have letters.** There are then three letters.
- **It never has the chain in a wrong order.** Each clue was seen in the cross that it names, and is true. No clue orders the whites before the lamp.
- **The chain has each color from a finished cross and a white for each letter, and nothing else.** A letter's white is the pigment just before its broken step.
- **When it finds that two whites share a break, or that they repaired each other, it's right.**
- **Working out the notebook never hangs or crashes,** unless the browser runs out of memory or stack.

**Traits, forecasts and hints**

These too see only blooms. It's proved that a white shows no trait. Reading which traits a colored flower shows is only tested.

- **A plant really has a copy of each trait that it's said to hide.**
- **A forecast look really can bloom from those two plants:** some fall of the coins gives a seed with just that look. It may still miss a whole tray.
- **A plant is said to hide a trait just when it doesn't show it, but a parent does, or a seedling in one of its finished crosses.** Blue is never listed. The reason given is a parent if one shows it, and otherwise the earliest such cross.
- **A forecast has just the fence's looks that the rule above gives.**
- **A hint names a pair just when some pair on the shelf has that look in its forecast.** Of those pairs, it picks one that shows the most of the look's traits.
- **The filter keeps just the plants that show or hide every chosen trait,** and the one whose pollen is on the brush.

**The page**

- **Starting over clears the garden only after a yes in a dialog.** The only other things that write to the save are sowing, tending, tipping out, keeping and putting away. That the page makes just the move that was asked for is only tested.

The other proofs are about the answers that the rules work out, and not about the screen. That the page shows those answers is only tested, as are the family tree, a plant's list of crosses, which parent a page names, the gold marks, the count of plants left out, and the notebook's two notes on switch genes. Nothing proves that the page has a button for every move that the rules allow.

## What's checked as the page runs

A save is checked each time that it's read. It's set aside, with a notice, if its breaks couldn't have been dealt, if a parent is missing or isn't from an earlier cross, if a kept plant isn't the seed in its pot or that pot is yet to bloom, or if one seedling is kept twice. Coin tosses can't be checked, so someone who edits a save can choose their luck.

## What's only tested

- Luck: Mendel's odds for every gene in every pot, that no two coins are tied, that every deal can come up, and that each pod and each new garden gets fresh luck.
- That a packet is in just one group and keeps its letter, that the notebook asks nothing that it has been told, and that its questions sort a garden in twelve crosses at most.
- That the notebook finds the clues that are there, and leaves an order open just until they settle it.
- That nothing on the page tells the whites apart before the lamp, and that making every white the same changes no hidden trait, forecast or hint.
- That a pot that hasn't bloomed gives nothing away, and that no pot moves when a Keep button appears.
- That the page can put back every plant, after drawn runs of keeping, putting away, finishing and tipping out.
- That a Keep stays under the finger and keeps just its own pot, and that dialogs open whole in short windows.
- That the page fits at font sizes 16, 20 and 24, in the narrowest window for each arrangement of its columns, and that it can be read in Chromium's dark and light forced colors. Other fonts and themes haven't been tried.
- That the game can be finished. A gardener who follows the hints fills the fence in forty shuffled gardens, and maps the whole chain in one.
- All that the page draws and says, its handlers, sweeps and taps, saving, two tabs at once, and reading a save from the first release.

## The code

- site/src/rules/ has the rules, with no vars or views. Start at genes.stet and petals.stet. garden.stet keeps the genes private, groups.stet and chain.stet are the notebook's reasoning, notes.stet joins them for the page, and truth.stet states that against the genes. traits.stet, profiles.stet and forecast.stet say what a plant shows, hides and can give, and trait_truth.stet states those against the genes. The lemmas are in proofs/ there.
- site/src/game.stet has the state, and site/src/views/ has the views, each with its styles and tests beside it. Taking pollen or pressing Keep measures the page, which needs Chromium, so a test that isn't about layout says `with Layout = NoLayout {}`.
- test/ has scripts for what a page test's tab can't set: the font size, forced colors and scroll bars. They drive Chromium from Node, through browser.mjs. Breakpoints in the styles have to be in em, to follow the font size.
- test/finished_garden.json is the garden that breeder.tests leaves, and a test fails if the two differ. This makes it again:

      stet eval -v site/src/rules/breeder.tests 'json.encode(finished_garden())' |
        grep -o '{.*}' | tr -d '\\' > test/finished_garden.json

- saved/ records the layout of a saved garden. A save holds each pod's coin tosses and works out its seeds again, so changing a packet's genes would spoil old saves. site/src/rules/old_save.json is one that has to go on being read. Earlier releases don't understand a plant from a growing or tipped tray, and as a rule set such a save aside.

The page uses Stet's look, icons, dialog, toasts, tooltips and data_table. A post's hint isn't a tooltip, since it has a picture and has to open for a finger. The page leaves out tabs, since both halves of the notebook should be seen to change after a cross; tree_view, which draws an outline to fold, where a family tree is a picture that branches upward; and combobox's MultiSelect, since the filter's six traits fit in sight and need no typing.
