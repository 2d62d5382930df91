# Two Whites Make Purple

This is a puzzle about breeding morning glories, which you play in a browser. You start with six packets of white flowers, and a festival fence that wants fourteen colored ones. Color is made in a chain of steps, and each packet has a break at one of them. Two whites with different breaks repair each other, and a notebook maps what your crosses have shown.

It's a page of HTML and SVG, written in Stet. Stet's pages are experimental, and this one has been tried only in Chromium.

## Grow your first colored flower

You need Stet, and Node 22.15 or later. Run this in the project's folder, and open http://127.0.0.1:8080.

    stet run --watch

Each new garden shuffles the breaks, and these steps work in all of them. If you've played before, first press **New garden** and **Start over**.

1. Press Moon's flower to take its pollen, and then Shell's to pollinate it. The bench says "Cross 1: Shell × Moon".
2. Press **Water them all**, and then **Stake them all**. Sixteen seedlings bloom.
3. If they're white, Moon and Shell share a break. Do steps 1 and 2 again with Crane in place of Shell, and if those are white too, with Lace. No more than three packets share a break, so one of these trays will be purple.
4. Press **Keep** under any purple flower. It joins your shelf as Aoi and climbs the Purple post, and the fence says "1 of 14".

From there, the line under the fence says what to do next, and each post gives a hint when you press it.

## How to play

### Crossing and tending

Press one flower to take its pollen, and then press another, or the same one, to sow their seeds. Escape cleans the brush. Each of the sixteen pots needs water and then a stake, which you can give one at a time, with a sweep of the mouse, or all at once. A pot gives nothing away until it blooms, and then a press shows it beside its parents.

A cross finishes when its last pot blooms. Only then does it join Past crosses and the notebook, count toward what its parents hide, and free the tray for the brush. Any finished tray can be brought back to the bench.

### Keeping, putting away and tipping out

**You can keep a seedling as soon as its pot blooms,** and not before. It gets a name, a card, a page and a family tree. It can be crossed, and it climbs the fence if its look is new. Keeping early leaves the same garden as finishing the tray first, and then keeping the same pots in the same order.

**Putting a plant away takes it off the shelf.** Its vine stays on the fence, and its name stays on its pot. Press that name to put it back, or use the button on its page.

**Tipping out drops a growing tray.** Its cross is never recorded, and the next one takes its number. Plants that were kept from it are spared, even if they were put away, and keep their parents and what they hide. They're said to be from "a tray that was tipped out". They have no pot, so while they're put away they're named at the foot of the shelf, newest first and whatever the filter, where a press opens their page.

### The notebook and the lamp

The notebook sees only the blooms of finished crosses. From those, it groups the plants that share a break, and puts the pigments in order. Sorting all six packets earns a moth lamp, under which each kind of white has its own glow. Plants and seedlings follow the lamp's switch. The fence, a hint's own flower and the forecasts stay in daylight, and the notebook's chain glows once the lamp is earned.

### Planning a cross

All of this comes from recorded blooms and each plant's parents alone. So it's the same with the lamp on or off, and an old save gets it from its past crosses.

- **Each card says what its plant hides.** A plant *shows* the color of its tips, and its pattern. A crown shows both rim and star, and a white shows nothing. A plant *hides* pink, crimson, purple, rim or star when it doesn't show it, but a parent does, or a seedling in one of its finished crosses, kept or not. Nothing else counts, so it may carry more than its card lists. A card that has nothing proved says "hides ?".
- **The book on a card opens the plant's page,** and leaves the brush alone. The page gives the earliest cross that proves each hidden trait, the crosses that the plant was a parent in, and its family tree back to its grandparents. Press a relative for its page, or a cross for its tray. A cross that's still growing just takes you to the bench.
- **With pollen on the brush, each card has a forecast** of the fence's looks that the cross is known to be able to give, in gold if they're still wanted. Those are the looks that the two plants have bloomed together, either way round, and those for which all of these hold:
  - Both show or hide each trait that the look shows, blue aside.
  - One has tips of the look's color, or of a later one.
  - If the look shows no rim, one is colored and shows no rim.
  - If the look isn't pink and shows no star, one has tips past pink and shows no star.
- **A bare post's hint names a pair** on the shelf whose forecast has its look, if there is one. Packets count, and a plant may pair with itself. It's a pair that shows the most of the look's traits, counting both parents. Its button sows that cross and cleans the brush, unless the tray is full.
- **The filter narrows the homegrown plants** to those that show or hide every chosen trait, and says how many are left out. The packets always stay, and so does the plant whose pollen is on the brush. A reload or a new garden clears it, even one that another tab began.

### Saving

The garden is saved in the browser. A move in another tab cleans the brush and closes a plant's page.

A save is checked each time that it's read. It's set aside, with a notice, if it's damaged, if its breaks couldn't have been dealt, if a parent is missing or isn't from an earlier cross, if a kept plant isn't the seed in its pot or that pot is yet to bloom, or if one seedling is kept twice. Coin tosses can't be checked, so someone who edits a save can choose their luck.

### On the screen

- **A button stays under your finger.** When taking pollen or a Keep changes the cards, the page scrolls by as much as the button moved. A second press is then on the same flower, or undoes the Keep. Where the page can't scroll that far, it leaves a gap until the brush or the tray changes. A long name takes two lines of its label, and moves no pot.
- **The layout follows the browser's font size,** from 16 to 24 pixels, in windows from 320 to 1,920 wide. Each pot is at least 44 pixels wide, with its label under it, nothing overlaps, and the page doesn't scroll sideways. The tray has rows of four where eight wouldn't fit, and a desktop always shows its scroll bar. With large text on a phone, the smallest labels grow only as far as they fit, and the line of advice scrolls away with the page.
- **The page follows a high-contrast theme,** dark or light. With forced colors, the notebook's names, lines and arrows take the theme's color, and flowers and swatches keep their own. A Keep or a forecast look that's still wanted stays gold, and gets a heavy edge.
- **The close-up and a hint open at their top,** with the heading and the flowers whole, even on a phone held sideways. Their buttons may need a scroll.

### The species, with spoilers

Six steps lead from three white pigments through pink, crimson and purple to blue. One working copy of a step is enough. A break in one of the first three leaves the petal white, and a later one stops it short of blue. Two recessive switch genes keep the step to pink in the rim, and the step to crimson in the rays. No genes are linked.

One thing is kinder than nature. A pod's seeds come in pairs, and the second of a pair gets the copies that the first didn't. Each seed has Mendel's odds, but no copy can miss a whole pod, so luck can't fool a test cross.

## What's proved

These hold in every garden, played or read from a save, whatever the luck of its pods. All but the last are about the answers that the rules work out, and not about the screen.

**Seeds and petals**

- Each of the three breaks goes to one, two or three packets.
- Every seed gets one copy of each gene from each parent, and a pair of seeds gets both of each parent's copies.
- A petal region makes a pigment just when every step up to it works there. No switch gets it past a broken step.

**The gardener's moves**

- A cross is recorded once, just when each pot has been watered and then staked, and tending a pot changes no other. No move rewrites a finished cross, or changes a plant's genes or the cross that it came from.
- Just the pots in bloom can be kept, and trying another changes nothing. Keeping and putting away are the only moves that change the shelf. They leave the tray alone, and once a pot has bloomed, it makes no difference whether they come before or after other pots are tended. A post has a vine just when its look has been kept.
- Whatever became of its tray, a plant has its seed's genes and blooms as it did in its pot. It names its true parents, and its family goes back to the packets.
- No plant is lost. Each is listed for the shelf or for its foot, or still has its pot. The foot's list has just the put-away plants from tipped trays. Putting one back changes nothing else.

**The notebook**

- A group starts with one packet, and a white plant is in it just when it has had a finished, all-white tray with one of the group's packets. Its plants really do share a break, and wear its letter if it has one. No plant wears any other, and different letters mean different breaks.
- When the notebook says that two whites share a break or repaired each other, it's right. Two packets are joined by a line just when they've been crossed, and the line is right too.
- The notebook's questions end, and the lamp is lent, just when all six packets have letters. There are then three letters.
- The chain has just the colors from finished crosses, and for each letter, the white just before its broken step. It's never in a wrong order. Each clue is true and was seen in the cross that it names, and none orders the whites before the lamp.
- Working out the notebook never hangs or crashes, unless the browser runs out of memory or stack.

**Traits, forecasts and hints**

- A plant's hidden traits, a forecast's looks, a hint's pair and the homegrown plants that pass the filter are just what "Planning a cross" says, and a white shows no trait. A trait's reason is a parent if one shows it, and otherwise the earliest cross that does.
- A plant really has a copy of each trait that it's said to hide. A forecast look really can bloom from those two plants, though it may miss a whole tray.

**The save**

- Starting over clears the save only after a yes in a dialog. Nothing else writes to it but sowing, tending, tipping out, keeping and putting away.

## What's only tested

- **The page is only tested:** all that it draws and says, that each press, sweep or tap makes just the move that was asked for, saving, two tabs at once, and reading a save from the first release. Nothing proves that the page has a button for every move, though tests put back every plant after drawn runs of moves.
- **So are some of its answers.** They are which traits a colored flower shows, the family tree, a plant's list of crosses, which parent a page names, the gold marks, the count of plants left out, the two notes on switch genes, and when the lamp is called new or the chain mapped.
- **Tests check the luck.** Every gene in every pot has Mendel's odds, no two coins are tied, every deal can come up, and each pod and each new garden gets fresh luck.
- **They check the notebook's progress.** A packet is in just one group and keeps its letter. The notebook asks nothing that it has been told, and its questions sort a garden in twelve crosses at most. It finds the clues that are there, and leaves an order open just until they settle it.
- **They check that nothing is given away early.** No part of the page tells the whites apart before the lamp, or tells of a pot before it blooms. Making every white the same changes no hidden trait, forecast or hint.
- **They check what "On the screen" says,** and that no pot moves when a Keep button appears. That's tried at font sizes 16, 20 and 24, in the narrowest window for each arrangement of the columns, and in Chromium's dark and light forced colors. Other fonts and themes haven't been tried.
- **They check that the game can be finished.** The example above works for every deal. A gardener who follows the hints fills the fence in forty shuffled gardens, and maps the whole chain in one.

## Limits

- **Tipping out doesn't ask.** One press drops the growing tray for good, even if a rare flower has bloomed in it and hasn't been kept.
- **Only crosses between packets earn letters.** If Moon's white seedling makes purple with Shell, the notebook still asks about Moon and Shell, and its chain has purple but no white.
- **A forecast can hint at the colors' order** before the notebook has settled it, since "a later one" goes by the true chain.
- **The Keep that fills the fence can move the tray,** since the sky grows as the festival begins.
- **Finishing a cross on a phone may push the tray down,** since a card can grow on the shelf above it.
- **Forced colors hide the icon in the search box** of Past crosses, which is one of Stet's own parts.
- **The save is only as safe as the browser keeps it.** A browser that's killed can lose its last minute of play, and a save that's set aside is kept under "garden.unread", where the page can't fetch it.

## Working on the code

    stet test       # runs the tests, and with --scripts, those in test/ too
    stet prove      # proves the claims
    stet release    # writes the site to site/dist

**The rules are in site/src/rules/,** which has no vars or views. Start at genes.stet, petals.stet and seedlings.stet. garden.stet has the moves and keeps the genes private, and garden_blooms.stet gives the page what it may see. groups.stet and chain.stet are the notebook's reasoning, and notes.stet joins them for the page. traits.stet, profiles.stet and forecast.stet say what a plant shows, hides and can give. The files whose names end in truth.stet state all of that against the genes, with their lemmas in proofs/.

**The page is in site/src/.** game.stet has the state, and views/ has the views, each with its styles and tests beside it. site/style.css explains the breakpoints, which have to be in em.

**The tests share their helpers** through playing.tests for the page, and rules/helpers.tests for gardens. Taking pollen or pressing Keep measures the page, which needs Chromium, so a test that isn't about layout says `with Layout = NoLayout {}`.

**The scripts in test/ try what a page test can't set:** the font size, forced colors and scroll bars. They drive Chromium from Node, through browser.mjs. Their finished_garden.json is the garden that rules/breeder.tests leaves, and a test fails if the two differ. This makes it again:

    stet eval -v site/src/rules/breeder.tests 'json.encode(finished_garden())' |
      grep -o '{.*}' | tr -d '\\' > test/finished_garden.json

**Old saves have to go on being read.** saved/ records their layout, and site/src/rules/old_save.json is one from the first release. A save holds each pod's coin tosses and works out its seeds again, so changing a packet's genes would spoil it. Earlier releases don't understand a plant from a growing or tipped tray, and as a rule set such a save aside.

**The page uses Stet's own parts:** its look, icons, dialog, toasts, tooltips and data_table. A post's hint isn't a tooltip, since it has a picture and has to open for a finger. The page leaves out tabs, since both halves of the notebook should be seen to change; tree_view, since a family tree is a picture and not an outline to fold; and MultiSelect, since the filter's six traits fit in sight.
