# Two Whites Make Purple

A breeding puzzle about morning glories. You start with six packets of white flowers, and a festival fence that wants fourteen colored ones. Each packet has a break in the chain of steps that makes pigment, and two whites with different breaks repair each other.

It's a page of HTML and SVG, written in Stet. Stet's pages are experimental, and this one has been tried only in Chromium.

    stet run --watch    # serves it at http://127.0.0.1:8080, with Node 22.15 or later
    stet test           # runs the tests
    stet prove          # proves the claims
    stet release        # writes the site to site/dist

## How to play

1. **Pollinate.** Press a flower to take its pollen, and then another, or the same one. Escape cleans the brush.
2. **Tend.** Water the sixteen pots and then stake them: one at a time, with a sweep of the mouse, or all at once.
3. **Compare and keep.** Press a bloom to see it beside its parents. A seedling that you keep can be crossed, and climbs the fence if its look is new. Any past tray can be brought back.
4. **Read the notebook.** It groups the plants that share a break, and puts the pigments in order. Sorting all six packets earns a moth lamp, which tells the whites apart.

The line under the fence says what to do next, and each post has a hint. The garden is saved in the browser, and a new one shuffles the breaks.

## The species, with spoilers

Six steps lead from three white pigments through pink, crimson and purple to blue. One working copy of a step is enough. A break in one of the first three leaves the petal white, and a later one stops it short of blue. Two recessive switch genes keep the step to pink in the rim, and the step to crimson in the rays. No genes are linked.

One thing is kinder than nature. A pod's seeds come in pairs, and the second of a pair gets the copies that the first didn't. Each seed has Mendel's odds, but no copy can miss a whole pod, so luck can't fool a test cross.

## What's proved

These hold in every garden, whatever the luck of its pods.

- **Every seed gets one copy of each gene from each parent,** and a kept plant has the genes of the seed in its pot.
- **A petal region makes a pigment if, and only if, every step up to it works there.** No switch gets a region past a broken step.
- **The notebook groups plants only when recorded crosses support it.** From each member, a trail of all-white crosses leads through packets to the group's first packet. It also leaves out no white plant that had an all-white tray with one of the group's packets.
- **The plants in a group really do share a break,** though the notebook sees only blooms.
- **The notebook never has the chain in a wrong order.** Each clue is true, and so is the order of the stages that it works out from them.

## What's only tested

- Mendel's odds, and that every new garden has all three breaks.
- The letters that groups are given, that different letters mean different breaks, and which white on the chain has which letter.
- That the notebook finds the clues that are there, shows every pigment seen, and leaves an order open until a clue settles it.
- That the game can be finished. A gardener who follows the hints fills the fence in forty shuffled gardens, and maps the whole chain in one.
- All that the page draws and says, its handlers, saving, two tabs at once, and setting aside a damaged save.

## The code

- site/src/rules/ has the rules, with no vars or views. Start at genes.stet and petals.stet. garden.stet keeps the genes private, groups.stet and chain.stet are the notebook's reasoning, and truth.stet proves that against the genes.
- site/src/game.stet has the state, and site/src/views/ has the views, each with its styles and tests beside it.
- saved/ records the layout of a saved garden. A save holds each pod's coin tosses and works out its seeds again, so changing a packet's genes would spoil old saves.

The page uses Stet's look, icons, dialog, toasts and data_table. It leaves out tabs, since both halves of the notebook should be seen to change after a cross, and tooltips, since a post's hint has a picture and has to open for a finger.
