# Where the Load Balances

Mark the balance point of a lopsided bundle of salt slabs, hollow jars and straw. Then watch it hang from your mark and confess the error.

A caravan has twelve bundles. Three are lessons, and nine are packed to tempt a habit of the eye: the outline's middle, the biggest piece or the darkest one. At Timbuktu you hear which habits you have.

Tap inside the rope to pin a bundle, or press, drag and let go. The arrow keys aim too, finely with Shift, and Enter pins. Your journey is saved in the browser, and `/?caravan=23` deals anyone the same bundles, for any number from 1 to 999.

It's written in Stet, whose pages are experimental. It has only been tried in Chromium, and it can't be played without seeing it.

    stet run --watch        # serves it at http://127.0.0.1:8080
    stet prove --thorough
    stet test --thorough --scripts
    slow/every_caravan.sh   # checks all 11,988 bundles, in about two minutes
    stet release            # writes the site to site/dist

## The rules

1. **The balance point comes from the shapes and materials that are shown.** Holes are subtracted, and no piece covers another. The net, the rope and the markings weigh nothing.
2. **Every piece has a whole-number weight.** Each outline and each hollow covers a whole number of the net's squares, so no weight is rounded.
3. **A bundle tests a habit only if that habit predicts a clearly different spot.** That spot is at least three squares from the true point. Each of the other two habits has to point at least 60° away from it, or else within a square of the true point.

The brief left these open.

- The outline is the rope, pulled tight, and its middle is where it would balance if it were evenly filled. The biggest piece is judged by its outline, hollow and all, and has to be a quarter bigger than any other. The darkest has to be plainly darker than any other.
- A pin takes the bait if it misses by over a square, heads within 30° of the habit's spot, and ends nearer that spot than the true point is. Two of a habit's three bundles make a habit. That's a game's verdict on a small sample, and a wild pin can take the bait by chance.
- Pins and the true point are rounded to a twentieth of a square, and a miss is rounded up to a tenth.
- A pin within 0.3 squares is dead on. Its head is on the true point, so the bundle stays level. Any other pin swings it until the true point is straight below.
- Only a bundle's first pin counts, even after a reload.

## What's proved

These hold for every call that returns.

- A piece's weight is a whole number of at least 1, and is exactly its heaviness times its area less its holes.
- Any two pieces of a bundle have a straight line between them.
- The pieces' pulls about the true point cancel, across and down, apart from its rounding. That takes the formulas for one ring's area and moment as given. They're only tested, and so is the check that no ring crosses itself or another in its piece.
- The first three bundles test no habit. Each of the others tests one, whose spot is at least three squares from the true point, and has passed the check on the other two habits. That check's angles, and finding the spots, are only tested.
- A piece that's called the biggest is a quarter bigger than all the rest, and one that's called the darkest is at least 15 darker, on a scale of 100.
- A pin right on the tested habit's spot takes the bait. A pin in a lesson, within a square of the true point, or right on another habit's spot never does.
- Nobody is given a habit without two misses of over a square on bundles that tested it.
- Pinning never moves an earlier pin, and no bundle is left behind without one.

## What's only tested

- **That the picture is what's weighed.** Page tests read the shapes and the key back from the page, and weigh them in thin strips with none of the page's formulas. They compare that with the true point, the weights, the baits and the misses that are shown.
- **That the search for a fair bundle ends.** slow/every_caravan.sh deals every bundle that there is, and weighs each in the same way.
- The swing, the averages, the wording, the pointer and the keys, saving, links, and two tabs at once.

## The code

It's all in site/src.

| For | Files |
|-|-|
| Weighing | geometry, shape, piece, bundle |
| Judging | habit, round, journey, tally |
| Making bundles | sketch, cutting, packing, caravan |
| Moving them | pose, swing |
| The page | game has the state, and wording the sentences. app draws either yard or reckoning, and the rest are their parts |

The page uses Stet's look, icons, dialog, toasts and data_table. It leaves out widgets/shortcuts, since its only keys steer a crosshair and need no palette, and widgets/tooltips, since just one button has no words. It leaves out extra/zoomable, since a press and a drag already aim the pin.
