# Where the Load Balances

Mark the balance point of a lopsided bundle of salt slabs, hollow jars and straw. Then watch it hang from your mark and confess the error.

A caravan has twelve bundles. Three are lessons, and nine are packed to tempt a habit of the eye: the outline's middle, the biggest piece or the darkest one. At Timbuktu you hear which habits you have. The ledger keeps your journeys and shows whether a habit is fading, and a drill lets you practice against one.

Tap inside the rope to pin a bundle, or press, drag and let go. The arrow keys aim too, finely with Shift, and Enter pins. Your journey is saved in the browser, and `/?caravan=23` deals anyone the same bundles, for any number from 1 to 999.

It's written in Stet, whose pages are experimental. It has only been tried in Chromium, and it can't be played without seeing it.

    stet run --watch        # serves it at http://127.0.0.1:8080
    stet prove --thorough
    stet test --thorough --scripts   # needs Chromium and Python 3
    slow/every_caravan.sh   # checks all 11,988 bundles and 324 drills, in about seven minutes
    stet release            # writes the site to site/dist

## The rules

1. **The balance point comes from the shapes and materials that are shown.** Holes are subtracted, and no piece covers another. The net, the rope and the markings weigh nothing.
2. **Every piece has a whole-number weight.** Each outline and each hollow covers a whole number of the net's squares, so no weight is rounded.
3. **A bundle tests a habit, or says that a pin was drawn to it, only if that habit predicts a clearly different spot.** That spot is at least three squares from the true point. Each of the other two habits has to point at least 60° away from it, or else within a square of the true point. So a verdict names no habit whose spot isn't clearly different, however well the pin fits it.
4. **Every finished journey has exactly one entry in the ledger, unless it's a replay.** An entry never changes or goes, nothing else has one, and no caravan gets a second.
5. **A drill never changes the journey, the best, the entries, the standings or the seen caravans.** Its bundles keep the first three rules.
6. **A verdict says that a pin was drawn to one habit at most,** and to none if it's within a square of the true point.
7. **Only the bait counts.** That a pin was drawn to another habit changes no reckoning, entry, standing, best or drill's run.

The brief left these open.

- The outline is the rope, pulled tight, and its middle is where it would balance if it were evenly filled. The biggest piece is judged by its outline, a jar's hollow and all, since that habit goes by looks. It has to be a quarter bigger than any other. The darkest has to be plainly darker than any other.
- A pin takes the bait if it misses by over a square, heads within 30° of the habit's spot, and ends nearer that spot than the true point is.
- A pin that doesn't take the bait is tried by the same test against each other habit that meets rule 3 in that bundle. If it fits one, a trial or a drill says "Your pin was drawn to the biggest piece instead." in place of "Your miss doesn’t fit that habit." A lesson, which has no bait, says "Your pin was drawn to the biggest piece." Nothing more is marked on the bundle or in the gallery.
- Two baits of three make a habit. Three of three would name a 30% pull toward the biggest piece in 72% of journeys, down from 96%. It's a game's verdict on a small sample: a player with no habit, who misses by 1.1 to 2.5 squares in random directions, is told of one in about one journey in five. For pins anywhere inside the rope, it's one in four.
- Pins, the habits' spots and the true point are rounded to a twentieth of a square, and a miss is rounded up to a tenth.
- A pin within 0.3 squares is dead on. The bundle stays level only if the miss is 0.0. Any other pin swings it until the true point is straight below, so even a dead-on pin may turn it over.
- Once the bundle is at rest, nothing lies over a weight's number, and both labels are whole and apart. A label goes beside its own mark. A tag goes as near its piece's middle as there's room for, or off the piece on a string if there's none. They keep their places through a swing, and the marks never move for them.
- A miss of up to 1.0 is a good eye, one of up to 2.5 is lopsided, and the camel objects to any more.
- An average miss of up to 0.4 is hired as master of the caravan, up to 0.8 as head loader, up to 1.3 as loader and up to 2.0 as apprentice. Anyone else carries water.
- Only a bundle's first pin counts, even after a reload.
- A pinch zooms the page. Once a second finger is on the picture, sky and all, nothing is aimed or pinned by touch until every finger has lifted. One finger aims at any zoom, and doesn't scroll.
- One journey is kept at a time. If it has any pins, the page asks before leaving it for another caravan, unless it's finished and its entry is saved.
- The second half of a double click, tap or Enter never pins a bundle or skips a verdict. That's a press that begins within half a second of the last one's end, within 40 pixels of it or with Enter or Space again. A third press counts as a first.
- A click or tap pins nothing if it begins within half a second of a bundle's coming, or of a press of any button.
- For half a second after a pin, nothing moves on from it. That goes for a drill's "Back to the caravan" too.
- A double tap never skips a reckoning or a drill's result. For half a second after the press that brings one, its buttons that would leave it do nothing.
- A caravan is seen once any pin has gone into it, and a journey that begins on a seen caravan is a replay. A reload, or the link of the journey that you're on, begins nothing. Whatever was or wasn't saved, finishing a caravan that already has an entry is a replay too. A replay is judged and ranked as usual, but never sets the best, and its reckoning and its copied result say so.
- "New caravan" and "Load another caravan" deal a caravan that's unseen, while there's any other that is.
- Only this browser's play is known. Another browser, a private window or cleared storage starts with nothing seen. A save from before replays were told apart knows only its own caravan, and its journey isn't a replay.
- A tab that has missed another's play catches up at the next press, which pins nothing.
- The smallest screen that everything has to fit is 320 by 568, either way up. Before a pin, the bundle, the key and the instructions, with a drill's advice, are whole on the screen with no scrolling. The words are set smaller before the bundle is. A warning that a save failed can lie over them until it's dismissed.
- A tap outside the rope, anywhere on the picture, is answered with "A pin needs something to hold. Put it inside the rope." On an upright or low screen that takes the instructions' place. The bundle doesn't move for it.

### The ledger

- "Ledger" opens it over any screen, and "Close" or Escape goes back to that screen as it was. A reload closes it too.
- A journey gets its entry as its twelfth bundle is left behind. One that an older page finished gets it when this page first finds it, if it's still the journey that you're on.
- Entries are listed newest first, 25 to a page, with the caravan, the average miss, the rank and any habits that the reckoning named. The chart has their averages, oldest first. An entry reopens its reckoning, which can be copied, and leaves your journey alone.
- The ledger is saved apart from the journey, so a tab that still runs an older page can't wipe it. A ledger that already has two entries for one caravan keeps both.
- If the browser has no room for a save, the page says so. It tries again when you pin, move on, change caravans, begin or end a drill, or open the ledger, and then saves the journey, the best and any drill along with the entry.
- An entry that the browser never has room for is lost at a reload. The page's warnings are enough.
- A damaged entry counts for nothing. The sound ones are listed in their order and outlast later saves, even if the save was cut short. The ledger says "Part of your saved ledger couldn’t be read.", or "Your saved ledger couldn’t be read." if none of it could be. The next save leaves the damage out, and the warning then goes at a reload.
- With under three entries, a habit's card says "Too soon to say". After that it goes by the habit's nine trials in the latest three entries, and four baits or more is "Has hold of you", with the habit's advice.
- With fewer, if any earlier three entries in a row had four or more, two or three is "Fading", and none or one is "Broken". Those three may overlap the latest three. Otherwise it's "No hold".

### Drills

- "Practice", on a habit's card in the ledger or in a reckoning, starts a drill in place of any that's under way. Every bundle tests that habit. They're new each time, and never a caravan's.
- The habit and its advice are given before the pin, and nothing is marked on the bundle. Only the first pin counts.
- A pin is clean if it doesn't take the bait and the camel doesn't object. Any other sets the run back to 0. The run that's shown changes with the verdict, so it doesn't give that away.
- Moving on from a fourth clean pin in a row passes the drill, even on the twelfth bundle, and the ledger's card counts it. Otherwise the twelfth bundle ends it with "Not yet". A drill that's left before moving on isn't passed.
- The journey waits meanwhile. A drill and its result survive a reload, and tabs share them as they do a journey.
- "Back to the caravan", or any caravan's link, ends a drill without asking. A link may then still ask about the journey.

## What's proved

The proofs are about the rules and numbers behind the page, and hold whenever the code gives an answer. The page's use of those rules is only tested: that a pin goes in when and where the player meant it, that each pin is judged against its own bundle, that the results are saved and read back, and all that's drawn or written.

**Weighing**

- A piece's weight is a whole number of at least 1, and is exactly its heaviness times its area less its holes. A bundle weighs what its pieces do.
- Any two pieces of a bundle have a straight line between them.
- The pieces balance at the true point, both across and down, apart from its rounding.

These rely on the formulas for the area and middle of one outline or hole. Those are only tested, and so is the check that a piece's outline and holes never cross.

**Fair bundles**

- The first three bundles test no habit. Each of the others tests one, whose spot is at least three squares from the true point. Each other habit has a spot that's at least 60° away, or within a square of the true point. No bundle that meets this rule is turned away.
- The biggest piece has a spot just when one piece is a quarter bigger than all the rest, and the darkest just when one is at least 15 darker, on a scale of 100. The spot is that piece's middle.

Finding the rope, and the middle of a rope or a piece, is only tested. So is that a material's darkness is that of its color.

**Judging**

- A miss is the distance from the pin to the true point, rounded up to a tenth of a square. It's 0.0 only on the true point, and 1.0 or less just when the pin is a good one. The four grades change at 0.3, 1.0 and 2.5 squares.
- A pin takes the bait just when the rule above says so. One that's right on the tested habit's spot always does. A pin in a lesson, or within a square of the true point, never does. Nor does one that heads within 30° of another habit's spot, if that spot is over a square from the true point.
- A pin is drawn to a habit just when the bundle could fairly test that habit, by rule 3, and the pin would then take its bait. So it's drawn to the habit that's being tested just when it takes the bait.
- No pin is drawn to two habits, and a pin within a square of the true point is drawn to none.
- A reckoning names a habit just when its bait was taken at least twice, and so never without two misses of over a square on bundles that tested it.
- A player who pins one habit's spot on every trial is given that habit once it's been tested twice, and never another.
- The average is the mean of the misses, to the nearest tenth.

These claims measure distances and angles by their own formulas, in ruler.stet, which the page never calls.

**A journey**

- Pinning never moves an earlier pin, and no bundle is left behind without one.
- Changing caravans never carries pins over, and drops them only with permission to leave that very caravan. The page gets that by asking, or from the journey's saved entry, which is only tested.

**The best, and replays**

- The best never rises. It changes only as the twelfth bundle of a journey that isn't a replay is left behind, never for a caravan that has an entry, and is then the lesser of that journey's average and the old best.
- A pin makes its caravan seen, nothing else does, and a seen caravan stays seen.
- A journey is a replay just when its caravan was seen as it began, or had an entry as it was finished. Opening the caravan that you're on begins nothing.
- The choices for the next caravan are just the other unseen ones, or all the others if there are none. Picking one of them is only tested.

**The ledger and the standings**

- When the ledger is given a finished journey that isn't a replay, it adds one entry for it, unless that caravan has one already. No other journey gets one, no caravan gets a second, and the ledger never changes or removes an entry.
- An entry has its journey's pins, and the same average, baits and habits as its reckoning.
- Each of the five standings is given just when the rules above say so, and the count on a card is that of the latest three entries. Someone whose entries have none of a habit's baits is never told that it has hold, is fading or is broken.

That every journey is given to the ledger before it's left is only tested. So are reopening an entry, and calling a journey a replay if an older page finished it on a caravan that had an entry.

**Drills**

- Every bundle that's dealt for a drill tests its habit, and all that's said above of weighing and of fair trials holds for it.
- Only a bundle's first pin counts, and no bundle is left behind without one.
- The run is the number of clean pins since the last one that wasn't. A drill is passed just by moving on from a fourth in a row, and it's over just when it's passed or has left twelve bundles behind.
- A habit's count goes up by one as its drill is passed, and at no other time.
- A new drill has no pins. Its bundles are dealt from a number that no caravan has, and that no earlier drill in this browser had.

That another number deals other bundles is only tested. So is that a drill leaves the journey, the best, the entries and the seen caravans alone.

## What's checked as it runs

Bundles are made by trial and error. A shape that doesn't cover whole squares, a place that overlaps another piece and an unfair trial are each refused, and the search goes on. So the proofs say that a bad bundle is never dealt, and not that a good one is ever found. A saved journey or drill that breaks its rules is refused whole as it's read, with no warning. The ledger's entries are checked one by one. An entry is sound if it has a caravan's number, twelve pins, an average of 0 or more and a list of habits. Its sums aren't worked out again from its pins.

## What's only tested

- **That the picture is what's weighed.** test/weigh_the_pixels.py takes pictures of the built page in Chromium, at three sizes of screen. It measures each piece's paint in the net's own squares, and matches its color to the key. It compares that with the weights, the true point, the miss and the way that the bundle hangs, for six bundles of caravan 1, and weighs two again in the gallery. Page tests do the same sums on the drawn paths of all twelve, and check the baits' marks.
- **That the reckoning's fan is where a pin takes the bait.** The script compares its pixels with the rule, and page tests put pins on each side of its edges.
- **That the search for a fair bundle ends, and that each habit gets three trials.** slow/every_caravan.sh deals every bundle that there is. It checks each one's weight, true point, rope and spots in thin strips and with a protractor, with none of the page's formulas. `stet test` does that for four caravans. There's no end to the drills, so the script checks 324 of them that way, and `stet test` six.
- **That the weights can be read.** Page tests measure the text that Chromium draws, on four screens. slow/every_caravan.sh checks the places of the tags and labels for ten or more pins in every caravan's bundles, hung both ways. It isn't proved that every pin leaves them room.
- **That two fingers never pin.** Page tests try the orders in which three fingers can come and go. test/pinch.py zooms the built page in Chromium's imitation of a phone, and then pins the true point with one finger.
- **That a full ledger opens within a second.** test/full_ledger.py times the built page with 999 entries, which took 0.13 s.
- **That a double press pins nothing and skips no verdict.** Page tests press each button of each screen, and then the bundle, and try doubles that begin on the bundle or end on "Next bundle".
- **That the words before a pin fit.** Page tests measure each set of instructions on 38 screens, by touch and with a mouse, in Chromium's fonts.
- The ledger's list and chart, double taps on a reckoning, the ranks' limits, each habit's advice, the rest of the wording, the swing, the pointer and the keys, saving, old saves, damaged saves, full storage, links, two tabs at once, and what else fits on a small screen.

## The code

The page is all in site/src.

| For | Files |
|-|-|
| Weighing | geometry, shape, piece, bundle |
| Judging | habit, round, journey, tally, career, and ruler for their claims |
| The ledger and drills | ledger, standing, drill |
| Making bundles | sketch, cutting, packing, caravan |
| Moving them | pose, swing, and layout for their tags and labels |
| The page | game has the state, double_press tells a second half from a first, and wording has the sentences. app draws yard, reckoning or drill_screen, with ledger_screen over it, and the rest are their parts |

The page uses Stet's look, icons, dialog, toasts and data_table. It leaves out widgets/shortcuts, since its only keys steer a crosshair and need no palette, and widgets/tooltips, since just one button has no words. It leaves out extra/zoomable, since a press and a drag already aim the pin, and a pinch zooms the whole page. Stet has no part for charts, so the ledger's is plain SVG.
