# Where the Load Balances

This is a game that trains your eye to see where a load's weight lies, and shows you how your eye gets fooled. You're a loader at a salt caravan. You're shown a roped bundle of salt slabs, hollow jars and straw, and you put a pin where you think it would balance. The bundle then hangs from your pin, and swings until its real balance point, the *true point*, is straight below. A *verdict* tells you how far you missed, in squares of the net that the bundle lies in.

A *caravan* is a numbered set of twelve bundles, and playing through one is a *journey*. The first three bundles are *lessons*. The other nine are *trials*, each packed to tempt one *habit* of the eye: going for the outline's middle, the biggest piece or the darkest piece. The spot that the habit would pick is the *bait*. A journey ends with a *reckoning*, which gives your average miss and names any habit that you fell for. The least average that you've had is your *best*.

The *ledger* keeps an *entry* for each finished journey. From the latest entries it gives each habit a *standing*, which says whether that habit has hold of you or is fading. A *drill* lets you practice against one habit while your journey waits.

## Start it and play

The game is a web page with no server of its own, written in Stet. From the project's top, run:

    stet run --watch

1. Open http://127.0.0.1:8080/?caravan=1 in a browser that hasn't played yet. The first bundle has white salt, straw and a clay jar, and the key beside it says what one square of each weighs.
2. Press the left arrow key twice. A crosshair comes up near the bundle's middle.
3. Press Enter to put the pin there. The bundle swings, and you get this verdict:

   > **Lopsided**
   >
   > Your pin was 2.3 squares from the true point.

   The sums below it show why. The salt weighs 180 of the bundle's 260, so the true point is much nearer the salt.
4. Press "Next bundle" to go on.

You can also click or tap inside the rope, or press, drag and let go. With Shift, the arrow keys aim more finely. Your journey is saved in the browser, and `/?caravan=23` deals anyone the same bundles, for any number from 1 to 999.

## The rules

This is the only place where the rules are written down. SPEC.md is the owner's short brief.

### Seven that must always hold

1. **The balance point comes from the shapes and materials that are shown.** Holes are subtracted, and no piece covers another. The net, the rope and the markings weigh nothing.
2. **Every piece has a whole-number weight.** Each outline and each hollow covers a whole number of the net's squares, so no weight is rounded.
3. **A bundle tests a habit, or says that a pin was drawn to it, only if that habit predicts a clearly different spot.** That spot is at least three squares from the true point. Each of the other two habits has to point at least 60° away from it, or else within a square of the true point. So a verdict names no habit whose spot isn't clearly different, however well the pin fits it.
4. **Every finished journey has exactly one entry in the ledger, unless it's a replay.** An entry never changes or goes, nothing else has one, and no caravan gets a second.
5. **A drill never changes the journey, the best, the entries, the standings or the seen caravans.** Its bundles keep the first three rules.
6. **A verdict says that a pin was drawn to one habit at most,** and to none if it's within a square of the true point.
7. **Only the bait counts.** That a pin was drawn to another habit changes no reckoning, entry, standing, best or drill's run.

### Habits and baits

- The outline is the rope, pulled tight, and its middle is where it would balance if it were evenly filled.
- The biggest piece is judged by its outline, a jar's hollow and all, since that habit goes by looks. It has to be a quarter bigger than any other. The darkest has to be plainly darker than any other.
- A pin takes the bait if it misses by over a square, heads within 30° of the habit's spot, and ends nearer that spot than the true point is.
- A pin that doesn't take the bait is tried by the same test against each other habit that meets rule 3 in that bundle. If it fits one, a trial or a drill says "Your pin was drawn to the biggest piece instead." in place of "Your miss doesn’t fit that habit." A lesson, which has no bait, says "Your pin was drawn to the biggest piece." Nothing more is marked on the bundle, or in the reckoning's gallery of bundles.
- A journey tests each habit three times, and taking its bait twice makes a habit. Asking for all three would name a 30% pull toward the biggest piece in only 72% of journeys, down from 96%.

### Putting in a pin

- Only a bundle's first pin counts, in a journey or a drill, even after a reload.
- A tap outside the rope, anywhere on the picture, is answered with "A pin needs something to hold. Put it inside the rope." On a screen that's upright or has little height, that takes the instructions' place. The bundle doesn't move for it.
- A pinch zooms the page. Once a second finger is on the picture, sky and all, nothing is aimed or pinned by touch until every finger has lifted. One finger aims at any zoom, and doesn't scroll.
- A double click, tap or Enter never pins a bundle with its second half, and never skips a verdict, a reckoning or a drill's result. A second half is a press that begins within half a second of the last one's end, either within 40 pixels of it or with Enter or Space again. A third press counts as a first. The page also waits half a second at three moments:

  | For half a second after | This does nothing |
  |-|-|
  | a bundle comes, or any button is pressed | a click or tap that begins then, and would pin |
  | a pin goes in | moving on from it, even by a drill's "Back to the caravan" |
  | a press brings a reckoning or a drill's result | any button of that screen that would leave it |

### Verdicts and ranks

- Pins, the habits' spots and the true point are rounded to a twentieth of a square, and a miss is rounded up to a tenth.
- A miss of up to 0.3 squares is dead on, one of up to 1.0 is a good eye, and one of up to 2.5 is lopsided. The camel objects to any more.
- The bundle stays level only if the miss is 0.0. Any other pin swings it until the true point is straight below, so even a dead-on pin may turn it over.
- Once the bundle is at rest, nothing lies over the tag that gives a piece's weight, and the labels of the true point and the bait are whole and apart. A label goes beside its own mark. A tag goes as near its piece's middle as there's room for, or off the piece on a string if there's none. They keep their places through a swing, and the marks never move for them.
- A player whose average miss is up to 0.4 is hired as master of the caravan, up to 0.8 as head loader, up to 1.3 as loader and up to 2.0 as apprentice. Anyone else carries water.

### Caravans and replays

- One journey is kept at a time. If it has any pins, the page asks before leaving it for another caravan, unless it's finished and its entry is saved.
- A caravan is *seen* once any pin has gone into it. "New caravan" and "Load another caravan" deal an unseen caravan, as long as there's another that is.
- A journey that begins on a seen caravan is a *replay*. So is one that finishes a caravan that already has an entry, whatever was or wasn't saved. A reload, or the link of the journey that you're on, begins nothing.
- A replay is judged and ranked as usual, but never sets the best, and its reckoning and its copied result say so.

### The ledger

- "Ledger" opens it over any screen, and "Close" or Escape goes back to that screen as it was. A reload closes it too.
- A journey gets its entry as its twelfth bundle is left behind.
- Entries are listed newest first, 25 to a page, with the caravan, the average miss, the rank and any habits that the reckoning named. The chart has their averages, oldest first. An entry reopens its reckoning, which can be copied, and leaves your journey alone.
- With under three entries, a habit's standing is "Too soon to say". After that it goes by the habit's nine trials in the latest three entries. The earlier three that this table asks about may overlap the latest three.

  | Baits in the latest three entries | If any earlier three in a row had four or more | If none did |
  |-|-|-|
  | Four or more | "Has hold of you", with the habit's advice | The same |
  | Two or three | "Fading" | "No hold" |
  | None or one | "Broken" | "No hold" |

### Drills

- "Practice", on a habit's card in the ledger or in a reckoning, starts a drill in place of any that's under way. Every bundle tests that habit. They're new each time, and never a caravan's.
- The habit and its advice are given before the pin, and nothing is marked on the bundle.
- A pin is *clean* if it doesn't take the bait and the camel doesn't object. The *run* counts the clean pins in a row, and any other pin sets it back to 0. The run that's shown changes with the verdict, so it doesn't give that away.
- Moving on from a fourth clean pin in a row passes the drill, even on the twelfth bundle, and the ledger's card counts it. Otherwise the twelfth bundle ends it with "Not yet". A drill that's left before moving on isn't passed.
- The journey waits meanwhile. "Back to the caravan", or any caravan's link, ends a drill without asking. A link may then still ask about the journey.

### Saves and tabs

- A journey, a drill and a drill's result all survive a reload, and a browser's tabs share them. A tab that has missed another's play catches up at the next press, which pins nothing.
- If the browser has no room for a save, the page says so. It tries again when you pin, move on, change caravans, begin or end a drill, or open the ledger, and then saves the journey, the best and any drill along with the entry.
- A damaged entry counts for nothing. The sound ones are listed in their order and outlast later saves, even if the save was cut short. The ledger says "Part of your saved ledger couldn’t be read.", or "Your saved ledger couldn’t be read." if none of it could be. The next save leaves the damage out, and the warning then goes at a reload.
- The ledger is saved apart from the journey, so a tab that still runs an older version of the page can't wipe it. A journey that an older page finished gets its entry when this page first finds it, if it's still the journey that you're on. A ledger that already has two entries for one caravan keeps both.
- A save from before replays were told apart knows only its own caravan, and its journey isn't a replay.

### Small screens

- The smallest screen that everything has to fit is 320 by 568, either way up.
- Before a pin, the bundle, the key and the instructions, with a drill's advice, are whole on the screen with no scrolling. The words are set smaller before the bundle is.

## Limits

- Stet's pages are experimental, and this one has only been tried in Chromium.
- The game can't be played without seeing it.
- A reckoning is a game's verdict on a small sample. A player with no habit, who misses by 1.1 to 2.5 squares in random directions, is told of one in about one journey in five. For pins anywhere inside the rope, it's one in four.
- Only this browser's play is known. Another browser, a private window or cleared storage starts with nothing seen.
- An entry that the browser never has room for is lost at a reload. The page's warnings about that are enough.
- A saved journey or drill that breaks its rules is refused whole as it's read, with no warning.
- A saved entry is taken as sound if it has a caravan's number, twelve pins, an average of 0 or more and a list of habits. Its sums aren't worked out again from its pins.
- On a small screen, a warning that a save failed can lie over the bundle, the key or the instructions until it's dismissed.
- With a very wide font, a drill's header can run off a small phone that's on its side.

## What's proved

A proof covers every input, where a test tries only some. These proofs are about the rules and sums behind the page, and hold whenever the code gives an answer. Their claims measure distances and angles by their own formulas, in ruler.stet, which the page never calls.

- **Weighing.** A piece's weight is a whole number of at least 1, and is exactly its heaviness times its area less its holes. A bundle weighs what its pieces do, any two of them have a straight line between them, and they balance at the true point, apart from its rounding.
- **Fair bundles.** Lessons test no habit. Every trial and every bundle of a drill tests its habit as rule 3 says, and no bundle that meets that rule is turned away. The biggest piece has a spot just when it's a quarter bigger than all the rest, and the darkest just when it's 15 darker on a scale of 100. The spot is that piece's middle.
- **Verdicts.** A miss, its grade and whether it takes the bait are just as the rules say. A pin is drawn to a habit just when the bundle could fairly test that habit and the pin would then take its bait. No pin is drawn to two habits, and one within a square of the true point is drawn to none. A pin right on the bait always takes it. One that heads within 30° of another habit's spot never does, if that spot is over a square from the true point.
- **Reckonings.** The average is the mean of the misses, to the nearest tenth. A habit is named just when its bait was taken at least twice, and so never without two misses of over a square. A player who pins one habit's spot on every trial is given that habit once it's been tested twice, and never another.
- **Journeys.** Pinning never moves an earlier pin, and no bundle is left behind without one, in a drill too. Changing caravans never carries pins over, and drops them only with permission to leave that very caravan.
- **Replays.** Only a pin makes a caravan seen, and it stays seen. A journey is a replay just when its caravan was seen as it began, had an entry as it was finished, or has another journey's entry. Opening the caravan that you're on begins nothing. The choices for the next caravan are just the other unseen ones, or all the others if there are none.
- **The best.** It never rises. It changes only as a journey that isn't a replay is finished, and is then the lesser of that journey's average and the old best.
- **The ledger.** Rule 4 holds for every journey that the ledger is given. An entry has its journey's pins, and the same average, baits and habits as its reckoning. Each standing, and the count on its card, is just as the rules say, so someone who never took a habit's bait is never told that they have it or had it.
- **Drills.** The run is counted, and a drill is passed or ended, just as the rules say. A habit's count goes up by one as its drill is passed, and at no other time. A new drill has no pins, and is dealt from a number that no caravan or earlier drill in this browser had.

Bundles are made by trial and error, and each try is checked as the page runs. A shape that doesn't cover whole squares, an overlap and an unfair trial are each refused. So the proofs say that a bad bundle is never dealt, and not that a good one is ever found.

## What's only tested

- **The geometry under the proofs is only tested.** That's the area and middle of one outline or hole, the check that a piece's lines never cross, finding the rope and its middle, a piece's middle, and that a material's darkness is that of its color.
- **So is the page's use of the rules.** Tests check that a pin goes in when and where the player meant it, and is judged against its own bundle. They check that the page asks before dropping pins, picks one of the choices for the next caravan, gives every journey to the ledger, and reopens an entry. They check rule 5, and that another number deals a drill other bundles.
- **So is all that's drawn, written or saved.** Page tests cover the wording, the ranks, the swing, the pointer and the keys, double presses, pinches, the ledger's list and chart, and links. They cover old and damaged saves, full storage and two tabs at once. They measure the words before a pin on 38 screens, and the tags and labels on four, in Chromium's fonts.

The scripts go further than a page test can.

- test/weigh_the_pixels.py weighs six bundles from pictures of the built page, on three screens. It compares that with their weights, true points and misses, and checks the reckoning's charts against the rule for a bait.
- test/pinch.py zooms the built page on an imitation phone, and then pins with one finger.
- test/refused_copy.py presses "Copy my result" in a browser that refuses to copy.
- test/full_ledger.py checks that a ledger of 999 entries opens within a second.
- slow/every_caravan.sh deals every caravan and 324 drills, which shows that the search for their bundles ends and that each habit gets three trials. It checks each bundle in thin strips and with a protractor, with none of the page's formulas, and looks for room for the tags and labels with ten or more pins on each caravan's bundles. `stet test` does the same for a few.

## The code

These commands check the game and build it.

    stet prove --thorough
    stet test --thorough --scripts   # needs Chromium and Python 3
    slow/every_caravan.sh            # checks all 11,988 bundles and 324 drills, in about seven minutes
    stet release                     # writes the site to site/dist

The page is all in site/src.

| For | Files |
|-|-|
| Weighing | geometry, shape, piece, bundle |
| Judging | habit, round, journey, tally, career, and ruler for their claims |
| The ledger and drills | ledger, standing, drill |
| Making bundles | sketch, cutting, packing, caravan |
| Moving them | pose, swing, and layout for their tags and labels |
| The page's state | saves keeps it in the browser, game makes the player's moves, departure and link change caravans, and double_press says whether a press counts |
| The screens | app draws yard, reckoning or drill_screen, with ledger_screen over it. wording has the sentences, and the rest are the screens' parts. yard.css lists the kinds of screen |

A file's tests are beside it, in a .tests file. The page tests share the helpers in playing.tests and storing.tests, and small_screens.tests checks what fits. The tests' diaries, strips and protractor, like ruler.stet and the `spec` functions, are kept apart from the code on purpose, so that one slip can't change both.

The page uses Stet's look, icons, dialog, toasts and data_table. It leaves out widgets/shortcuts, since its only keys steer a crosshair and need no palette, and widgets/tooltips, since just one button has no words. It leaves out extra/zoomable, since a press and a drag already aim the pin, and a pinch zooms the whole page. Stet has no part for charts, so the ledger's is plain SVG.
