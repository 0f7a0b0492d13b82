# Reviews

## 2027-01-09, of ccf3bae

### Bugs

**1. A double click on "Stay" pins the bundle for good.**

- **Input.** In a fresh browser at 1280 by 800, open `/?caravan=1`, pin bundle 1 on its true point and press "Next bundle". Press "New caravan", or open `/?caravan=23`. When it asks whether to leave, double-click the middle of "Stay".
- **The right answer.** Bundle 2 is still waiting for its pin, as it is after a single click. "Stay" is how a player keeps the journey as it was, and only a bundle's first pin counts. A double click on "Next bundle" or "Load another caravan" already pins nothing.
- **What it did.** The question closed, and bundle 2 was pinned where the button had been: "The camel objects", 4.1 squares off. The pin is still there after a reload, and the journey can only be begun again as a replay, which sets no best and gets no entry.
- **How often.** It happened with 0.06, 0.15 and 0.3 s between the clicks, and on bundles 2, 3, 6, 8, 9 and 11 of caravan 1, also at 1920 by 1080. At 1440 by 900, bundle 2 was pinned 3.5 squares off. On the phones' and tablets' screens that were tried, the button wasn't over the rope, and the worst that came was "A pin needs something to hold."

### For the owner to decide

README.md names each of these gaps.

- **A pin in the very middle of a piece often still hears nothing.** This is README.md's open question. Pin the biggest piece all through caravan 1. Of the nine bundles where it isn't the bait, only 5 and 7 name it, though the pin passes the ticket's test on all nine. On bundle 11 the pin is 4.8 squares off, and the verdict ends "Your miss doesn’t fit that habit.", because the outline's middle lies 1.3 squares the same way. That's the ticket's own complaint, but SPEC.md's "clearly different spot" can fairly be read to ask for it.
- **One bad entry empties the whole ledger, with no warning.** With four entries saved and one of them edited to break its rules, the ledger said "No entries yet", and the next finished journey was saved as its only entry. The old text stays in the browser under another key, out of a player's reach. No play that I found writes such an entry.
- **An entry that the browser had no room for can be lost.** With storage full, finish a journey, press "Load another caravan" and "Leave", and reload. The ledger showed the entry before, and has none after, though rule 4 says that one never goes. The page does warn twice, and saves the entry if there's room at a pin before the reload.

### What was tried, and held

All but the last were on the built page in Chromium, with mouse and touch events.

- Five journeys that follow one habit, and one of true points, on four screens from 320 by 568 up. In the five, each bundle's weight, its miss and whether its verdict named a habit matched sums done apart, from the drawn paths. Their reckonings, the best, the entries and the standings were right too.
- A drill against each habit, with a bait taken and a reload. Each was passed and counted once, and left the journey and the ledger alone.
- Double taps on an entry and on "Close", a drag out of the picture and one into it, odd caravan numbers in the link, and copying from a reopened entry.
- The tests' check of tags and labels, on every bundle of 400 caravans and on 400 drill bundles, with a pin at each corner of the rope and 25 or more others. There was always room.

## 2027-01-09, second review, of 298e581

The code is as it was at the first review, so the double click on "Stay" is still to be mended.

### Bugs

**1. On a small phone, a tap outside the rope gets no answer that can be seen.**

- **Input.** On a touch screen of 320 by 568, open `/?caravan=1` in a fresh browser, and tap the sky just left of the rope.
- **The right answer.** "A pin needs something to hold. Put it inside the rope." comes on the screen, as it does on a larger one. README.md says that everything has to fit 320 by 568, either way up.
- **What it did.** Nothing on the screen changed, so the page seems dead. The sentence was put 654 to 699 pixels down the page, and wasn't scrolled to. Bundle 1's instructions are cut off there too, in the middle of their first line.
- **How often.** The sentence was wholly off the screen on bundle 1, on bundle 4 and in a drill, at 320 by 568, 568 by 320, 375 by 553, 360 by 640 and 600 by 600. At 375 by 667 and 390 by 664, it was off on bundle 1 and in a drill, and only its top 6 pixels or so were on the screen on bundle 4. It was whole at 667 by 375 and 844 by 390.

**2. After storage has been full, one journey can get two entries, and a known answer can set the best.** This needs the browser to run out of room and then get some back, so it will be rare.

- **Input.** In a fresh browser, pin bundles 1 to 11 of caravan 1 on their true points, and go on to bundle 12. Fill the site's localStorage with other keys. Pin the darkest piece, and press "The reckoning", which gives 0.4 squares. Remove those keys, press "Ledger" and "Close", and reload. Pin the bundle that's shown on its true point, and press "The reckoning".
- **The right answer.** Caravan 1 has one entry, of 0.4 squares, and the best is 0.4. Rule 4 gives a journey exactly one entry, and only a bundle's first pin counts, even after a reload. The page had room again before the reload, and had saved the finished journey's entry.
- **What it did.** The reload went back to bundle 12, with no pin, though the ledger kept its entry. Finishing again wasn't a replay. The best became 0.0, and the ledger listed caravan 1 twice, at 0.0 and 0.4. Both count toward the three entries that a standing needs. The page did say "Your changes couldn't be saved on this device." before the reload. With storage full from bundle 4, it went back to bundle 4, and also made two entries.

### For the owner to decide

- **A swipe to read the instructions pins the bundle.** At 320 by 568 they're below the screen, and the picture takes up over half of it. A swipe up the picture pinned bundle 1 for good, 1.6 squares off. README.md does say that one finger aims and doesn't scroll.
- **A slow double click on "Load another caravan" can pin the new caravan's first bundle.** At 1280 by 800, with 0.48 s between the clicks, it did in two tries of four, which also makes that caravan seen. With 0.3 s it didn't. README.md allows a double tap half a second, but promises only that it skips no reckoning or result.
- **With reduced motion, a double Enter skips the verdict.** Aim with an arrow key, and press Enter twice, 0.15 s apart. The first pins, and the second goes on to the next bundle, so that verdict can't be read again. With full motion the verdict stays, and a held Enter skips nothing either way.

### What was tried, and held

All of it was on the built page in Chromium.

- A second tab that was frozen, had its process stopped, or was left and gone Back to, while the first finished three journeys. It caught up, and no entry was lost or doubled.
- About 2,500 random pins, presses, keys, reloads and changes of screen in two tabs, with and without the swing, through 21 finished journeys. No entry went or was doubled, the best never rose, and the page never broke.
- A journey, the ledger and a drill with storage blocked altogether, and with it full.
- Double taps on "The reckoning" and "Load another caravan" with the processor 20 times slower, and a double click on an entry that lies right where its reckoning puts "Practice".
- A held and a double Enter on "New caravan", Escape from an entry, the ledger and a link's question, and "Practice" from the ledger and from an entry during a drill.
- Paging through 60 entries at 320 by 568, and reopening one on each later page. The question and the ledger in dark mode. A verdict's heading and "Next bundle" on the screen together, on twelve small screens.
