# Reviews

## 2027-01-09, of ccf3bae

### Bugs

**1. A double click on "Stay" pins the bundle for good.**

- **Input.** In a fresh browser at 1280 by 800, open `/?caravan=1`, pin bundle 1 on its true point and press "Next bundle". Press "New caravan", or open `/?caravan=23`. When it asks whether to leave, double-click the middle of "Stay".
- **The right answer.** Bundle 2 is still waiting for its pin, as it is after a single click. "Stay" is how a player keeps the journey as it was, and only a bundle's first pin counts. A double click on "Next bundle" or "Load another caravan" already pins nothing.
- **What it did.** The question closed, and bundle 2 was pinned where the button had been: "The camel objects", 4.1 squares off. The pin is still there after a reload, and the journey can only be begun again as a replay, which sets no best and gets no entry.
- **How often.** It happened with 0.06, 0.15 and 0.3 s between the clicks, and on bundles 2, 3, 6, 8, 9 and 11 of caravan 1, also at 1920 by 1080. At 1440 by 900, bundle 2 was pinned 3.5 squares off. On the phones' and tablets' screens that were tried, the button wasn't over the rope, and the worst that came was "A pin needs something to hold."

### For the owner to decide

README.md names each of these gaps.

- **A pin in the very middle of a piece often still hears nothing.** This is README.md's open question. Pin the biggest piece all through caravan 1. Of the nine bundles where it isn't the bait, only 5 and 7 name it, though the pin passes the ticket's test on all nine. On bundle 11 the pin is 4.8 squares off, and the verdict ends "Your miss doesn’t fit that habit.", because the outline's middle lies 1.3 squares the same way. That's the ticket's own complaint, but SPEC.md's "clearly different spot" can fairly be read to ask for it.
- **One bad entry empties the whole ledger, with no warning.** With four entries saved and one of them edited to break its rules, the ledger said "No entries yet", and the next finished journey was saved as its only entry. The old text stays in the browser under another key, out of a player's reach. No play that I found writes such an entry.
- **An entry that the browser had no room for can be lost.** With storage full, finish a journey, press "Load another caravan" and "Leave", and reload. The ledger showed the entry before, and has none after, though rule 4 says that one never goes. The page does warn twice, and saves the entry if there's room at a pin before the reload.

### What was tried, and held

All but the last were on the built page in Chromium, with mouse and touch events.

- Five journeys that follow one habit, and one of true points, on four screens from 320 by 568 up. In the five, each bundle's weight, its miss and whether its verdict named a habit matched sums done apart, from the drawn paths. Their reckonings, the best, the entries and the standings were right too.
- A drill against each habit, with a bait taken and a reload. Each was passed and counted once, and left the journey and the ledger alone.
- Double taps on an entry and on "Close", a drag out of the picture and one into it, odd caravan numbers in the link, and copying from a reopened entry.
- The tests' check of tags and labels, on every bundle of 400 caravans and on 400 drill bundles, with a pin at each corner of the rope and 25 or more others. There was always room.
