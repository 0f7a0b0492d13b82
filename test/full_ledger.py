#!/usr/bin/env python3
"""Times the built page with all 999 entries in its ledger. A page test's clock isn't the real one."""
import json
import sys

sys.dont_write_bytecode = True
from chromium import LEDGER_KEY, open_site

HABITS = ["outline", "biggest", "darkest"]

# Presses the button that has this text, and gives the seconds until a match has been painted.
TIME_PRESS = """async (text, selector) => {
  const start = performance.now();
  [...document.querySelectorAll("button")].findLast(it => it.textContent == text).click();
  do await new Promise(requestAnimationFrame); while (!document.querySelector(selector));
  await new Promise(requestAnimationFrame);
  return (performance.now() - start) / 1000;
}"""


def entry(number):
    """No habit ever has hold, so each card has to look through the whole ledger."""
    pins = [dict(x=-40 - i, y=-number % 60) for i in range(12)]
    return dict(journey=dict(number=number, pins=pins, loaded=12), average=number % 31, baits=HABITS)


with open_site("/?caravan=1") as tab:
    # A tab doesn't hear its own write, so reading it is part of what's timed.
    ledger = json.dumps(dict(entries=[entry(number) for number in range(1, 1000)]))
    tab.store(LEDGER_KEY, ledger)

    seconds = tab.run(TIME_PRESS, "Ledger", ".entries tbody tr")
    print(f"the ledger opened in {seconds:.2f} s")
    assert seconds < 1
    assert tab.texts(".ledger .caption") == ["999 entries"]
    assert tab.texts(".standing + p") == ["You took the bait on 3 of your last 9."] * 3

    # A damaged save is read the slow way, an entry at a time.
    tab.press(".ledger .corner button")
    damaged = ledger.replace('"average": 1,', '"average": -1,', 1)
    tab.store(LEDGER_KEY, damaged)
    seconds = tab.run(TIME_PRESS, "Ledger", ".entries tbody tr")
    print(f"a damaged ledger opened in {seconds:.2f} s")
    assert seconds < 1
    assert tab.texts(".ledger .caption") == ["998 entries"]

    print(f"an entry opened in {tab.run(TIME_PRESS, 'Caravan 999', '.gallery'):.2f} s")
    print(f"a drill began in {tab.run(TIME_PRESS, 'Practice', '.drill'):.2f} s")
