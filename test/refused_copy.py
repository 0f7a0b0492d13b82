#!/usr/bin/env python3
"""Presses "Copy my result" in a browser that refuses to copy. A page test's clipboard never does."""
import json
import sys
import time

sys.dont_write_bytecode = True
from chromium import CAREER_KEY, open_site

ADVICE = "This browser wouldn’t copy it. Add ?caravan=1 to the address to share these bundles."

REFUSE_TO_COPY = """() => {
  navigator.clipboard.writeText = () => Promise.reject(new DOMException("Refused", "NotAllowedError"));
  document.execCommand = () => false;
}"""

with open_site("/?caravan=1") as tab:
    finished = dict(journey=dict(number=1, pins=[dict(x=0, y=0)] * 12, loaded=12))
    tab.store(CAREER_KEY, json.dumps(finished))
    tab.call("Page.reload")
    time.sleep(1)
    tab.wait_for(".reckoning")

    tab.run(REFUSE_TO_COPY)
    tab.press(".summary button:not(.primary)")
    for pause in (1, 8):
        time.sleep(pause)
        shown = tab.run("() => document.body.innerText")
        assert ADVICE in shown, shown
