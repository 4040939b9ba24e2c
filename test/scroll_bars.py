#!/usr/bin/env -S python3 -B
"""No bench brings a scroll bar that moves its buttons. A page test's scroll bars take no room."""
import json

from chromium import open_browser

# The largest makes the page scroll, and has a count of 1,728 in the chart's last column.
BENCHES = [[[1, None]] * 2, [[8] * 12] * 3]
PLACES = """[...document.querySelectorAll('.bench header button')]
    .map(it => it.getBoundingClientRect()).map(box => [box.x, box.y])"""

with open_browser() as browser:
    tab = browser.open_tab("/?cup=12")
    places = {}
    for dice in BENCHES:
        save = json.dumps({"cups": {"12": {"bench": {"dice": dice}}}})
        browser.open_tab("/icon.svg").run(f"localStorage.setItem('dice-under-the-cup', {save!r})")
        tab.call("Page.bringToFront")
        tab.wait_for(f"document.querySelectorAll('.bench .die').length == {len(dice)}")
        for width in range(320, 1400, 70):
            tab.resize(width, 900)
            now = tab.run(PLACES)
            assert len(now) == 3 and places.setdefault(width, now) == now, (width, now, places[width])
