#!/usr/bin/env -S python3 -B
"""A question that's left open in a tab that's really asleep, whether frozen or away."""
import contextlib

from chromium import open_browser

NO_QUESTION = "!document.querySelector('dialog[open]')"
WIN = ["Carve 3", "Carve 2", "Carve 4", "Guess these dice"]
START_OVER = ["Play it again", "Cover the dice"]


@contextlib.contextmanager
def away(tab):
    tab.run("window.wasKept = true")
    tab.visit("/icon.svg")
    yield
    tab.call("Page.bringToFront")
    tab.run("history.back()")
    tab.wait_for("window.wasKept")  # A page that was loaded afresh would have no question anyway.


@contextlib.contextmanager
def frozen(tab):
    tab.call("Page.setWebLifecycleState", state="frozen")
    yield
    tab.call("Page.setWebLifecycleState", state="active")
    tab.call("Page.bringToFront")


@contextlib.contextmanager
def woken(sleep, before, meanwhile):
    with open_browser() as browser:
        tab = browser.open_tab("/?cup=1")
        tab.click(*before)
        tab.wait_for("document.querySelector('dialog[open]')")
        with sleep(tab):
            browser.open_tab("/?cup=1").click(*meanwhile)
        yield tab


def shows(selector, text):
    return f"document.querySelector({selector!r})?.innerText.startsWith({text!r})"


for sleep in [away, frozen]:
    print(sleep.__name__, flush=True)
    with woken(sleep, ["Lift the cup", "Show me the dice", "Play it again"], START_OVER + WIN) as tab:
        tab.wait_for(f"{shows('.ending .stars', '★★★')} && {NO_QUESTION}")
        tab.click(*START_OVER)
        tab.wait_for(shows(".advice", "3 faces are still blank."))

    for asked, spent in [(["Ask about 3"], "1 coin spent"), ([], "0 coins spent")]:
        with woken(sleep, ["Lift the cup"], WIN + START_OVER + asked) as tab:
            tab.wait_for(f"{shows('.tally', spent)} && {NO_QUESTION}")
            assert tab.texts(".lift") == ["Lift the cup"]

    with woken(sleep, ["Lift the cup"], ["Ask about 3"]) as tab:
        tab.wait_for(shows(".tally", "1 coin spent"))
        tab.click("Show me the dice")
        tab.wait_for(f"{shows('#ending-title', 'You lifted')} && {shows('.tally', '1 coin spent')}")
        assert tab.texts(".stars") == []
