"""Moves through a tab's history, for the scripts that check which night each visit shows."""
import contextlib
import json
import time


def move(tab, method, **params):
    """Sends the tab to another page, and waits until that's showing."""
    visit = "document.readyState == 'complete' && performance.timeOrigin"
    before, deadline = tab.run(visit), time.monotonic() + 60
    tab.call(method, **params)
    while True:
        with contextlib.suppress(AssertionError):  # Chromium won't answer in the middle of a move.
            if tab.run(visit) not in [False, before]:
                break
        assert time.monotonic() < deadline, "the tab never moved"
    if tab.run("location.href") == tab.url:
        tab.wait_for("main")


def go(tab, steps):
    """Goes Back if `steps` is negative, and otherwise Forward, in one move."""
    history = tab.call("Page.getNavigationHistory")
    move(tab, "Page.navigateToHistoryEntry", entryId=history["entries"][history["currentIndex"] + steps]["id"])


def back_twice(tab):
    go(tab, -1)
    go(tab, -1)


def leave(tab):
    move(tab, "Page.navigate", url=tab.url.replace("127.0.0.1", "localhost") + "licenses.txt")


def come_again(tab):
    leave(tab)
    move(tab, "Page.navigate", url=tab.url)


def reload(tab):
    move(tab, "Page.reload")


def texts(tab, selector):
    return tab.run(f"[...document.querySelectorAll({json.dumps(selector)})].map(one => one.textContent)")


def standing(tab):
    return [int(age) for age in texts(tab, ".homes li:not(.erased) .age")]
