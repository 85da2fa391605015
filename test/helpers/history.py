"""Moves through a tab's history, for the scripts that check which night each visit shows."""
import contextlib
import time


def wait_until(tab, condition="true"):
    """Waits at least two frames."""
    tab.read("window.is_drawn = false; requestAnimationFrame(() => requestAnimationFrame(() => is_drawn = true))")
    deadline = time.monotonic() + 60
    while not tab.read(f"is_drawn && ({condition})"):
        assert time.monotonic() < deadline, f"{condition} never held"
        time.sleep(0.01)


def move(tab, method, **params):
    """Sends the tab to another page, and waits until that's showing."""
    visit = "document.readyState == 'complete' && performance.timeOrigin"
    before, deadline = tab.read(visit), time.monotonic() + 60
    tab.call("Page.bringToFront")
    tab.call(method, **params)
    while True:
        with contextlib.suppress(AssertionError):  # Chromium won't answer in the middle of a move.
            if tab.read(visit) not in [False, before]:
                break
        assert time.monotonic() < deadline, "the tab never moved"
    wait_until(tab, f"location.href != {tab.url!r} || !!document.querySelector('main')")


def go(tab, steps):
    """Goes Back if `steps` is negative, and otherwise Forward, in one move."""
    history = tab.call("Page.getNavigationHistory")
    move(tab, "Page.navigateToHistoryEntry", entryId=history["entries"][history["currentIndex"] + steps]["id"])


def back_twice(tab):
    go(tab, -1)
    go(tab, -1)


def leave(tab):
    move(tab, "Page.navigate", url=tab.url.replace("127.0.0.1", "localhost") + "licenses.txt")


def come_again(tab):
    leave(tab)
    move(tab, "Page.navigate", url=tab.url)


def reload(tab):
    move(tab, "Page.reload")
