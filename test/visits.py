"""Moves through a tab's history, for the scripts that check which night each visit shows."""
import contextlib
import json
import time


def read(tab, script):
    """Unlike `run`, this awaits nothing. DevTools can lose a promise when visits or tabs share a process."""
    reply = tab.call("Runtime.evaluate", expression=script, returnByValue=True)
    assert "exceptionDetails" not in reply, reply
    return reply["result"].get("value")


def wait_until(tab, condition="true"):
    """Waits at least two frames."""
    read(tab, "window.is_drawn = false; requestAnimationFrame(() => requestAnimationFrame(() => is_drawn = true))")
    deadline = time.monotonic() + 60
    while not read(tab, f"is_drawn && ({condition})"):
        assert time.monotonic() < deadline, f"{condition} never held"
        time.sleep(0.01)


def move(tab, method, **params):
    """Sends the tab to another page, and waits until that's showing."""
    visit = "document.readyState == 'complete' && performance.timeOrigin"
    before, deadline = read(tab, visit), time.monotonic() + 60
    tab.call("Page.bringToFront")
    tab.call(method, **params)
    while True:
        with contextlib.suppress(AssertionError):  # Chromium won't answer in the middle of a move.
            if read(tab, visit) not in [False, before]:
                break
        assert time.monotonic() < deadline, "the tab never moved"
    wait_until(tab, f"location.href != {tab.url!r} || !!document.querySelector('main')")


def go(tab, steps):
    """Goes Back if `steps` is negative, and otherwise Forward, in one move."""
    history = tab.call("Page.getNavigationHistory")
    move(tab, "Page.navigateToHistoryEntry", entryId=history["entries"][history["currentIndex"] + steps]["id"])


def back_twice(tab):
    go(tab, -1)
    go(tab, -1)


def leave(tab):
    move(tab, "Page.navigate", url=tab.url.replace("127.0.0.1", "localhost") + "licenses.txt")


def come_again(tab):
    leave(tab)
    move(tab, "Page.navigate", url=tab.url)


def reload(tab):
    move(tab, "Page.reload")


def texts(tab, selector):
    return read(tab, f"[...document.querySelectorAll({json.dumps(selector)})].map(one => one.textContent)")


def standing(tab):
    return [int(age) for age in texts(tab, ".homes li:not(.erased) .age")]
