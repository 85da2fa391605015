#!/usr/bin/env -S python3 -B
"""Checks that someone with a keyboard can see where the focus is."""
import chromium


def press_tab(tab):
    for kind in ["keyDown", "keyUp"]:
        tab.call("Input.dispatchKeyEvent", type=kind, key="Tab", windowsVirtualKeyCode=9)


def expect_focus_to_show(tab):
    """Compares the screen with and without the focus on the element that has it."""
    name = tab.run("(window.stop_at = document.activeElement).ariaLabel ?? stop_at.innerText")
    focused = tab.call("Page.captureScreenshot")
    tab.run("stop_at.blur()")
    assert tab.call("Page.captureScreenshot") != focused, f"nothing shows that the focus is on {name!r}"
    tab.run("stop_at.focus()")
    return name


with chromium.open_tab() as tab:
    tab.visit()
    tab.run("document.querySelector('.homes li:last-child button').focus()")
    press_tab(tab)
    assert expect_focus_to_show(tab) == "What has happened"
