#!/usr/bin/env -S python3 -B
"""Checks that someone with a keyboard can see where the focus is."""
import chromium


def press_tab(tab):
    for kind in ["keyDown", "keyUp"]:
        tab.call("Input.dispatchKeyEvent", type=kind, key="Tab", windowsVirtualKeyCode=9)


def expect_focus_to_show(tab):
    """Compares the screen with and without the focus on the element that has it."""
    name = tab.run("(window.stop_at = document.activeElement).ariaLabel ?? stop_at.innerText")
    focused = tab.call("Page.captureScreenshot", optimizeForSpeed=True)
    tab.run("stop_at.blur()")
    assert tab.call("Page.captureScreenshot", optimizeForSpeed=True) != focused, f"nothing shows that the focus is on {name!r}"
    tab.run("stop_at.focus()")
    return name


def expect_every_stop_to_show(tab):
    """Tabs from the first control to the end of the page."""
    stops = "[...document.querySelectorAll('button:enabled, [tabindex=\"0\"]')]"
    tab.run(f"{stops}[0].focus()")
    for index in range(tab.run(f"{stops}.length")):
        if index > 0:
            press_tab(tab)
        assert tab.run(f"document.activeElement == {stops}[{index}]"), f"Tab missed stop {index}"
        expect_focus_to_show(tab)


with chromium.open_tab() as tab:
    tab.visit()
    tab.run("document.querySelector('.homes li:last-child button').focus()")
    press_tab(tab)
    assert expect_focus_to_show(tab) == "What has happened"

    for width in [1280, 390]:
        tab.call("Emulation.setDeviceMetricsOverride", width=width, height=800, deviceScaleFactor=1, mobile=False)
        tab.visit()
        press_tab(tab)  # A browser only draws the focus once a key has been pressed.
        tab.click("Remember Larch Avenue")
        expect_every_stop_to_show(tab)

        for label in ["Count the stairs", "Pace to the door", "Call Anselm"]:
            tab.click(label)
        tab.wait_for("#morning")
        for _ in range(2):
            expect_every_stop_to_show(tab)
            tab.run("document.querySelector('.pastimes button:enabled').click()")
        expect_every_stop_to_show(tab)
