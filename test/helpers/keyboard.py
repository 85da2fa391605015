"""Goes through a page with the Tab key, for the scripts that check the focus."""


def press_tab(tab):
    for kind in ["keyDown", "keyUp"]:
        tab.call("Input.dispatchKeyEvent", type=kind, key="Tab", windowsVirtualKeyCode=9)


def expect_focus_to_show(tab):
    """Compares the screen with and without the focus on the element that has it."""
    name = tab.run("(window.stop_at = document.activeElement).ariaLabel ?? stop_at.innerText")
    focused = tab.call("Page.captureScreenshot", optimizeForSpeed=True)
    tab.run("stop_at.blur()")
    assert tab.call("Page.captureScreenshot", optimizeForSpeed=True) != focused, f"nothing shows that the focus is on {name!r}"
    tab.run("stop_at.focus()")
    return name


def expect_every_stop_to_show(tab, within="main"):
    """Tabs from the first control to the end of the page, or of a dialog."""
    stops = f"[...document.querySelector('{within}').querySelectorAll('button:enabled, summary, [tabindex=\"0\"]')]"
    tab.run(f"{stops}[0].focus()")
    for index in range(tab.run(f"{stops}.length")):
        if index > 0:
            press_tab(tab)
        assert tab.run(f"document.activeElement == {stops}[{index}]"), f"Tab missed stop {index}"
        expect_focus_to_show(tab)
