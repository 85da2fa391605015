#!/usr/bin/env -S python3 -B
"""Checks that the focus shows on "Find the way there", and that the story follows it with motion on."""
from helpers import chromium
from helpers.albums import store_found
from helpers.keyboard import expect_every_stop_to_show, press_tab
from helpers.scrolling import come_to_rest, set_motion


def expect_to_scroll_to(tab, selector):
    """A page test's clock doesn't drive a smooth scroll, so this waits for the real one to end."""
    box = f"document.querySelector('{selector}').getBoundingClientRect()"
    is_in_view = f"{box}.top >= story.getBoundingClientRect().top && {box}.bottom <= choices.getBoundingClientRect().top"
    come_to_rest(tab)
    assert tab.run(is_in_view), f"the story came to rest with {selector} out of view"


with chromium.open_tab() as tab:
    tab.visit()
    tab.resize(320, 568)
    store_found(tab, ["terrace"])
    tab.visit()
    press_tab(tab)
    tab.click("Remember Gasworks Terrace")
    tab.wait_for("button.way")
    expect_every_stop_to_show(tab)

    set_motion(tab, True)
    tab.visit()
    assert tab.run("getComputedStyle(story).scrollBehavior") == "smooth"
    tab.click("Remember Gasworks Terrace")
    expect_to_scroll_to(tab, "button.way")
    tab.click("Find the way there")
    expect_to_scroll_to(tab, "#step-2 h2")
