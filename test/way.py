#!/usr/bin/env -S python3 -B
"""Checks that the focus shows on "Find the way there", and that the story follows it with motion on."""
import json
import time

import chromium
from stops import expect_every_stop_to_show, press_tab


def expect_to_scroll_to(tab, selector):
    """A page test's clock doesn't drive a smooth scroll, so this waits for the real one to end."""
    box = f"document.querySelector('{selector}').getBoundingClientRect()"
    is_in_view = f"{box}.top >= story.getBoundingClientRect().top && {box}.bottom <= choices.getBoundingClientRect().top"
    deadline, before = time.monotonic() + 60, None
    while (now := tab.run("story.scrollTop")) != before or not tab.run(is_in_view):
        assert time.monotonic() < deadline, f"{selector} never came into view"
        before = now


with chromium.open_tab() as tab:
    tab.visit()
    tab.call("Emulation.setDeviceMetricsOverride", width=320, height=568, deviceScaleFactor=1, mobile=False)
    tab.run(f"localStorage.setItem('mornings', {json.dumps(json.dumps({'mornings': ['terrace']}))})")
    tab.visit()
    press_tab(tab)
    tab.click("Remember Gasworks Terrace")
    tab.wait_for("button.way")
    expect_every_stop_to_show(tab)

    tab.call("Emulation.setEmulatedMedia", features=[{"name": "prefers-reduced-motion", "value": "no-preference"}])
    tab.visit()
    assert tab.run("getComputedStyle(story).scrollBehavior") == "smooth"
    tab.click("Remember Gasworks Terrace")
    expect_to_scroll_to(tab, "button.way")
    tab.run("document.querySelector('button.way').click()")
    expect_to_scroll_to(tab, "#step-2 h2")
