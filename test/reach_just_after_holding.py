#!/usr/bin/env -S python3 -B
"""Checks that a reach is answered in view when it's tapped just after a home, with motion on."""
import time

from helpers import chromium
from helpers.reading import standing
from helpers.scrolling import come_to_rest, set_motion


def middle_of(tab, label):
    return tab.run(f"(box => ({{ x: box.x + box.width / 2, y: box.y + box.height / 2 }}))({chromium.button(label)}.getBoundingClientRect())")


def tap(tab, point):
    tab.call("Input.dispatchTouchEvent", type="touchStart", touchPoints=[point])
    tab.call("Input.dispatchTouchEvent", type="touchEnd", touchPoints=[])


with chromium.open_tab() as tab:
    tab.call("Emulation.setTouchEmulationEnabled", enabled=True)
    set_motion(tab, True)
    for width, height in [(375, 553), (320, 568)]:
        tab.resize(width, height, is_phone=True)
        for wait in [0.05, 0.15, 0.24, 0.26, 0.27, 0.28, 0.3, 0.6]:
            tab.visit()
            tab.click("Count the stairs")
            come_to_rest(tab)
            home, reach = middle_of(tab, "Remember Larch Avenue"), middle_of(tab, "Pace to the door")
            due = time.monotonic() + wait
            tap(tab, home)
            time.sleep(max(0, due - time.monotonic()))
            tap(tab, reach)
            tab.wait_for("#step-1")
            come_to_rest(tab)
            assert standing(tab) == [7, 43]
            below = tab.run("document.querySelector('#step-1').getBoundingClientRect().top - story.getBoundingClientRect().top")
            assert 0 <= below < 20, f"at {width}x{height}, after {wait} s, the answer begins {below} pixels below the story's top"
