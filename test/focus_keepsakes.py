#!/usr/bin/env -S python3 -B
"""Checks that the focus can be seen on the keepsakes, the pillow, the gift and the album."""
from helpers import chromium
from helpers.albums import store_earned
from helpers.keyboard import expect_every_stop_to_show, press_tab

with chromium.open_tab() as tab:
    tab.visit()
    tab.resize(375, 553)
    store_earned(tab, ["penny", "note", "feather"])
    tab.visit()
    press_tab(tab)
    tab.click("The BURNT note")
    expect_every_stop_to_show(tab)

    tab.click("Count the stairs", "Pace to the door", "Feel under the pillow")
    tab.wait_for(".with-gift")
    expect_every_stop_to_show(tab)
    tab.click("The album")
    expect_every_stop_to_show(tab, within="#album")
