#!/usr/bin/env -S python3 -B
"""Checks that someone with a keyboard can see where the focus is."""
from helpers import chromium
from helpers.keyboard import expect_every_stop_to_show, expect_focus_to_show, press_tab

with chromium.open_tab() as tab:
    tab.visit()
    tab.run("document.querySelector('.homes li:last-child button').focus()")
    press_tab(tab)
    assert expect_focus_to_show(tab) == "What has happened"

    for width in [1280, 390]:
        tab.resize(width, 800)
        tab.visit()
        press_tab(tab)  # A browser only draws the focus once a key has been pressed.
        tab.click("Remember Larch Avenue")
        expect_every_stop_to_show(tab)

        tab.click("Count the stairs", "Pace to the door", "Call Anselm")
        tab.wait_for("#morning")
        for _ in range(2):
            expect_every_stop_to_show(tab)
            tab.run("document.querySelector('.pastimes button:enabled').click()")
        expect_every_stop_to_show(tab)
