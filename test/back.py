#!/usr/bin/env -S python3 -B
"""Checks that Back and Forward lead to the tab's latest night. A page test's browser keeps no earlier visit alive."""
import chromium
from visits import back_twice, come_again, go, reload, standing, texts


def a_call_stays_used(tab):
    tab.click("Count the stairs")
    come_again(tab)
    tab.click("Call Mam")
    for step in [back_twice, reload]:
        step(tab)
        assert standing(tab) == [20, 43, 66], f"{standing(tab)} stand after {step.__name__}"
        assert texts(tab, "[id^=step-] h2") == ["Count the stairs", "Call Mam"]
        assert texts(tab, ".names button:enabled") == []


def pastimes_stay_spent(tab):
    for label in ["Count the stairs", "Pace to the door", "Call Anselm"]:
        tab.click(label)
    tab.wait_for("#morning")
    come_again(tab)
    pastimes = ["Make a Roman", "Try Anselm’s loaf"]
    for pastime in pastimes:
        tab.click(pastime)
    back_twice(tab)
    assert texts(tab, "[id^=pastime-] h2") == pastimes
    assert texts(tab, ".pastimes button:enabled") == ["Sleep, and wake another night"]
    tab.click("The album")
    assert texts(tab, "#album summary") == pastimes


def a_new_night_replaces_the_old(tab):
    tab.click("Count the stairs")
    come_again(tab)
    tab.click("Start another night")
    tab.click("Pace to the door")
    back_twice(tab)
    assert standing(tab) == [7, 29, 43, 84] and texts(tab, "[id^=step-] h2") == ["Pace to the door"]
    tab.click("Feel for a switch")
    go(tab, 1)
    go(tab, 1)
    assert standing(tab) == [7, 84]


for case in [a_call_stays_used, pastimes_stay_spent, a_new_night_replaces_the_old]:
    with chromium.open_tab() as tab:
        tab.visit()
        case(tab)
