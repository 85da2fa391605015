#!/usr/bin/env -S python3 -B
"""Plays and moves through history at random, in a tab and its duplicate. Each must always show what it last showed."""
import random
import time

from helpers import chromium
from helpers.history import come_again, go, reload, wait_until
from helpers.reading import texts

BUTTONS = "#choices button:enabled, #story button, .homes button:enabled, [aria-label='Start another night']:enabled"


def shown(tab):
    """All that tells of the night and its morning, and nothing of the album, which the tabs share."""
    if texts(tab, "[role=status]") == ["Only one is left."]:
        wait_until(tab, "!!window.morning")
    return texts(tab, ".homes li:not(.erased) .age, [aria-pressed=true] .title, #keepsakes [aria-pressed=true], "
                 "[id^=step-], #morning, [id^=pastime-] h2, #choices button:enabled:not(.to-offer)")


def press(tab, dice):
    tab.read(f"(all => all[Math.floor({dice.random()} * all.length)].click())(document.querySelectorAll({BUTTONS!r}))")
    wait_until(tab)


def go_to_another_visit(tab, dice):
    """Gets there in one move, or an entry at a time."""
    history = tab.call("Page.getNavigationHistory")
    ways = [index - history["currentIndex"] for index, entry in enumerate(history["entries"]) if entry["url"] == tab.url]
    steps = dice.choice([way for way in ways if way != 0])
    for step in dice.choice([[steps], [steps // abs(steps)] * abs(steps)]):
        go(tab, step)


for seed in range(2):
    dice = random.Random(seed)
    with chromium.open_tab() as first:
        first.hurry()
        first.visit()
        tabs, latest = [first], {first: shown(first)}
        come_again(first)
        for turn in range(24):
            if turn == 12:
                time.sleep(1)  # Nobody duplicates a tab in the instant that they get there.
                tabs.append(first.duplicate())
                tabs[1].hurry()
                latest[tabs[1]] = latest[first]
                come_again(tabs[1])
            tab = dice.choice(tabs)
            match dice.randrange(6):
                case 0: come_again(tab)
                case 1: reload(tab)
                case _: go_to_another_visit(tab, dice)
            assert shown(tab) == latest[tab], f"seed {seed}, turn {turn}: {shown(tab)} in place of {latest[tab]}"
            for _ in range(dice.randrange(3)):
                press(tab, dice)
                latest[tab] = shown(tab)
