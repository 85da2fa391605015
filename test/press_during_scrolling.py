#!/usr/bin/env -S python3 -B
"""Checks that a press in the middle of the story's scrolling leaves it just where it would be with no motion."""
from helpers import chromium
from helpers.albums import store_earned, store_found
from helpers.scrolling import come_to_rest, set_motion

STAIRS, PACES, HOLD = "Count the stairs", "Pace to the door", "Remember Larch Avenue"

# The last press of each interrupts the one before.
PRESSES = [
    [STAIRS, HOLD, PACES],
    [STAIRS, HOLD, HOLD],
    [STAIRS, HOLD, "Remember Shingle End"],
    [STAIRS, HOLD, "Find the way there"],
    [STAIRS, HOLD, "Start another night"],
    [STAIRS, PACES, HOLD],
    [STAIRS, "Feel the covers", PACES],
    [HOLD, "Take a keepsake"],
    ["Take a keepsake", STAIRS],
]

# Presses `second` when the story has gone this part of its way to `goal`, and so many frames later.
INTERRUPT = """async (first, second, goal, part, frames) => {
  const start = story.scrollTop, frame = () => new Promise(requestAnimationFrame)
  first().click()
  await frame()
  while (Math.abs(story.scrollTop - start) < part * Math.abs(goal - start) - 0.5) await frame()
  for (; frames > 0; frames--) await frame()
  second().click()
}"""


def rest_after(tab, labels):
    """Starts a night with no motion, and gives where the story is after these presses."""
    set_motion(tab, False)
    tab.visit()
    tab.click(*labels)
    return tab.run("story.scrollTop")


with chromium.open_tab() as tab:
    tab.resize(375, 553, is_phone=True)
    tab.visit()
    store_found(tab, ["avenue"])
    store_earned(tab, ["clip"])
    for labels in PRESSES:
        goal, due = rest_after(tab, labels[:-1]), rest_after(tab, labels)
        for part, frames in [(0, 0), (0.5, 0), (1, 0), (1, 1)]:
            rest_after(tab, labels[:-2])
            set_motion(tab, True)
            first, second = map(chromium.button, labels[-2:])
            tab.run(f"({INTERRUPT})(() => {first}, () => {second}, {goal}, {part}, {frames})")
            at = come_to_rest(tab)
            assert abs(at - due) <= 1, f"{labels}, {part} of the way and {frames} frames on, rests at {at} and not {due}"
