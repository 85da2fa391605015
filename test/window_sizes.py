#!/usr/bin/env -S python3 -B
"""Plays at random in windows of many sizes, and checks after each press that the page can be read and used."""
import json
import random

from helpers import chromium
from helpers.albums import store_full_album
from helpers.reading import standing

# Gives a sentence for each fault that it finds. `passage` is a selector for the newest one.
FAULTS = """(passage, may_scroll) => {
  const all = selector => [...document.querySelectorAll(selector)].filter(one => one.checkVisibility({ visibilityProperty: true }))
  const box = one => one.getBoundingClientRect(), name = one => one.ariaLabel ?? one.textContent.slice(0, 30)
  const lines = one => { const range = new Range(); range.selectNodeContents(one); return [...range.getClientRects()] }
  const page = document.documentElement, faults = []

  // The story fades out at its edges.
  const top = Math.max(box(story).top + 7, 0), bottom = Math.min(box(story).bottom - 7, page.clientHeight)
  for (const line of passage ? [...all(`${passage} :is(h2, .way)`).map(box), lines(all(`${passage} p`)[0])[0]] : [])
    if (line.top < top || line.bottom > bottom) faults.push(`the start of ${passage} is cut off`)

  if (page.scrollWidth > page.clientWidth) faults.push("the page scrolls sideways")
  if (page.scrollHeight > page.clientHeight) {
    const style = getComputedStyle(story), room = story.clientHeight - parseFloat(style.paddingTop) - parseFloat(style.paddingBottom)
    if (!may_scroll) faults.push("the page scrolls")
    if (room < 4 * parseFloat(style.lineHeight)) faults.push("the story has no room for four lines")
  }

  for (const one of all("h1, hgroup p, button, #story, #choices, dialog"))
    if (one.scrollWidth > one.clientWidth + 1) faults.push(`${name(one)} spills out of its box`)
  const parts = all("h1, hgroup p, .tally, .tools, canvas, .homes li, #story, #choices :is(p, button)")
  for (const [index, one] of parts.entries()) for (const other of parts.slice(0, index)) {
    const a = box(one), b = box(other)
    if (Math.min(a.right, b.right) - Math.max(a.left, b.left) > 0.5 && Math.min(a.bottom, b.bottom) - Math.max(a.top, b.top) > 0.5)
      faults.push(`${name(one)} overlaps ${name(other)}`)
  }

  for (const one of all(all("dialog").length ? "dialog :is(button, summary)" : "button")) {
    one.scrollIntoView({ block: "center" })
    const at = box(one)
    if (!one.contains(document.elementFromPoint(at.x + at.width / 2, at.y + at.height / 2))) faults.push(`${name(one)} can't be reached`)
  }
  return faults
}"""

# The last of the passages that these match.
NEWEST = "(one => one && '#' + one.id)([...document.querySelectorAll('[id^=step-], #morning, [id^=pastime-]')].pop())"


def may_scroll(width, height):
    """These are the windows that README.md names."""
    return height < 320 or (width < 568 and height < 548)


def play(tab, width, height, dice):
    def check(passage):
        faults = tab.run(f"({FAULTS})({passage}, {json.dumps(may_scroll(width, height))})")
        assert not faults, f"at {width}x{height}: {faults}"

    def press(selector):
        """Presses one of the buttons that match, if there are any."""
        return tab.run(f"(all => all[Math.floor({dice.random()} * all.length)]?.click() ?? all.length)(document.querySelectorAll({selector!r}))")

    is_phone = dice.random() < 0.5  # A phone has larger buttons, and its scroll bars take no room.
    tab.call("Emulation.setTouchEmulationEnabled", enabled=is_phone)
    tab.resize(width, height, is_phone=is_phone)
    tab.visit()
    if dice.random() < 0.3:
        press("#keepsakes button")
    while len(standing(tab)) > 1:
        press(".homes [aria-pressed=false]:enabled")
        check("'#recollection'")
        press(":is(.senses, .names, .pillow) button:enabled")
        check(NEWEST)
    tab.wait_for("#morning")
    check(NEWEST)
    while press(".pastimes button:enabled:not(.sleep)"):
        check(NEWEST)
    tab.click(dice.choice(["The album", "How the dark answers"]))
    check("null")


def windows(dice):
    """Each side of the edges of the windows that may scroll, and then any others, most of them small."""
    yield from [(320, 256), (567, 256), (568, 256), (568, 319), (568, 320), (567, 320), (320, 547), (320, 548), (568, 545), (1280, 256)]
    for _ in range(8):
        yield int(320 * 4 ** dice.random()), int(256 * 3 ** dice.random())


with chromium.open_tab() as tab:
    tab.hurry()
    tab.visit()
    store_full_album(tab)
    dice = random.Random(0)
    for width, height in windows(dice):
        play(tab, width, height, dice)
