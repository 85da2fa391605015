#!/usr/bin/env -S python3 -B
"""Checks the page in high-contrast themes, which a page test can't turn on."""
import json

from helpers import chromium
from helpers.albums import store_earned

# Keeps how far each of the picture's pixels stands out from its ground, which shows at the corner.
MEASURE = """async (name, png) => {
  const bitmap = await createImageBitmap(new Blob([Uint8Array.from(atob(png), letter => letter.charCodeAt(0))]))
  const pen = new OffscreenCanvas(bitmap.width, bitmap.height).getContext("2d")
  pen.drawImage(bitmap, 0, 0)
  const box = document.querySelector("canvas").getBoundingClientRect()
  const bytes = pen.getImageData(box.x + 1, box.y + 1, box.width - 2, box.height - 2).data
  const linear = at => (part => part <= 0.04045 ? part / 12.92 : ((part + 0.055) / 1.055) ** 2.4)(bytes[at] / 255)
  const light = at => 0.05 + 0.2126 * linear(at) + 0.7152 * linear(at + 1) + 0.0722 * linear(at + 2)
  window[name] = Array.from({ length: bytes.length / 4 }, (_, at) => Math.max(light(4 * at) / light(0), light(0) / light(4 * at)))
}"""

# The words that are in a color of the page's own, or that a filter darkens.
STRAY_WORDS = """(() => {
  const probe = document.body.appendChild(document.createElement("p"))
  const themed = ["CanvasText", "ButtonText", "LinkText", "GrayText", "HighlightText"].map(color => (probe.style.color = color, getComputedStyle(probe).color))
  probe.remove()
  const is_darkened = one => one && (getComputedStyle(one).filter.includes("brightness") || is_darkened(one.parentElement))
  return [...document.querySelectorAll("main *")]
    .filter(one => [...one.childNodes].some(node => node instanceof Text && node.data.trim()))
    .filter(one => !themed.includes(getComputedStyle(one).color) || is_darkened(one))
    .map(one => one.textContent)
})()"""


def set_theme(tab, theme):
    features = {"forced-colors": "active" if theme else "none", "prefers-color-scheme": theme or "light"}
    tab.call("Emulation.setEmulatedMedia", features=[{"name": name, "value": value} for name, value in features.items()])
    tab.run("0")


def measure(tab, name):
    tab.run(f"({MEASURE})('{name}', {json.dumps(tab.call('Page.captureScreenshot', optimizeForSpeed=True)['data'])})")


def expect_plans_to_stand_out(tab, theme, what):
    """Compares every pixel of the plans, down to the faintest that can be made out, with and without the theme."""
    for name, shown in [("plain", None), ("themed", theme)]:
        set_theme(tab, shown)
        measure(tab, name)
    drawn, fainter = tab.run("(all => [all.length, all.filter(at => themed[at] < plain[at]).length])([...plain.keys()].filter(at => plain[at] > 1.2))")
    assert drawn > 500 and fainter == 0, f"{what}, {fainter} of the plans' {drawn} pixels are fainter in the {theme} theme"


def expect_to_follow_themes(tab, what):
    for theme in ["light", "dark"]:
        if not tab.run("!!window.morning"):
            expect_plans_to_stand_out(tab, theme, what)
        set_theme(tab, theme)
        strays = tab.run(STRAY_WORDS)
        assert not strays, f"{what}, these don't follow the {theme} theme: {strays}"


with chromium.open_tab() as tab:
    tab.resize(1200, 700)
    tab.visit()
    store_earned(tab, ["note"])
    tab.visit()

    # A theme gives the buttons borders, which mustn't move the picture between two measurements.
    tab.run("document.querySelector('.picture').style.cssText = 'position: fixed; left: 20px; top: 280px; width: 600px; height: 400px'")
    expect_to_follow_themes(tab, "as the page opens")
    homes = tab.run("[...document.querySelectorAll('.homes button')].map(one => one.ariaLabel)")
    for label in [*homes, "The BURNT note", "Count the stairs", "Pace to the door", "Feel under the pillow"]:
        tab.click(label)
        if label == "Feel under the pillow":
            tab.wait_for("#morning")
        expect_to_follow_themes(tab, f"after {label!r}")
    tab.click("The album")
    expect_to_follow_themes(tab, "in the album")
