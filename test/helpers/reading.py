"""Reads back what the page shows."""
import json


def texts(tab, selector):
    return tab.read(f"[...document.querySelectorAll({json.dumps(selector)})].map(one => one.textContent)")


def standing(tab):
    return [int(age) for age in texts(tab, ".homes li:not(.erased) .age")]
