"""Fills the album. The page sees what's stored here from its next visit on."""
import json

HOMES = ["terrace", "bakery", "boat", "avenue", "cottage", "annex"]

# The home and the pastime that earn each keepsake, written by hand.
EARNING = {
    "penny": ("terrace", "lingering"),
    "note": ("bakery", "breakfast"),
    "feather": ("boat", "outdoors"),
    "clip": ("avenue", "outdoors"),
    "salt": ("cottage", "breakfast"),
    "comb": ("annex", "breakfast"),
}


def store(tab, key, value):
    tab.run(f"localStorage.setItem({key!r}, {json.dumps(json.dumps(value))})")


def store_found(tab, homes):
    store(tab, "mornings", {"mornings": homes})


def store_earned(tab, keepsakes):
    earning = [EARNING[keepsake] for keepsake in keepsakes]
    store(tab, "pastimes", {"had": [{"home": home, "pastime": pastime} for home, pastime in earning]})


def store_full_album(tab):
    store_found(tab, HOMES)
    store_earned(tab, EARNING)
