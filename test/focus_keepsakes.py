#!/usr/bin/env -S python3 -B
"""Checks that the focus can be seen on the keepsakes, the pillow, the gift and the album."""
import json

import chromium
from stops import expect_every_stop_to_show, press_tab

with chromium.open_tab() as tab:
    tab.visit()
    tab.call("Emulation.setDeviceMetricsOverride", width=375, height=553, deviceScaleFactor=1, mobile=False)
    earning = [("terrace", "lingering"), ("bakery", "breakfast"), ("boat", "outdoors")]
    had = json.dumps({"had": [{"home": home, "pastime": pastime} for home, pastime in earning]})
    tab.run(f"localStorage.setItem('pastimes', {json.dumps(had)})")
    tab.visit()
    press_tab(tab)
    tab.click("The BURNT note")
    expect_every_stop_to_show(tab)

    for label in ["Count the stairs", "Pace to the door", "Feel under the pillow"]:
        tab.click(label)
    tab.wait_for(".with-gift")
    expect_every_stop_to_show(tab)
    tab.click("The album")
    expect_every_stop_to_show(tab, within="#album")
