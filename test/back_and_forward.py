#!/usr/bin/env -S python3 -B
"""Checks that Back and Forward lead to the tab's latest night. A page test's browser keeps no earlier visit alive."""
import time

from helpers import chromium
from helpers.albums import store_earned
from helpers.history import back_twice, come_again, go, leave, reload
from helpers.reading import standing, texts


def a_call_stays_used(tab):
    tab.click("Count the stairs")
    come_again(tab)
    tab.click("Call Mam")
    for step in [back_twice, reload]:
        step(tab)
        assert standing(tab) == [20, 43, 66], f"{standing(tab)} stand after {step.__name__}"
        assert texts(tab, "[id^=step-] h2") == ["Count the stairs", "Call Mam"]
        assert texts(tab, ".names button:enabled") == []


def pastimes_stay_spent(tab):
    tab.click("Count the stairs", "Pace to the door", "Call Anselm")
    tab.wait_for("#morning")
    come_again(tab)
    pastimes = ["Make a Roman", "Try Anselm’s loaf"]
    tab.click(*pastimes)
    back_twice(tab)
    assert texts(tab, "[id^=pastime-] h2") == pastimes
    assert texts(tab, ".pastimes button:enabled") == ["Sleep, and wake another night"]
    tab.click("The album")
    assert texts(tab, "#album summary") == pastimes


def a_new_night_replaces_the_old(tab):
    tab.click("Count the stairs")
    come_again(tab)
    tab.click("Start another night")
    tab.click("Pace to the door")
    back_twice(tab)
    assert standing(tab) == [7, 29, 43, 84] and texts(tab, "[id^=step-] h2") == ["Pace to the door"]
    tab.click("Feel for a switch")
    go(tab, 1)
    go(tab, 1)
    assert standing(tab) == [7, 84]


def a_night_that_has_not_changed_stays_as_it_was_left(tab):
    tab.resize(375, 553)
    tab.click("Count the stairs", "Pace to the door")
    tab.run("story.scrollTop = 20")
    come_again(tab)
    back_twice(tab)
    assert standing(tab) == [7, 43] and tab.run("story.scrollTop") == 20


def a_light_that_was_to_come_is_called_off(tab):
    tab.click("Count the stairs", "Pace to the door", "Call Anselm")
    come_again(tab)
    tab.click("Start another night")
    go(tab, -2)
    time.sleep(7)
    for _ in range(2):
        assert len(standing(tab)) == 6 and texts(tab, "#morning") == []
        reload(tab)


def a_night_that_the_later_visit_settled_has_its_light_in_three_seconds(tab):
    tab.click("Count the stairs", "Pace to the door")
    tab.run("""(() => {
      addEventListener("pageshow", () => window.back_at = performance.now(), { capture: true })
      new MutationObserver(() => window.morning && (window.light_at ??= performance.now())).observe(story, { childList: true })
    })()""")
    come_again(tab)
    tab.click("Call Anselm")
    back_twice(tab)
    assert texts(tab, "[role=status]") == ["Only one is left."]
    tab.wait_for("#morning")
    waited = tab.run("light_at - back_at") / 1000
    assert 2.9 < waited < 5, f"the light took {waited} seconds"  # A busy machine is late, but the other wait is six.
    assert texts(tab, "[role=status], .tally") == ["Larch Avenue. You are 43, with Anselm and Josie.", "1 of 6 mornings"]


def the_album_has_what_the_later_visit_found(tab):
    come_again(tab)
    tab.click("Count the stairs", "Pace to the door", "Feel for a switch")
    tab.wait_for("#morning")
    tab.click("Melt a hole in the frost with Col", "Start another night")
    back_twice(tab)
    assert texts(tab, ".tally, #keepsakes button span") == ["1 of 6 mornings", "Col’s penny"]
    tab.click("Remember Gasworks Terrace")
    assert texts(tab, ".way") == ["Find the way there"]


def a_keepsake_from_the_later_visit_is_still_carried(tab):
    come_again(tab)
    store_earned(tab, ["clip"])
    reload(tab)
    tab.click("A bicycle clip")
    tab.click("Feel under the pillow")
    back_twice(tab)
    assert standing(tab) == [29, 43, 66]


def a_duplicate_keeps_its_own_night(tab):
    for duplicate_after in [lambda: come_again(tab), lambda: go(tab, -2), lambda: go(tab, 2)]:
        duplicate_after()
        time.sleep(2)  # Nobody duplicates a tab in the instant that they get there.
        twin = tab.duplicate()
        twin.click("Count the stairs")
        reload(twin)
        assert standing(twin) == [7, 20, 43, 66]
        tab.call("Page.bringToFront")
        assert len(standing(tab)) == 6
    back_twice(tab)
    assert len(standing(tab)) == 6


def a_duplicate_made_at_another_site_goes_its_own_way(tab):
    tab.click("Count the stairs")
    leave(tab)
    twin = tab.duplicate()
    go(tab, -1)
    tab.click("Pace to the door")
    leave(tab)
    twin.click("Call Mam")
    come_again(twin)
    go(tab, -1)
    assert standing(tab) == [7, 43] and standing(twin) == [20, 43, 66]


def a_tab_that_is_only_played_and_closed_leaves_no_night_behind(tab):
    twin = tab.duplicate()
    twin.click("Count the stairs")
    twin.call("Page.close")
    time.sleep(1)
    assert tab.run("localStorage.length") == 0


def a_locker_that_is_first_filled_late_is_still_the_tabs_own(tab):
    """In a jump straight from one visit to another, the first may fill it after the second has looked."""
    tab.click("Count the stairs")
    tab.call("Page.addScriptToEvaluateOnNewDocument", source="window.locker_key = sessionStorage.locker")
    reload(tab)
    tab.run("localStorage.setItem(locker_key, sessionStorage.night)")
    tab.click("Call Mam")
    assert tab.run("({ ...localStorage })") == tab.run("({ [locker_key]: sessionStorage.night })"), "a locker has an older night"


def a_visit_that_leaves_late_does_not_write_over_the_next(tab):
    """In such a jump, the second may even have saved a press, which the first hasn't heard of as it leaves."""
    tab.click("Count the stairs")
    come_again(tab)
    tab.run("""(() => {
      const [key] = Object.keys(localStorage), older = localStorage[key], plain = Storage.prototype.getItem
      localStorage[key] = older.replace("}]", '},{"call":"mam"}]')
      Storage.prototype.getItem = function (name) { return name == key ? older : plain.call(this, name) }
    })()""")
    back_twice(tab)
    assert standing(tab) == [20, 43, 66]


def a_night_that_cannot_be_saved_never_goes_back(tab):
    for area in ["localStorage", "sessionStorage"]:
        tab.visit()
        tab.click("Count the stairs")
        come_again(tab)
        tab.run(f"""(plain => Storage.prototype.setItem = function (...what) {{
          if (this == {area}) throw new DOMException("", "QuotaExceededError")
          plain.apply(this, what)
        }})(Storage.prototype.setItem)""")
        tab.click("Call Mam")
        back_twice(tab)
        assert len(standing(tab)) == 6, f"{standing(tab)} stand when {area} is full"


for case in [
    a_call_stays_used,
    pastimes_stay_spent,
    a_new_night_replaces_the_old,
    a_night_that_has_not_changed_stays_as_it_was_left,
    a_light_that_was_to_come_is_called_off,
    a_night_that_the_later_visit_settled_has_its_light_in_three_seconds,
    the_album_has_what_the_later_visit_found,
    a_keepsake_from_the_later_visit_is_still_carried,
    a_duplicate_keeps_its_own_night,
    a_duplicate_made_at_another_site_goes_its_own_way,
    a_tab_that_is_only_played_and_closed_leaves_no_night_behind,
    a_locker_that_is_first_filled_late_is_still_the_tabs_own,
    a_visit_that_leaves_late_does_not_write_over_the_next,
    a_night_that_cannot_be_saved_never_goes_back,
]:
    with chromium.open_tab() as tab:
        tab.visit()
        case(tab)
