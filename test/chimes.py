#!/usr/bin/env -S python3 -B
"""Listens to the chimes, by having the page play them into a recording."""
from helpers import chromium
from helpers.albums import store_full_album

# The recording's clock only moves in `listen`, which returns the loudest sample of the next so many
# seconds. So the result doesn't depend on how fast this machine is.
RECORDER = """
window.AudioContext = function () {
  const context = new OfflineAudioContext(1, 30 * 32768, 32768)
  const ear = new AnalyserNode(context, { fftSize: 8192 })  // This holds a quarter of a second.
  Object.defineProperty(context, "destination", { value: ear.connect(context.destination) && ear })
  let now = 0
  window.listen = async seconds => {
    let loudest = 0
    for (const end = now + seconds; now < end; now += 0.25) {
      const paused = context.suspend(now + 0.25)
      if (now == 0) context.startRendering(); else context.resume()
      await paused
      const samples = new Float32Array(ear.fftSize)
      ear.getFloatTimeDomainData(samples)
      loudest = Math.max(loudest, ...samples.map(Math.abs))
    }
    return loudest
  }
  return context
}

window.notes = []
const start = OscillatorNode.prototype.start
OscillatorNode.prototype.start = function (at) {
  notes.push(Math.round(this.frequency.value))
  start.call(this, at)
}
"""

AUDIBLE, SILENT = 0.03, 0.0001


def expect_sound(tab, what):
    loudest = tab.run("listen(0.25)")
    assert AUDIBLE < loudest < 1, f"{what} reached a level of {loudest}"


def expect_silence_when_turned_off(tab, what):
    tab.click("Chimes")
    tab.run("listen(0.25)")  # They may fade for this long.
    loudest = tab.run("listen(5)")
    assert loudest < SILENT, f"{what} went on at a level of {loudest} after the chimes were turned off"


def dare(tab):
    tab.click("Count the stairs")


def bring_the_light(tab):
    tab.click("Count the stairs", "Pace to the door", "Feel for a switch")
    tab.wait_for("#morning")


def turn_on_again(tab):
    tab.click("Chimes")
    tab.click("Chimes")


with chromium.open_tab() as tab:
    tab.call("Page.addScriptToEvaluateOnNewDocument", source=RECORDER)
    tab.visit()
    tab.click("Chimes")
    expect_sound(tab, "the first chord")
    expect_silence_when_turned_off(tab, "the first chord")

    # Each thing that rings ends on its own chord, in hertz, which is heard and can be cut off.
    for ring, chord in [
        (dare, [659, 494, 370, 294]),
        (bring_the_light, [330, 494, 659, 824, 989, 1319]),
        (turn_on_again, [659, 494, 440, 370, 294, 220]),
    ]:
        tab.visit()
        tab.click("Chimes")
        tab.run("listen(5)")
        ring(tab)
        notes = tab.run("notes")
        assert notes[-len(chord):] == chord, f"{ring.__name__} played {notes}"
        expect_sound(tab, ring.__name__)
        expect_silence_when_turned_off(tab, ring.__name__)

    bring_the_light(tab)
    assert tab.run("listen(1)") < SILENT, "a night was heard with the chimes off"

    # The way back makes three reaches, and only the last of them rings.
    store_full_album(tab)
    tab.visit()
    tab.click("Chimes", "Remember Shingle End")
    tab.run("notes = []")
    tab.click("Find the way there")
    assert tab.run("notes.splice(0)") == [294]
    tab.wait_for("#morning")
    assert tab.run("notes") == [147, 220, 294, 367, 440, 587]
