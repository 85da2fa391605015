"""Follows the story as it scrolls, for the scripts that turn motion on."""

# Gives how far the story is scrolled, once that has stayed the same for twelve frames.
REST = """new Promise(done => {
  let at, frames = 0
  const look = () => {
    frames = story.scrollTop == at ? frames + 1 : 0
    at = story.scrollTop
    frames < 12 ? requestAnimationFrame(look) : done(at)
  }
  look()
})"""


def set_motion(tab, is_on):
    tab.call("Emulation.setEmulatedMedia", features=[{"name": "prefers-reduced-motion", "value": "no-preference" if is_on else "reduce"}])
