"""Follows the story as it scrolls, for the scripts that turn motion on."""

# The story is at rest once it has stayed in one place for twelve frames.
REST = """new Promise(done => {
  let at, frames = 0
  const look = () => {
    frames = story.scrollTop == at ? frames + 1 : 0
    at = story.scrollTop
    frames < 12 ? requestAnimationFrame(look) : done(at)
  }
  look()
})"""


def come_to_rest(tab):
    """Waits until the story has stopped scrolling, and gives how far it's scrolled."""
    return tab.run(REST)


def set_motion(tab, is_on):
    tab.call("Emulation.setEmulatedMedia", features=[{"name": "prefers-reduced-motion", "value": "no-preference" if is_on else "reduce"}])
