// The keepsakes that can go under the pillow, until the night's first reach.
import icons { Icon }
import ./inks { ink }
import ./passages { Passage }
import ./scrolling
import ./tale

pub view Offer() {
  <section
    class="passage"
    id={Passage.keepsakes.id()}
    aria-labelledby="keepsakes-title"
    tabindex="-1"
  >
    <h2 id="keepsakes-title">"Put a keepsake under the pillow"</h2>
    <div class="offer">
      for keepsake in tale.offered {
        is_chosen = tale.tonight.keepsake == keepsake
        <button
          aria-label={keepsake.title}
          aria-description={keepsake.directions()}
          aria-pressed={is_chosen}
          on.click={tale.choose(keepsake)}
        >
          <span style.color={ink(keepsake.destination)}>
            {keepsake.title}
            if is_chosen { <Icon name={icons.check}/> }
          </span>
          <small>{keepsake.directions()}</small>
        </button>
      }
    </div>
    <p class="aside">
      if tale.tonight.keepsake is some(chosen) {
        "{chosen.title} is under the pillow. Choose it again to take it out."
      } else {
        "With a keepsake you can call no name, but you can feel for it."
      }
    </p>
  </section>
}

// On a phone the offer is below the first passage, so this stays in view and leads to it.
pub view OfferButton() {
  fn turn_to_offer() {
    Window.focus(Passage.keepsakes.id())
    scrolling.turn_to(:keepsakes)
  }

  is_empty = tale.tonight.keepsake is none

  <button
    class="to-offer"
    aria-label={if is_empty { none } else { "Change keepsake" }}
    on.click={turn_to_offer()}
  >
    if is_empty { "Take a keepsake" } else { "Change" }
  </button>
}
