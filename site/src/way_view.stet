// The button that finds the way back to the home that's held.
import ./homes { Home }
import ./tale

pub view WayThere(home: Home) {
  if tale.way_back is some(:by(_)) {
    <button
      class="way"
      aria-description="Leads to {home.title}, at {home.age}."
      on.click={tale.find_the_way()}
    >
      "Find the way there"
    </button>
  } else if tale.way_back == :closed {
    <small class="way">"No way there tonight"</small>
  }
}
