// The six homes in a row, as a key to the plans.
import ./homes { Home }
import ./inks { ink }
import ./tale

pub view Homes() {
  <ul class="homes" aria-label="Your six homes">
    for home in Home.all {
      is_erased = not tale.tonight.possible.has(home)
      <li class="inked" style.color={ink(home)} class.erased={is_erased}>
        <button
          class="plain"
          aria-label={if is_erased { "{home.title}, ruled out" } else { "Remember {home.title}" }}
          aria-pressed={tale.held == home}
          disabled={is_erased or tale.today is not none}
          on.click={tale.hold(home)}
        >
          <span><small>"age "</small><span class="age">"{home.age}"</span></span>
          <span class="title">{home.title}</span>
          <span class="company">{home.company}</span>
        </button>
      </li>
    }
  </ul>
}
