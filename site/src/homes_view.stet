// The six homes in a row, as a key to the plans.
import icons { Icon }
import ./album
import ./homes { Home }
import ./inks { ink }
import ./tale

pub view Homes() {
  <ul class="homes" aria-label="Your six homes">
    for home in Home.all {
      is_erased = not tale.tonight.possible.has(home)
      is_found = album.found.has(home)
      <li class="inked" style.color={ink(home)} class.erased={is_erased} class.found={is_found}>
        <button
          class="plain"
          aria-label={if is_erased { "{home.title}, ruled out" } else { "Remember {home.title}" }}
          aria-description="Age {home.age}, with {home.company}.{if is_found { " You have had this morning." } else { "" }}"
          aria-pressed={tale.held == home}
          disabled={is_erased or tale.today is not none}
          on.click={tale.hold(home)}
        >
          <span class="when">
            <small>"age"</small>
            <span class="age">"{home.age}"</span>
            if is_found { <Icon name={icons.sun}/> }
          </span>
          <span class="title">{home.title}</span>
          <span class="company">{home.company}</span>
        </button>
      </li>
    }
  </ul>
}
