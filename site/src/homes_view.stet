// The six homes in a row, as a key to the plans.
import ./homes { Home }
import ./inks { ink }
import ./tale

pub view Homes() {
  <ul class="homes" aria-label="Your six homes">
    for home in Home.all {
      is_erased = not tale.tonight.possible.has(home)
      <li style.color={ink(home)} class.erased={is_erased}>
        <span class="age">"{home.age}"</span>
        <span class="title">{home.title}</span>
        if is_erased { <span class="sr-only">"Ruled out"</span> }
      </li>
    }
  </ul>
}
