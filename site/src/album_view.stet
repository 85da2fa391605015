// The album: what has been had in each home, to read again.
import icons { Icon }
import widgets/dialog
import ./album
import ./homes { Home }
import ./inks { ink }
import ./keepsakes { earned_by }
import ./morning { Pastime }
import ./morning_prose

pub view AlbumDialog(on.close) {
  <dialog.Dialog id="album" aria-labelledby="album-title" on.close={on.close()}>
    <div class="top">
      <h2 id="album-title">"The album"</h2>
      <button on.click={on.close()}>"Close"</button>
    </div>
    for home in Home.all {
      <section id="album-{home.name}">
        <h3 class="inked" style.color={ink(home)}>
          "{home.title}, at {home.age} "
          <small>
            if album.found.has(home) { "Found" } else { "Not found yet" }
          </small>
        </h3>
        <ul>
          for pastime in Pastime.all {
            <li><Entry home={home} pastime={pastime}/></li>
          }
        </ul>
      </section>
    }
  </dialog.Dialog>
}

view Entry(home: Home, pastime: Pastime) {
  keepsake = earned_by(home, pastime)

  if album.has_had(home, pastime) {
    <details>
      <summary aria-description="You have had this.">
        {morning_prose.invitation(home, pastime)}
        <Icon name={icons.check}/>
      </summary>
      <p>{morning_prose.passage(home, pastime)}</p>
    </details>
    if keepsake is some(earned) {
      <small>"{earned.title} is yours. {earned.directions()}"</small>
    }
  } else {
    <span class="unhad">
      {morning_prose.invitation(home, pastime)} " " <small>"Not yet"</small>
    </span>
    if keepsake is some(unearned) { <small>"{unearned.title} is to be had here."</small> }
  }
}
