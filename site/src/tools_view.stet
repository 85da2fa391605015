// The small buttons beside the title, and the page of help.
import icons { Icon }
import widgets/dialog
import widgets/tooltips
import ./album_view { AlbumDialog }
import ./chimes
import ./tale

pub view Tools() {
  var shows_album = false
  var shows_help = false

  fn toggle_chimes() {
    chimes.toggle()
    chimes.ring(tale.tonight.possible)
  }

  <div class="tools">
    <button
      class="ghost icon"
      aria-label="Chimes"
      data-tip="Chimes"
      aria-pressed={chimes.is_on}
      on.click={toggle_chimes()}
    >
      <Icon name={if chimes.is_on { icons.volume_2 } else { icons.volume_x }}/>
    </button>
    <StartOverButton/>
    <button
      class="ghost icon"
      aria-label="The album"
      data-tip="The album"
      on.click={@shows_album = true}
    >
      <Icon name={icons.book_open}/>
    </button>
    <button
      class="ghost icon"
      aria-label="How the dark answers"
      data-tip="How the dark answers"
      on.click={@shows_help = true}
    >
      <Icon name={icons.circle_question_mark}/>
    </button>
  </div>
  <tooltips.Tooltips/>
  if @shows_album { <AlbumDialog on.close={@shows_album = false}/> }
  if @shows_help { <Help on.close={@shows_help = false}/> }
}

pub view StartOverButton() {
  <button
    class="ghost icon"
    aria-label="Start another night"
    data-tip="Start another night"
    disabled={tale.tonight.steps.is_empty()}
    on.click={tale.sleep_again()}
  >
    <Icon name={icons.rotate_ccw}/>
  </button>
}

view Help(on.close) {
  <dialog.Dialog aria-labelledby="help-title" on.close={on.close()}>
    // With the focus on Close, a short window would open the help at its end.
    <h2 id="help-title" tabindex="-1" autofocus>"How the dark answers"</h2>
    <p>
      "No home has been picked for you. Whatever you reach for, you get the answer that is true of the most homes still standing. The others are gone for the night."
    </p>
    <p>"In a tie, a voice beats silence. Otherwise the earliest home has its way."</p>
    <p id="aiming">
      "So to wake in one home, hold it in mind, and reach for something it has that is in more than half of the homes still standing. Save your one call until two are left. If yours is the earlier, feel for anything. If it is the later, call someone who lived there and not in the other."
    </p>
    <p>
      "Once you have found a home’s morning, you need not work it out again. Hold it and press “Find the way there”, and the rest of the night’s reaches are made for you. If you have used your call, there may be no way left. A keepsake has to be carried by hand, so a night with one has no such button."
    </p>
    <h3>"Keepsakes"</h3>
    <p>
      "One pastime in each home earns a keepsake, for somebody in another. The album says which. Before a night’s first reach you can put one under the pillow, change it or take it out."
    </p>
    <p>
      "With a keepsake you can call no name. You can feel under the pillow instead, and the homes it lies in answer that it is there. As ever, you get the answer that keeps the most homes. In a tie, it is there."
    </p>
    <p>
      "So feel for it when it lies in at least half of the homes still standing, but not in all of them, for then it is too late. Find it, and wake in the home it is for, and giving it can be one of the morning’s two pastimes. You are told as soon as it cannot get there tonight, and it is never used up."
    </p>
    <footer><button on.click={on.close()}>"Close"</button></footer>
  </dialog.Dialog>
}
