import ./album
import ./bookmark
import ./homes_view { Homes }
import ./light  // Its task starts with the page.
import ./morning_view { MorningSoFar, Pastimes, SleepButton }
import ./night_view { NightSoFar, Reaches }
import ./picture_view { Picture }
import ./returning
import ./sitting
import ./tale
import ./telling
import ./tools_view { StartOverButton, Tools }
import ./upgrade  // Its task starts with the page.

// An eliminated home can only come back with a new night, and only these two buttons start one.
claim never uses bookmark.start_over except [tale.sleep_again]
claim never uses tale.sleep_again except [StartOverButton, SleepButton]

// The story is read back only when the browser shows a visit again.
claim never uses bookmark.catch_up except [returning.come_back]
claim never uses returning.come_back except [returning.hear_of_coming_back]

live whereabouts = match tale.today {
  some(today) => "{today.home.title}. You are {today.home.age}, with {today.home.company}."
  none => telling.remaining(tale.tonight.possible.size)
}

view Page() {
  <main class={if tale.today is none { "dark" } else { "light" }}>
    <section class="stage" aria-label="The homes">
      <header>
        <hgroup>
          <h1>"Which House Is This"</h1>
          <p role="status">{@whereabouts}</p>
        </hgroup>
        if not album.found.is_empty() { <p class="tally">"{album.found.size} of 6 mornings"</p> }
        <Tools/>
      </header>
      <Picture key={sitting.number}/>
      <Homes/>
    </section>
    <section class="tale" aria-label="The tale">
      <div id="story" role="log" aria-label="What has happened" tabindex="0">
        <NightSoFar/>
        if tale.today is some(today) { <MorningSoFar today={today}/> }
      </div>
      <div id="choices" tabindex="-1">
        if tale.today is some(today) { <Pastimes today={today}/> } else { <Reaches/> }
      </div>
    </section>
  </main>
}
