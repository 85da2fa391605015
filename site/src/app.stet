import ./homes_view { Homes }
import ./night_view { NightSoFar, Reaches }
import ./picture_view { Picture }
import ./tale
import ./telling

view Page() {
  <main class="dark">
    <section class="stage" aria-label="The homes">
      <header>
        <h1>"Which House Is This"</h1>
        <p role="status">{telling.remaining(tale.tonight.possible.size)}</p>
      </header>
      <Picture/>
      <Homes/>
    </section>
    <section class="tale" aria-label="The tale">
      <div id="story" role="log" aria-label="What has happened" tabindex="0"><NightSoFar/></div>
      <div id="choices" tabindex="-1"><Reaches/></div>
    </section>
  </main>
}
