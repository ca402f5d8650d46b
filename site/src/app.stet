// A pit wall's editor for race strategy. rules/ has the model, views/ draws it, and the files
// beside this one hold the page's state.
import ./editor
import ./views/timeline { Timeline }

view Page() {
  <div class="app dark">
    <header class="top">
      <h1>"Race Stint Editor"</h1>
      <p class="hint">"Kestrel pit wall · {editor.scenario.laps} laps"</p>
    </header>
    <main>
      <Timeline/>
    </main>
  </div>
}
