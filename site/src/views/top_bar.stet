import icons { Icon }
import ../commands
import ../editor

pub view TopBar() {
  <header>
    <h1>"Race Stint Editor"</h1>
    <p class="hint">"Kestrel pit wall · {editor.scenario.laps} laps"</p>
    <div class="row end">
      <button
        class="ghost icon"
        aria-label="Undo"
        data-tip="Undo"
        disabled={not editor.can_undo}
        on.click={editor.undo()}
      >
        <Icon name={icons.undo_2}/>
      </button>
      <button
        class="ghost icon"
        aria-label="Redo"
        data-tip="Redo"
        disabled={not editor.can_redo}
        on.click={editor.redo()}
      >
        <Icon name={icons.redo_2}/>
      </button>
      <button
        class="ghost icon"
        aria-label="How it works"
        data-tip="How it works"
        on.click={commands.open(:help)}
      >
        <Icon name={icons.circle_question_mark}/>
      </button>
      <button class="ghost" on.click={editor.start_over()}>"Start over"</button>
      <button class="primary" on.click={commands.open(:plan)}>
        <Icon name={icons.printer}/>"Print plan"
      </button>
    </div>
  </header>
}
