// The race from left to right, with a row of stints for each car.
import ../editor
import ../rules/field { Car }
import ./axis
import ./car_row { CarRow }

pub view Timeline() {
  <section class="panel timeline" aria-label="Timeline">
    <header>
      <h2>"Stints"</h2>
      <p class="hint">"Click a stint to split it with a pit stop."</p>
    </header>
    <div class="rows">
      <div class="timeline-row">
        <span class="hint">"Lap"</span>
        <div class="ruler" style.--laps={editor.scenario.laps}>
          for lap in axis.numbered_laps() { <span style.left="{axis.percent(lap)}%">{lap}</span> }
        </div>
        <span class="hint finish-heading">"At the flag"</span>
      </div>
      for car in Car.all key car { <CarRow car={car}/> }
    </div>
  </section>
}
