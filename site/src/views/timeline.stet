// The race from left to right, with a row of stints for each car.
import ../editor
import ../rules/field { Car }
import ./car_row { CarRow }
import ./caution_row { CautionRow, CautionShade }
import ./laps_run { GapFields, LapsRun, RunShade }
import ./scrubber { Playhead, Scrubber }

pub view Timeline() {
  <section class="panel timeline" aria-label="Timeline">
    <header>
      <h2>"Stints"</h2>
      <LapsRun/>
      <p class="hint">
        "Click a stint to split it with a pit stop. Drag a stop or the caution to move it, and the ruler to scrub."
      </p>
      <p class="hint key">"Held up"</p>
    </header>
    <div class="rows">
      <div class="timeline-row">
        <span class="hint headings">
          <span>"Lap"</span>
          if editor.scenario.laps_run() > 0 { <span>"Gap, s"</span> }
        </span>
        <Scrubber/>
        <span class="hint finish-heading">
          <span class="wide-only">"At the flag"</span><span class="narrow-only">"Flag"</span>
        </span>
      </div>
      <CautionRow/>
      <div class="cars">
        <div class="over-laps"><CautionShade/><RunShade/></div>
        <GapFields/>
        for car in Car.all key car { <CarRow car={car}/> }
      </div>
      <div class="over-laps under-ruler"><Playhead/></div>
    </div>
  </section>
}
