// The field on the circuit, with the controls that play the race.
import icons { Icon }
import ../editor
import ../playback { Speed }
import ../rules/replay { Place }
import ../selection
import ./scrubber { ScrubSlider }
import ./track

pub view Circuit() {
  live is_caution = not playback.is_finished and editor.scenario.is_caution(playback.lap)

  <section class="panel circuit" class.caution={@is_caution} aria-label="Circuit">
    <header>
      <p class="lap">"Lap " <b>{playback.lap}</b> " of {editor.scenario.laps}"</p>
      <span class="flag" class.finished={playback.is_finished}>
        if playback.is_finished { "Finish" } else if @is_caution { "Caution" } else { "Green" }
      </span>
    </header>
    <svg viewBox="-10 0 346 234" role="img" aria-label="The cars on the circuit">
      <polyline class="pit-lane" points={track.pit_lane_points}/>
      <polygon class="edge" points={track.circuit_points}/>
      <polygon class="tarmac" points={track.circuit_points}/>
      <path class="line" d="M164 198v14M166 200v12"/>
      <text class="pits" x="165" y="178">"PITS"</text>
      if @is_caution { <SafetyCar/> }
      for place in playback.places.sorted_by(it => is_named(it)) { <Dot place={place}/> }
    </svg>
    <ScrubSlider class="near-scrubber" aria-label="Move the field"/>
    <Controls/>
  </section>
}

// There's only room to name a few cars, and those are drawn on top.
fn is_named(place: Place) -> Bool { place.car.is_ours() or place.car == selection.car }

view Dot(place: Place) {
  // Teammates keep to opposite sides, so that neither hides the other.
  live side = if place.car.seat == :first { -1.0 } else { 1.0 }
  live inward = if place.is_in_pits { track.pit_lane_offset(place.distance) } else { 2.5 * @side }
  live at = track.point(place.distance, inward: @inward)
  live label = track.point(place.distance, inward: @inward + 17.0 * @side)

  <g
    class="dot"
    class.named={is_named(place)}
    id="dot-{place.car.name}"
    data-team={place.car.team.name}
  >
    <circle cx={@at.x} cy={@at.y} r={if is_named(place) { 5.5 } else { 4.2 }}/>
    if is_named(place) {
      <text x={@label.x} y={@label.y}>{place.car.code}</text>
    }
  </g>
}

view SafetyCar() {
  live at = track.point(playback.playhead + 0.016)

  <g class="safety-car">
    <rect x={@at.x - 8.0} y={@at.y - 5.5} width="16" height="11" rx="3"/>
    <text x={@at.x} y={@at.y}>"SC"</text>
  </g>
}

view Controls() {
  <div class="controls">
    <button
      class="ghost icon"
      aria-label="Previous lap"
      data-tip="Previous lap"
      on.click={playback.previous_lap()}
    >
      <Icon name={icons.skip_back}/>
    </button>
    <button class="play" on.click={playback.toggle()}>
      if playback.is_playing {
        <Icon name={icons.pause}/>"Pause"
      } else {
        <Icon name={icons.play}/>"Play"
      }
    </button>
    <button
      class="ghost icon"
      aria-label="Next lap"
      data-tip="Next lap"
      on.click={playback.next_lap()}
    >
      <Icon name={icons.skip_forward}/>
    </button>
    <div class="segmented" role="group" aria-label="Speed">
      for speed in Speed.all key speed {
        <button
          class="small"
          aria-pressed={playback.speed == speed}
          on.click={playback.set_speed(speed)}
        >
          {speed.label}
        </button>
      }
    </div>
  </div>
}
