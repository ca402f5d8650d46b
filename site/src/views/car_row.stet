// One car's row of the timeline.
import ../drags
import ../editor
import ../focus
import ../preview
import ../rules/field { Car }
import ../rules/plan { Stint }
import ../selection
import ../sliding
import ./axis
import ./words

pub view CarRow(car: Car) {
  <div
    class="timeline-row car"
    class.ours={car.is_ours()}
    class.selected={selection.car == car}
    id="row-{car.name}"
    role="group"
    aria-label={car.driver}
    data-team={car.team.name}
  >
    <button
      class="plain name"
      aria-pressed={selection.car == car}
      on.click={selection.select_car(car)}
    >
      <span class="wide-only">{car.driver}</span>
      <span class="narrow-only">{car.code}</span>
    </button>
    <div class="lane">
      <div
        class="stints"
        role="presentation"
        on.pointermove={
          // A dragged handle passes over the stints, and the preview has to stay on its stop.
          if not event.touch and not drags.is_held(:handle) {
            preview.point_at((car, axis.stop_lap(event)))
          }
        }
        on.pointerleave={preview.point_at(none)}
        on.click={split(car, clicked_lap(car, event))}
      >
        for at, stint in editor.scenario.stints(car) key at { <StintBar car={car} stint={stint}/> }
        for lap in held_laps(car) {
          <div
            class="held"
            style.left="{axis.percent(lap - 1)}%"
            style.width="{axis.percent(1)}%"
          ></div>
        }
      </div>
      for at, lap in editor.scenario.stops(car) key at { <StopHandle car={car} lap={lap}/> }
      if preview.is_split and preview.outlook is some(outlook) and outlook.car == car {
        <div
          class="cut"
          class.late={outlook.lap * 4 > editor.scenario.laps * 3}
          style.left="{axis.percent(outlook.lap)}%"
        >
          <span>
            "Pit on lap {outlook.lap}: rejoins P{outlook.position}, finishes P{preview.race.finish(car)}"
          </span>
        </div>
      }
    </div>
    <Finish car={car}/>
  </div>
}

// A click's place is rounded to a whole pixel, which may be in the lap before the previewed one.
fn clicked_lap(car: Car, event: PointerEvent) -> Int {
  if not event.touch
      and preview.is_split
      and preview.stop is some((previewed, lap))
      and previewed == car {
    return lap
  }

  axis.stop_lap(event)
}

// The new stop gets the focus, so that the keys can move it straight away.
fn split(car: Car, lap: Int) {
  selection.stop_on(car, lap)
  if editor.scenario.stops(car).has(lap) { Window.focus(focus.id(:handle, car, lap)) }
}

// Marking every car would clutter the timeline.
fn held_laps(car: Car) -> List<Int> {
  if not car.is_ours() and car != selection.car { return [] }
  laps =
    List.filled_by(editor.race.laps() - editor.race.laps_run(), at => editor.race.first_lap() + at)
  laps.filter(
    lap => editor.race.lap(car, lap).held_by is not none and not editor.scenario.is_caution(lap)
  )
}

// A bar darkens as its set wears, so a reused set begins as dark as it was left.
view StintBar(car: Car, stint: Stint) {
  live age = editor.scenario.tire_age(car, stint.first)
  live wear_rate = editor.scenario.rubber(car.team, stint.set).wear_rate

  <div
    class="stint"
    data-compound={stint.set.compound.name}
    style.left="{axis.percent(stint.first - 1)}%"
    style.width="{axis.percent(stint.laps())}%"
    style.--worn-from="{shade(@age * @wear_rate)}%"
    style.--worn-to="{shade((@age + stint.laps()) * @wear_rate)}%"
  >
    <b>{stint.set.label}</b>
    <span>" {stint.laps().with_noun("lap", "laps")}"</span>
    if @age > 0 { <i>" · {@age} old"</i> }
  </div>
}

// How dark to draw a set that has lost this many milliseconds a lap, as a percentage.
fn shade(wear: Int) -> Int { min(wear / 45, 55) }

view StopHandle(car: Car, lap: Int) {
  <button
    id={focus.id(:handle, car, lap)}
    class="plain stop"
    class.selected={selection.car == car and selection.stop == lap}
    aria-label="{car.driver}'s stop on lap {lap}"
    style.left="{axis.percent(lap)}%"
    on.click={selection.select_stop(car, lap)}
    on.pointerdown={
      // Selecting the stop may take a field away, so that waits for the click or the drag. By then
      // the field has lost the focus, and handed in its entry.
      Window.focus(focus.id(:handle, car, lap))
      sliding.grab(:stop(car, lap), event)
    }
    on.keydown={sliding.press_key(:stop(car, lap), event)}
  >
    {lap}
  </button>
}

view Finish(car: Car) {
  live position = editor.race.finish(car)
  live gap = editor.race.gap_to_leader(car, editor.race.laps())

  <span class="finish">
    <b>"P{@position} "</b>
    <span>
      if @position == 1 { "wins" } else { {words.signed(@gap)} }
    </span>
  </span>
}
