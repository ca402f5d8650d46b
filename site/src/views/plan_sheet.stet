// The printed plan: each of our cars' stints, and the gaps that are likely.
import icons { Icon }
import widgets/dialog
import ../editor
import ../rules/field { Car, our_team }
import ./car_plan { CarPlan }
import ./likely_result { LikelyResult }
import ./words

pub view PlanSheet(on.close) {
  <dialog.Dialog class="sheet light" aria-label="Race plan" on.close={on.close()}>
    <header>
      <h2>"{our_team.label} race plan"</h2>
      if editor.scenario.laps_run() > 0 { <b>"After lap {editor.scenario.laps_run()}"</b> }
      <button class="primary" autofocus on.click={Window.print()}>
        <Icon name={icons.printer}/>"Print"
      </button>
      <button on.click={on.close()}>"Close"</button>
    </header>
    <p class="assumptions">{assumptions()}</p>
    for car in Car.all.filter(it => it.is_ours()) key car { <CarPlan car={car}/> }
    <LikelyResult/>
  </dialog.Dialog>
}

fn assumptions() -> Text {
  conditions = editor.scenario.conditions
  caution = editor.scenario.caution.map(it => "a caution on {words.lap_range(it.first, it.last)}")
    else "no caution"
  stop = words.seconds(conditions.lane_loss + conditions.stop_time)
  "{editor.scenario.laps} laps, with {caution}. A stop under green costs {stop}, and passing takes {words.seconds(conditions.passing_margin)} a lap."
}
