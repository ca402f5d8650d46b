// The selected car's stints, and all about the stop that's being previewed.
import ../preview
import ../selection
import ./comparison { Comparison }
import ./rejoin_preview { RejoinPreview }
import ./stint_list { StintList }

pub view StopPanel() {
  <StintList car={selection.car}/>
  <div class="stop-panel">
    if preview.outlook is some(outlook) {
      <RejoinPreview outlook={outlook}/>
      <Comparison car={outlook.car} stop={outlook.lap}/>
    } else if selection.stop is some(lap) {
      <p class="no-stop">"{selection.car.driver}'s stop on lap {lap} has been made."</p>
    } else {
      <p class="no-stop">
        "{selection.car.driver} runs to the flag without a stop. Point at the stint to try one."
      </p>
    }
  </div>
}
