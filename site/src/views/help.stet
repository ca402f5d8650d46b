import widgets/dialog
import widgets/shortcuts
import ../commands
import ../rules/cheap_stops
import ../rules/traffic
import ./words

pub view Help(on.close) {
  <dialog.Dialog class="help" aria-label="How it works" on.close={on.close()}>
    // The dialog scrolls to whatever has the focus, so Close is at the top.
    <header>
      <h2>"How it works"</h2>
      <button autofocus on.click={on.close()}>"Close"</button>
    </header>
    <div class="sides">
      <ul>
        <li>
          "A lap takes the car's pace, plus its set's pace, plus the set's wear for each lap that it has done."
        </li>
        <li>
          "A car without the advantage to pass is held "
          {words.seconds(traffic.following_gap)}
          " behind. Lapped cars give way."
        </li>
        <li>
          "Under caution nobody passes, the field closes up, and the pit lane costs half as much."
        </li>
        <li>
          "Teammates share eight sets. A set keeps its wear, and needs a lap in the garage between cars."
        </li>
        <li>"They share one box too, so the second to arrive waits for the first."</li>
        <li>
          "On a stop or the caution, the arrow keys move it and Delete removes it. Enter selects a stop, and Escape cancels a drag."
        </li>
      </ul>
      <shortcuts.Sheet commands={commands.all}/>
    </div>
    <h3>"Once the race is under way"</h3>
    <ul>
      <li>
        "Set Laps run to the laps that are over, with any stop at the end of the last. They're shaded, and scrubbing and Play begin there. The printed plan marks their finished stints Run."
      </li>
      <li>
        "Each new lap gets the forecast's gaps. Type the real ones over them, in plain seconds from 0 to 999, so 65.2 and not 1:05.2. The smallest leads, and the forecast goes on from there."
      </li>
      <li>
        "The grid, the stops that are made and the sets that are fitted can't change. To correct them, or an earlier gap, lower Laps run, which forgets the later laps' gaps."
      </li>
      <li>
        "Pace, tire figures, race conditions and the caution affect only the laps to come, so a finished caution can be dragged forward. A stop that's been made holds nobody up."
      </li>
    </ul>
    <h3>"Pit under caution"</h3>
    <ul>
      <li>
        "The button by the caution brings in every car that's due, ours and rivals alike. The pit lap is the caution's first lap that has yet to be run. A car is due if it has no stop under the caution, and its first stop after it is at most {cheap_stops.due_within} laps after the pit lap."
      </li>
      <li>
        "Only that stop moves, and it's for the same set. A car stays out if its teammate still needs that set."
      </li>
      <li>"One Undo puts them all back. The stops don't follow the caution if you move it."</li>
    </ul>
  </dialog.Dialog>
}
