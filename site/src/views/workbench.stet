// The panel under the timeline. Its tabs keep the timeline in sight while anything is changed.
import widgets/tabs
import ./gap_chart { GapChart }
import ./race_setup { RaceSetup }
import ./stop_panel { StopPanel }
import ./tire_sets { TireSets }

table Tab | label: Str {
  stop    | "Pit stop"
  gaps    | "Gaps"
  tires   | "Tire sets"
  setup   | "Race setup"
}

pub view Workbench() {
  var open = Tab.stop

  <section class="panel workbench">
    <tabs.Tabs
      id="workbench"
      aria-label="Details"
      items={Tab.all}
      selected={@open}
      on.select={@open = value}
    >
      view label(tab) { {tab.label} }
    </tabs.Tabs>
    <tabs.Panel id="workbench" class="tab-panel">
      match @open {
        :stop => <StopPanel/>
        :gaps => <GapChart/>
        :tires => <TireSets/>
        :setup => <RaceSetup/>
      }
    </tabs.Panel>
  </section>
}
