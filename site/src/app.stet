// A pit wall's editor for race strategy. rules/ has the model, views/ draws it, and the files
// beside this one hold the page's state.
import widgets/toasts
import widgets/tooltips
import ./commands
import ./editor
import ./views/circuit { Circuit }
import ./views/help { Help }
import ./views/plan_sheet { PlanSheet }
import ./views/running_order { RunningOrder }
import ./views/timeline { Timeline }
import ./views/top_bar { TopBar }
import ./views/workbench { Workbench }

view Page() {
  <div class="app dark" on.keydown={commands.press(event)}>
    <TopBar/>
    <main class.under-way={editor.scenario.laps_run() > 0}>
      <Timeline/>
      <Workbench/>
      <Circuit/>
      <RunningOrder/>
    </main>
    if commands.dialog == :plan { <PlanSheet on.close={commands.close()}/> }
    if commands.dialog == :help { <Help on.close={commands.close()}/> }
    <toasts.ToastList/>
    <tooltips.Tooltips/>
  </div>
}
