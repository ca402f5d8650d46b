// A pit wall's editor for race strategy. rules/ has the model, views/ draws it, and the files
// beside this one hold the page's state.
import widgets/toasts
import widgets/tooltips
import ./views/circuit { Circuit }
import ./views/plan_sheet { PlanSheet }
import ./views/running_order { RunningOrder }
import ./views/timeline { Timeline }
import ./views/top_bar { TopBar }
import ./views/workbench { Workbench }

view Page() {
  var shows_plan = false

  <div class="app dark">
    <TopBar on.print={@shows_plan = true}/>
    <main>
      <Timeline/>
      <Circuit/>
      <Workbench/>
      <RunningOrder/>
    </main>
    if @shows_plan { <PlanSheet on.close={@shows_plan = false}/> }
    <toasts.ToastList/>
    <tooltips.Tooltips/>
  </div>
}
