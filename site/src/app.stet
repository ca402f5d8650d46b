// A pit wall's editor for race strategy. rules/ has the model, views/ draws it, and the files
// beside this one hold the page's state.
import widgets/toasts
import widgets/tooltips
import ./views/circuit { Circuit }
import ./views/running_order { RunningOrder }
import ./views/timeline { Timeline }
import ./views/top_bar { TopBar }
import ./views/workbench { Workbench }

view Page() {
  <div class="app dark">
    <TopBar/>
    <main>
      <Timeline/>
      <Circuit/>
      <Workbench/>
      <RunningOrder/>
    </main>
    <toasts.ToastList/>
    <tooltips.Tooltips/>
  </div>
}
