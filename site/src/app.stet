import widgets/toasts
import widgets/tooltips
import ./session
import ./views/cauldrons { Cauldrons }
import ./views/debrief { Debrief }
import ./views/drill_picker { DrillPicker }
import ./views/radio_log { RadioLog }
import ./views/shares { Shares }
import ./views/stores { Stores }
import ./views/timeline { Timeline }
import ./views/top_bar { TopBar }
import ./views/valley { Valley }

view Page() {
  var is_picking = false

  fn pick() {
    session.pause()
    @is_picking = true
  }

  <div>
    <TopBar on.new_drill={pick()}/>
    <main>
      if session.drill.is_over() {
        <div class="ending"><Debrief on.new_drill={pick()}/><RadioLog/></div>
      } else {
        <div class="overview"><Stores/><Valley/><RadioLog/></div>
        <Cauldrons/>
      }
      <div class="details">
        if session.plan.covers.first() is some(cover) { <Shares cover={cover}/> }
        <Timeline/>
      </div>
    </main>
    if @is_picking { <DrillPicker on.close={@is_picking = false}/> }
    <toasts.ToastList/>
    <tooltips.Tooltips/>
  </div>
}
