import widgets/toasts
import widgets/tooltips
import ./session
import ./views/cauldrons { Cauldrons }
import ./views/radio_log { RadioLog }
import ./views/shares { Shares }
import ./views/stores { Stores }
import ./views/timeline { Timeline }
import ./views/top_bar { TopBar }
import ./views/valley { Valley }

view Page() {
  <div>
    <TopBar/>
    <main>
      <div class="overview"><Stores/><Valley/><RadioLog/></div>
      <Cauldrons/>
      <div class="details">
        if session.plan.covers.first() is some(cover) { <Shares cover={cover}/> }
        <Timeline/>
      </div>
    </main>
    <toasts.ToastList/>
    <tooltips.Tooltips/>
  </div>
}
