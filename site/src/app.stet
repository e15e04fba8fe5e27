import widgets/toasts
import ./views/cauldrons { Cauldrons }
import ./views/radio_log { RadioLog }
import ./views/stores { Stores }
import ./views/top_bar { TopBar }

view Page() {
  <div>
    <TopBar/>
    <main>
      <div class="overview"><Stores/><RadioLog/></div>
      <Cauldrons/>
    </main>
    <toasts.ToastList/>
  </div>
}
