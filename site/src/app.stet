import widgets/toasts
import ./views/cauldrons { Cauldrons }
import ./views/radio_log { RadioLog }
import ./views/stores { Stores }
import ./views/top_bar { TopBar }
import ./views/valley { Valley }

view Page() {
  <div>
    <TopBar/>
    <main>
      <div class="overview"><Stores/><Valley/><RadioLog/></div>
      <Cauldrons/>
    </main>
    <toasts.ToastList/>
  </div>
}
