import widgets/toasts
import ./views/cauldrons { Cauldrons }
import ./views/top_bar { TopBar }

view Page() {
  <div>
    <TopBar/>
    <main>
      <Cauldrons/>
    </main>
    <toasts.ToastList/>
  </div>
}
