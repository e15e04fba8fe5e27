import widgets/dialog
import widgets/shortcuts { Command }
import widgets/toasts
import widgets/tooltips
import ./library { Saved }
import ./session
import ./views/cauldrons { Cauldrons }
import ./views/debrief { Debrief }
import ./views/drill_editor { DrillEditor }
import ./views/drill_picker { DrillPicker }
import ./views/help { Help }
import ./views/radio_log { RadioLog }
import ./views/shares { Shares }
import ./views/stores { Stores }
import ./views/timeline { Timeline }
import ./views/top_bar { TopBar }
import ./views/valley { Valley }

type Shortcut = run_or_pause | skip_ahead | do_all_due | undo | help
type Overlay = picker | editor(Saved) | help

const commands: List<Command<Shortcut>> = [
  Command { id: :run_or_pause, label: "Run or pause", keys: "p" },
  Command { id: :skip_ahead, label: "Skip to the next news or job", keys: "s" },
  Command { id: :do_all_due, label: "Do all that's due", keys: "d" },
  Command { id: :undo, label: "Undo the last move", keys: "mod+z" },
  Command { id: :help, label: "How it works", keys: "?" },
]

var overlay: Overlay? = none

fn open(wanted: Overlay) {
  session.pause()
  @overlay = wanted
}

fn obey(shortcut: Shortcut) {
  match shortcut {
    :run_or_pause => session.run_or_pause()
    :skip_ahead => session.skip_ahead()
    :do_all_due => session.do_all_due()
    :undo => session.undo()
    :help => open(:help)
  }
}

view Page() {
  var listener = shortcuts.Listener()

  <div on.keydown={if @listener.press(event, commands) is some(shortcut) { obey(shortcut) }}>
    <TopBar on.new_drill={open(:picker)} on.help={open(:help)}/>
    <main>
      if session.playthrough.is_over() {
        <div class="ending"><Debrief on.new_drill={open(:picker)}/><RadioLog/></div>
      } else {
        <div class="overview"><Stores/><Valley/><RadioLog/></div>
        <Cauldrons/>
      }
      <div class="details">
        if session.plan.covers.first() is some(cover) { <Shares cover={cover}/> }
        <Timeline/>
      </div>
    </main>
    match @overlay {
      some(:picker) => <DrillPicker
        on.write={@overlay = :editor(value)}
        on.close={@overlay = none}
      />
      some(:editor(saved)) => <DrillEditor
        id={saved.id}
        drill={saved.drill}
        on.close={@overlay = :picker}
      />
      some(:help) => <Help on.close={@overlay = none}><shortcuts.Sheet commands={commands}/></Help>
      none => {}
    }
    <dialog.ConfirmDialog/>
    <toasts.ToastList/>
    <tooltips.Tooltips/>
  </div>
}
