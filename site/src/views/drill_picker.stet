// Chooses the day to rehearse.
import widgets/dialog
import ../rules/scenarios { Scenario }
import ../session

pub view DrillPicker(on.close) {
  var seed = u16.wrap(Random.below(65_536))
  live choices: List<Scenario> = [:late_tanker, :gas_leak, :aftershock, :unscripted(@seed)]

  fn begin(scenario: Scenario) {
    session.begin(scenario)
    on.close()
  }

  <dialog.Dialog aria-label="Choose a drill" on.close={on.close()}>
    <div class="stack">
      <h2>"Choose a drill"</h2>
      if session.can_undo and not session.drill.is_over() {
        <p class="alert warning">"The drill that's under way will be lost."</p>
      }
      for i, scenario in @choices key i {
        script = scenario.script()
        <button class="plain scenario" aria-label={script.title} on.click={begin(scenario)}>
          <strong>{script.title}</strong>
          <span class="muted">{script.briefing}</span>
        </button>
      }
      <button autofocus on.click={on.close()}>"Cancel"</button>
    </div>
  </dialog.Dialog>
}
