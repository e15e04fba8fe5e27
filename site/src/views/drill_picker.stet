// Chooses the drill to rehearse, and looks after the saved ones.
import icons { Icon }
import uploads
import widgets/dialog
import ../library { Saved }
import ../rules/scenarios { Scenario }
import ../session

data Notice { text: Text, is_refusal: Bool = false }

pub view DrillPicker(on.write: Saved, on.close) {
  var seed = u16.wrap(Random.below(65_536))
  var notice: Notice? = none
  live choices: List<Scenario> = [:late_tanker, :gas_leak, :aftershock, :unscripted(@seed)]

  fn begin(scenario: Scenario) {
    session.begin(scenario)
    on.close()
  }

  action open(file: File) {
    queue if running

    @notice = none
    drill = await library.open(file) catch bad {
      @notice = Notice { text: "{Files.name(file)} wasn't opened. {bad.why}", is_refusal: true }
      return
    }

    @notice = Notice { text: "{drill.title} has been added." }
  }

  <dialog.Dialog aria-label="Choose a drill" on.close={on.close()}>
    <div class="stack">
      <h2>"Choose a drill"</h2>
      if session.can_undo and not session.playthrough.is_over() {
        <p class="alert warning">"The drill that's under way will be lost."</p>
      }
      for i, scenario in @choices key i {
        <Choice scenario={scenario} on.choose={begin(scenario)}/>
      }
      <h3>"Saved drills"</h3>
      <div id="saved-drills" class="stack" tabindex="-1">
        for saved in library.drills {
          <div class="saved">
            <Choice scenario={:written(saved.drill)} on.choose={begin(:written(saved.drill))}/>
            <Tools saved={saved} on.change={on.write(saved)}/>
          </div>
        }
        for id in library.unreadable {
          <p class="alert warning">
            "A saved drill is damaged or breaks the rules, so it can't be played. "
            <button class="link" on.click={await delete(id, "the damaged drill")}>
              "Delete it"
            </button>
          </p>
        }
        if library.drills.is_empty() {
          <p class="muted">
            "There are none yet. Write one for your own district, or open a trainer's file."
          </p>
        }
      </div>
      if @notice is some(notice) {
        <p
          role="alert"
          class="alert"
          class.danger={notice.is_refusal}
          class.success={not notice.is_refusal}
        >
          {notice.text}
        </p>
      }
      <div class="row">
        <button on.click={on.write(Saved { id: library.new_id(), drill: session.drill })}>
          <Icon name={icons.pencil}/>"Write a drill"
        </button>
        <uploads.FileButton multiple={false} on.files={for file in value { open(file) }}>
          <Icon name={icons.folder_open}/>"Open a file"
        </uploads.FileButton>
        <button class="end" autofocus on.click={on.close()}>"Cancel"</button>
      </div>
    </div>
  </dialog.Dialog>
}

view Choice(scenario: Scenario, on.choose) {
  drill = scenario.drill()

  <button class="plain scenario" aria-label={drill.title} on.click={on.choose()}>
    <strong>{drill.title}</strong>
    <span class="muted">{drill.briefing}</span>
  </button>
}

view Tools(saved: Saved, on.change) {
  title = saved.drill.title

  <div class="tools">
    <button class="ghost small" aria-label="Edit {title}" on.click={on.change()}>
      <Icon name={icons.pencil}/>"Edit"
    </button>
    <button
      class="ghost small"
      aria-label="Download {title}"
      on.click={library.download(saved.drill)}
    >
      <Icon name={icons.download}/>"Download"
    </button>
    <button
      class="ghost small"
      aria-label="Delete {title}"
      on.click={await delete(saved.id, title)}
    >
      <Icon name={icons.trash_2}/>"Delete"
    </button>
  </div>
}

fn delete(take id: Text, name: Str) {
  detail = "A rehearsal of it that has begun will go on."
  if await dialog.confirm(
    "Delete {name}?",
    detail: detail,
    accept: "Delete",
    is_destructive: true,
  ) {
    library.delete(id)
  }
}
