// The form in which a trainer writes a drill.
import widgets/dialog
import ../library
import ../rules/food { Holding }
import ../rules/form { Form }
import ../rules/recipes { Supply }
import ../rules/rehearsal { Rehearsal }
import ../rules/vetting { Drill, Fault }
import ../rules/words
import ../session
import ./editor_rows { Deliveries, Events, Field, Sites, element_of }

type Verdict = refused(Fault) | trying | tried(missed: Int, holding: Holding)

// The form begins as `drill`, and is saved under `id`.
pub view DrillEditor(id: Str, drill: Drill, on.close) {
  var form = Form(drill)

  // A verdict is shown only while the form is as it was judged.
  var judged: (Form, Verdict)? = none
  live verdict = if @judged is some((then, it)) and then == @form { some(it) } else { none }
  live wrong = if @verdict is some(:refused(fault)) { some(fault.entry) } else { none }

  fn approved() -> Drill? {
    @form.drill() catch fault {
      Window.scroll_into_view(element_of(fault.entry))
      Window.focus(element_of(fault.entry))
      @judged = (@form, :refused(fault))
      return none
    }
  }

  action try_it() {
    skip if running

    (tried, holding) = (copy @form, session.kitchen.holding)
    rehearsal = Rehearsal { scenario: :written(approved() else return), holding }

    // The largest drills take a few seconds to play, so the page is given time to say so first.
    @judged = (tried, :trying)
    await sleep(50ms)
    @judged = (tried, :tried(rehearsal.as_advised().kitchen.missed(), holding))
  }

  fn save() {
    library.save(id, approved() else return)
    on.close()
  }

  action cancel() {
    skip if running

    if @form == Form(drill)
        or await dialog.confirm(
          "Discard your changes?",
          accept: "Discard",
          decline: "Keep writing",
          is_destructive: true,
        ) {
      await on.close()
    }
  }

  <dialog.AlertDialog class="editor" aria-label="Write a drill" on.close={cancel()}>
    <form on.submit={save()}>
      <h2 tabindex="-1" autofocus>"Write a drill"</h2>
      <Field entry={:title} wrong={@wrong} label="Title" text={edit @form.title}/>
      <label>
        "Briefing"
        <textarea
          id={element_of(:briefing)}
          aria-invalid={@wrong == :briefing}
          value={edit @form.briefing}
        ></textarea>
      </label>
      <Sites form={edit @form} wrong={@wrong}/>
      <section aria-label="Stores">
        <h3>"Stores"</h3>
        <p class="muted">
          "Up to 10,000 whole liters or kilos of each, before the night shift's beans are taken out."
        </p>
        <div class="stores">
          for i, supply in Supply.all key supply {
            // allow(old-index): The stores always have the same nine amounts, in the same order.
            <Field
              entry={:store(supply)}
              wrong={@wrong}
              label="{supply.label} ({supply.unit})"
              text={edit @form.stores[i]}
              inputmode="numeric"
            />
          }
          <Field
            entry={:beans}
            wrong={@wrong}
            label="Night shift's beans (portions)"
            text={edit @form.beans}
            inputmode="numeric"
          />
        </div>
      </section>
      <Deliveries form={edit @form} wrong={@wrong}/>
      <Events form={edit @form} wrong={@wrong}/>
      <footer>
        <div class="verdict" role="status">
          match @verdict {
            some(:refused(fault)) => <p class="alert danger">{fault.text()}</p>
            some(:trying) => <p class="alert">"Playing the day…"</p>
            some(:tried(missed, holding)) => <p class="alert">
              "{missed.with_noun("meal", "meals")} would be missed by following every proposal, "
              "with a holding time of {words.span(holding)}."
            </p>
            none => {}
          }
        </div>
        <button type="button" on.click={cancel()}>"Cancel"</button>
        <button type="button" on.click={try_it()}>"Try it"</button>
        <button class="primary">"Save"</button>
      </footer>
    </form>
  </dialog.AlertDialog>
}
