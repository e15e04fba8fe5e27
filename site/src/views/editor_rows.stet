// The lists in the trainer's form: its sites, deliveries and events.
import icons { Icon }
import extra/sortable { Sortable }
import widgets/dialog
import ../rules/camp { max_sites }
import ../rules/form { DeliveryRow, EventRow, Form, Kind, SiteRow }
import ../rules/recipes { Supply }
import ../rules/vetting { Entry, max_deliveries, max_events }
import ../rules/words

pub fn element_of(entry: Entry) -> HtmlName {
  match entry {
    :title => "entry-title"
    :briefing => "entry-briefing"
    :sites => "entry-sites"
    :site(i) => "entry-site-{i + 1}"
    :store(supply) => "entry-{supply.name}"
    :beans => "entry-beans"
    :deliveries => "entry-deliveries"
    :delivery(i) => "entry-delivery-{i + 1}"
    :events => "entry-events"
    :event(i) => "entry-event-{i + 1}"
  }
}

// An entry that's a single field. `wrong` is the entry that has just been refused, if any.
pub view Field(entry: Entry, wrong: Entry?, label: Str, edit text: Text, ...input) {
  <label>
    {label}
    <input id={element_of(entry)} aria-invalid={wrong == entry} value={edit @text} .../>
  </label>
}

pub view Sites(edit form: Form, wrong: Entry?) {
  action remove(id: Int) {
    skip if running

    i = @form.sites.find_where(it => it.id == id) else return
    if await may_remove(
      site_name(i, @form.sites[i]),
      @form.events.count(it => it.is_about_site(id)),
    ) {
      @form.remove_site(id)
    }
  }

  fn add() {
    @form.add_site()
    Window.focus(element_of(:site(@form.sites.size - 1)))
  }

  <Part entry={:sites} noun="a site" is_full={@form.sites.size >= max_sites} on.add={add()}>
    <p class="muted">
      "One to five, with up to 2,000 people and a drive of 5 to 180 minutes, in steps of five. "
      "A tie in shares goes to the one that's listed first."
    </p>
    <Sortable
      items={@form.sites}
      id={it => it.id}
      name={it => it.name}
      label="Sites"
      by_handle_only
      on.move={value.apply(edit @form.sites, it => it.id)}
    >
      view row(site) {
        i = @form.sites.find_where(it => it.id == site.id) else return
        <Row entry={:site(i)} wrong={wrong} on.remove={remove(site.id)}>
          <label class="broad">"Name" <input name="name" value={edit @form.sites[i].name}/></label>
          <Figure label="People" name="people" text={edit @form.sites[i].people}/>
          <Figure label="Drive (min)" name="drive" text={edit @form.sites[i].drive}/>
        </Row>
      }
    </Sortable>
  </Part>
}

pub view Deliveries(edit form: Form, wrong: Entry?) {
  action remove(id: Int) {
    skip if running

    i = @form.deliveries.find_where(it => it.id == id) else return
    if await may_remove("delivery {i + 1}", @form.events.count(it => it.is_about_delivery(id))) {
      @form.remove_delivery(id)
    }
  }

  fn add() {
    @form.add_delivery()
    Window.focus(element_of(:delivery(@form.deliveries.size - 1)))
  }

  <Part
    entry={:deliveries}
    noun="a delivery"
    is_full={@form.deliveries.size >= max_deliveries}
    on.add={add()}
  >
    <p class="muted">"Up to ten. Times run from 06:05 to 19:55, in steps of five minutes."</p>
    for i, delivery in @form.deliveries {
      <Row entry={:delivery(i)} wrong={wrong} on.remove={remove(delivery.id)}>
        <SupplyChoice supply={edit @form.deliveries[i].supply}/>
        <Figure
          label="Amount ({delivery.supply.unit})"
          name="amount"
          text={edit @form.deliveries[i].amount}
        />
        <Figure label="Time" name="time" placeholder="hh:mm" text={edit @form.deliveries[i].at}/>
      </Row>
    }
  </Part>
}

pub view Events(edit form: Form, wrong: Entry?) {
  fn add() {
    @form.add_event()
    Window.focus(element_of(:event(@form.events.size - 1)))
  }

  <Part entry={:events} noun="an event" is_full={@form.events.size >= max_events} on.add={add()}>
    <p class="muted">
      "Up to 30. Those at one time happen in the order listed, before that minute's deliveries."
    </p>
    <Sortable
      items={@form.events}
      id={it => it.id}
      name={it => "{it.kind.label} at {it.at}"}
      label="Events"
      by_handle_only
      on.move={value.apply(edit @form.events, it => it.id)}
    >
      view row(cue) {
        i = @form.events.find_where(it => it.id == cue.id) else return
        <Row entry={:event(i)} wrong={wrong} on.remove={@form.events.retain(it => it.id != cue.id)}>
          <EventFields
            row={edit @form.events[i]}
            sites={@form.sites}
            deliveries={@form.deliveries}
          />
        </Row>
      }
    </Sortable>
  </Part>
}

view EventFields(edit row: EventRow, sites: [SiteRow], deliveries: [DeliveryRow]) {
  <Figure label="Time" name="time" placeholder="hh:mm" text={edit @row.at}/>
  <label class="broad">
    "What happens"
    <select name="kind" value={edit @row.kind}>
      for kind in Kind.all { <option value={kind.name}>{kind.label}</option> }
    </select>
  </label>
  match @row.kind {
    :arrive | :leave | :road => {
      <label class="broad">
        "Site"
        <select name="site" value={edit @row.site}>
          <option value="">"Choose…"</option>
          for i, site in sites { <option value="{site.id}">{site_name(i, site)}</option> }
        </select>
      </label>
      <Figure
        label={if @row.kind == :road { "New drive (min)" } else { "People" }}
        name="figure"
        text={edit @row.figure}
      />
    }
    :loss => {
      <SupplyChoice supply={edit @row.supply}/>
      <Figure label="Amount ({@row.supply.unit})" name="figure" text={edit @row.figure}/>
    }
    :delay | :cancel => {
      <label class="broad">
        "Delivery"
        <select name="delivery" value={edit @row.delivery}>
          <option value="">"Choose…"</option>
          for i, delivery in deliveries {
            <option value="{delivery.id}">{delivery_name(i, delivery)}</option>
          }
        </select>
      </label>
      if @row.kind == :delay {
        <Figure label="New time" name="until" placeholder="hh:mm" text={edit @row.until}/>
      }
    }
  }
  <label class="whole">
    "Radio message (optional)" <input name="message" value={edit @row.message}/>
  </label>
}

fn site_name(i: Int, site: SiteRow) -> Text {
  if site.name.is_blank() { "site {i + 1}" } else { site.name }
}

fn delivery_name(i: Int, row: DeliveryRow) -> Text {
  "{i + 1}: {row.amount} {row.supply.unit} of {words.supply_name(row.supply)} at {row.at}"
}

// There's nothing to warn of if no event would go with it.
fn may_remove(name: Str, events: Int) -> Bool {
  if events == 0 { return true }
  detail = "That also removes its {events.with_noun("event", "events")}."
  await dialog.confirm("Remove {name}?", detail: detail, accept: "Remove", is_destructive: true)
}

view Part(entry: Entry, noun: Str, is_full: Bool, children: view(), on.add) {
  <section id={element_of(entry)} tabindex="-1" aria-label={entry.label()}>
    <h3>{entry.label()}</h3>
    children()
    <button type="button" class="add" disabled={is_full} on.click={on.add()}>
      <Icon name={icons.plus}/>"Add {noun}"
    </button>
  </section>
}

view Row(entry: Entry, wrong: Entry?, children: view(), on.remove) {
  <div
    id={element_of(entry)}
    class="entry"
    class.wrong={wrong == entry}
    role="group"
    tabindex="-1"
    aria-label={entry.label()}
  >
    <strong>{entry.label()}</strong>
    <div class="fields">children()</div>
    <button
      type="button"
      class="ghost icon"
      aria-label="Remove {entry.label().lower_ascii()}"
      on.click={on.remove()}
    >
      <Icon name={icons.trash_2}/>
    </button>
  </div>
}

view Figure(label: Str, edit text: Text, ...input) {
  <label>{label} <input inputmode="numeric" autocomplete="off" value={edit @text} .../></label>
}

view SupplyChoice(edit supply: Supply) {
  <label class="broad">
    "Supply"
    <select name="supply" value={edit @supply}>
      for choice in Supply.all { <option value={choice.name}>{choice.label}</option> }
    </select>
  </label>
}
