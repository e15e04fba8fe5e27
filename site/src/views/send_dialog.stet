// Shows how a cauldron would be divided among the sites, before it's sent.
import fields
import extra/data_table
import widgets/dialog
import ../rules/camp { Load, Site }
import ../rules/cauldron { CauldronId }
import ../rules/clock { Sitting, current_sitting }
import ../rules/food { Food, Holding }
import ../rules/kitchen { Kitchen }
import ../rules/words
import ../session
import ./cell { Cell }

// How many portions an insulated container takes.
const container_size = 50

data Row { site: Text, people: Int, has: Int, gets: Int, containers: Int, arrival: Text }
pub Row is fields.Fields

const columns = [
  data_table.column("site", "Site", sortable: false),
  data_table.column("people", "People", sortable: false, numeric: true),
  data_table.column("has", "Has had", sortable: false, numeric: true),
  data_table.column("gets", "Gets", sortable: false, numeric: true, cell_class: "key-figure"),
  data_table.column("containers", "Containers", sortable: false, numeric: true),
  data_table.column("arrival", "Arrives", sortable: false),
]

pub view SendDialog(id: CauldronId, food: Food, on.close) {
  live rows = rows_for(session.playthrough.sites, session.kitchen, food)
  live table = data_table.table(@rows, row => row.site, columns)
  live total = @rows.sum(row => row.gets)
  live older = session.kitchen.to_send_before(food)
  live relied_on = session.kitchen.relied_on_by(food)

  fn send() {
    session.play(:send(id))
    on.close()
  }

  <dialog.Dialog class="roomy" aria-label="Share out cauldron {id + 1}" on.close={on.close()}>
    <form on.submit={send()}>
      <h2>"Share out cauldron {id + 1}"</h2>
      <p class="muted">
        "{words.recipe_name(food.recipe)}, to be served by "
        "{words.time(food.good_until(session.kitchen.holding))}. "
        "It's divided by headcount, counting what each site has had for this sitting."
      </p>
      <data_table.Table table={@table} label="Shares" cards={false}>
        view cell(row, field) { <Cell row={row} field={field}/> }
      </data_table.Table>
      if not @relied_on.is_empty() { <p class="reliance">{reliance(@relied_on)}</p> }
      if @older is some(older) {
        <p class="alert warning">
          "Cauldron {older + 1} is older, and won't keep as far. It has to go first, so that this "
          "one can make up the sites that it misses."
        </p>
      } else {
        <p class="outcome">{outcome(@total, food.portions)}</p>
      }
      <footer>
        <button type="button" on.click={on.close()}>"Cancel"</button>
        <button class="primary" autofocus disabled={@total == 0 or @older is not none}>
          "Send {words.portions(@total)}"
        </button>
      </footer>
    </form>
  </dialog.Dialog>
}

fn rows_for(sites: [Site], kitchen: Kitchen, food: Food) -> List<Row> {
  sitting = current_sitting(kitchen.now) else return []
  shares = kitchen.shares_of(food)
  List.filled_by(shares.size, i => {
    camp = kitchen.camps[i]
    Row {
      site: sites[i].name,
      people: camp.headcount,
      has: camp.need(sitting, kitchen.holding).has,
      gets: shares[i],
      containers: shares[i].ceil_div(container_size),
      arrival: arrival(camp.load_of(food, kitchen.now), sitting, kitchen.holding),
    }
  })
}

fn arrival(load: Load, sitting: Sitting, holding: Holding) -> Text {
  if load.is_in_time(sitting, holding) { return words.time(load.arrives_at) }
  if load.arrives_at >= sitting.closes { "After {sitting.name}" } else { "Wouldn't keep" }
}

fn reliance(cauldrons: [CauldronId]) -> Text {
  names = words.cauldrons(cauldrons)
  unsent = if cauldrons.size == 1 { "it's" } else { "those are" }
  "These shares rely on {names}, which won't reach as far. The near sites fall behind if {unsent} never sent."
}

fn outcome(sent: Int, portions: Int) -> Text {
  if sent == 0 {
    return "Nobody who needs this can be served it in time, so it stays here."
  }

  if sent == portions { return "All of it goes, which frees the cauldron." }
  "That leaves {words.portions(portions - sent)} in the cauldron, for anyone who comes late."
}
