// How the day went, beside how it would have gone by following the page's advice.
import fields
import extra/data_table
import ../rules/camp { Site, SiteId }
import ../rules/clock { Sitting }
import ../rules/kitchen { Kitchen }
import ../session
import ./cell { Cell }

data Row { site: Text, breakfast: Text, lunch: Text, dinner: Text, missed: Int }
pub Row is fields.Fields

const columns = [
  data_table.column("site", "Site"),
  data_table.column("breakfast", "Breakfast", sortable: false, numeric: true),
  data_table.column("lunch", "Lunch", sortable: false, numeric: true),
  data_table.column("dinner", "Dinner", sortable: false, numeric: true),
  data_table.column("missed", "Missed", numeric: true, cell_class: "key-figure"),
]

pub view Debrief(on.new_drill) {
  live kitchen = session.kitchen
  live advised = session.rehearsal.as_advised().kitchen
  live table =
    data_table.table(rows_for(session.playthrough.sites, @kitchen), row => row.site, columns)

  <section id="debrief" class="panel" aria-label="Debrief">
    <h2 tabindex="-1" autofocus>
      if @kitchen.missed() == 0 {
        "Everyone ate. " <i lang="tr">"Elinize sağlık!"</i>
      } else {
        "{@kitchen.missed().with_noun("meal was", "meals were")} missed today."
      }
    </h2>
    <dl>
      <Result label="Meals served" yours={@kitchen.served} advised={@advised.served}/>
      <Result label="Meals missed" yours={@kitchen.missed()} advised={@advised.missed()}/>
      <Result label="Portions never eaten" yours={uneaten(@kitchen)} advised={uneaten(@advised)}/>
    </dl>
    if @kitchen.missed() >= @advised.missed() > 0 {
      <p class="muted">
        "The proposals can't see trouble coming. Now that you can, try to do better."
      </p>
    }
    <data_table.Table table={@table} label="People fed">
      view cell(row, field) { <Cell row={row} field={field}/> }
    </data_table.Table>
    <div class="row">
      <button class="primary" on.click={session.begin(session.scenario)}>
        "Rehearse this day again"
      </button>
      <button on.click={on.new_drill()}>"Choose another"</button>
    </div>
  </section>
}

view Result(label: Str, yours: Int, advised: Int) {
  <div>
    <dt>{label}</dt>
    <dd class="yours">{yours.with_commas()}</dd>
    <dd class="advised muted">"{advised.with_commas()} by following every proposal"</dd>
  </div>
}

// This counts what's left over at the end, as well as what was thrown out.
fn uneaten(kitchen: Kitchen) -> Int { kitchen.started - kitchen.served }

fn rows_for(sites: [Site], kitchen: Kitchen) -> List<Row> {
  List.filled_by(sites.size, site => Row {
    site: sites[site].name,
    breakfast: fed_at(kitchen, site, :breakfast),
    lunch: fed_at(kitchen, site, :lunch),
    dinner: fed_at(kitchen, site, :dinner),
    missed: kitchen.tallies.filter(tally => tally.site == site).sum(tally => tally.missed),
  })
}

fn fed_at(kitchen: Kitchen, site: SiteId, sitting: Sitting) -> Text {
  tally = kitchen.tallies.first_where(it => it.site == site and it.sitting == sitting)
    else panic("every sitting has closed")
  if tally.fed + tally.missed == 0 { return "nobody there" }
  everyone = (tally.fed + tally.missed).with_commas()
  if tally.missed == 0 { "all {everyone}" } else { "{tally.fed.with_commas()} of {everyone}" }
}
